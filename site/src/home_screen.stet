// The first screen lists the port calls that this person may see.
import icons { Icon }
import zone
import extra/data_table { DataTable }
import ../../share/claim_file { Stage }
import ../../share/wording { dollars }
import ../../src/account
import ../../src/port_calls { Summary }
import ./layout { Shell }
import ./stage_badge { StageBadge }
import ./timeline { CountedTime }

view HomeScreen() at "/" in Shell {
  live summaries = await Server.port_calls.list()
  live is_office = await Server.account.is_staff()

  <title>"Port calls"</title>
  <main class="flow">
    <header>
      <h1>"Port calls"</h1>
      if @is_office {
        <a class="button primary" href="/new-port-call"><Icon name={icons.plus}/>"New port call"</a>
      }
    </header>
    if @summaries.is_empty() {
      <div class="empty">
        <Icon name={icons.ship}/>
        <h2>"No port calls yet"</h2>
        <p>
          if @is_office {
            "Enter one with its times, allowed hours and rate, and the customer sees it at once."
          } else {
            "They'll appear here as soon as the shipowner enters them."
          }
        </p>
      </div>
    } else {
      <Totals summaries={@summaries}/>
      <div class="card"><PortCallTable summaries={@summaries} is_office={@is_office}/></div>
    }
  </main>
}

view Totals(summaries: List<Summary>) {
  live open = summaries.filter(call => call.stage is not :closed and call.stage is not :void)
  live closed = summaries.filter(call => call.stage is :closed)

  <dl class="stats">
    <div>
      <dt>"Your turn"</dt>
      <dd>{@open.count(call => call.stage is :your_turn)}</dd>
      <dd>"to answer or sign"</dd>
    </div>
    <div>
      <dt>"Being claimed"</dt>
      <dd>{dollars(@open.sum(call => call.charge))}</dd>
      <dd>"in {@open.size.with_noun("open claim", "open claims")}"</dd>
    </div>
    <div>
      <dt>"At stake"</dt>
      <dd>{dollars(@open.sum(call => call.at_stake))}</dd>
      <dd>"of that, in open periods"</dd>
    </div>
    <div>
      <dt>"Agreed"</dt>
      <dd>{dollars(@closed.sum(call => call.charge))}</dd>
      <dd>"in {@closed.size.with_noun("closed claim", "closed claims")}"</dd>
    </div>
  </dl>
}

view PortCallTable(summaries: List<Summary>, is_office: Bool) {
  live stages =
    Stage.all.map(stage => data_table.FilterOption { value: stage.name, label: stage.title })
  live columns = [
    data_table.column("vessel", "Vessel", also_shows: ["port_name"]),
    data_table.column("customer", "Customer", filter: is_office, hidden: not is_office),
    data_table.column("started", "Started"),
    data_table.column("timeline", "Time counted", cell_class: "wide-only", has_data: false),
    data_table.column("stage", "Status", options: @stages, cell_class: "card-top"),
    data_table.column("at_stake", "At stake"),
    data_table.column("charge", "Charge"),
  ]
  live table = data_table.table(summaries, call => call.id, @columns, default_sort: "-started")

  <DataTable table={@table} label="Port calls">
    view cell(call, field) {
      match field {
        "vessel" => {
          <a class="row-link" href="/port-calls/{call.id}">{call.vessel}</a>
          <small class="muted port">{call.port_name}</small>
        }
        "timeline" => <div class="strip">
          <CountedTime terms={call.terms} settled={call.settled}/>
        </div>
        "stage" => <StageBadge stage={call.stage}/>
        "at_stake" if call.at_stake == 0 => "–"
        "at_stake" => "{dollars(call.at_stake)}"
        "started" => "{zone.format("%-d %b %Y", call.started.start_of_day())}"
        "charge" => "{dollars(call.charge)}"
        else => "{@table.cell_text(call, field)}"
      }
    }
  </DataTable>
}
