// The first screen lists the port calls that this person may see.
import fields
import icons { Icon }
import time
import zone
import extra/data_table { DataTable }
import ../../share/claim_file { Stage }
import ../../share/direction { isolated }
import ../../share/port_call { VoidLine }
import ../../share/sides { Signature }
import ../../share/terms { Usd }
import ../../share/wording { dollars, timestamp }
import ../../src/account
import ../../src/port_calls { Summary }
import ./layout { Shell }
import ./signer { Signer }
import ./stage_badge { StageBadge }
import ./timeline { CountedTime }

view HomeScreen() at "/" in Shell {
  live summaries = await Server.port_calls.list()
  live void_lines = await Server.port_calls.void_lines()
  live is_office = await Server.account.is_staff()

  <title>"Port calls"</title>
  <main class="flow">
    <header>
      <h1>"Port calls"</h1>
      if @is_office {
        <a class="button primary" href="/new-port-call"><Icon name={icons.plus}/>"New port call"</a>
      }
    </header>
    if @summaries.is_empty() and @void_lines.is_empty() {
      <div class="empty">
        <Icon name={icons.ship}/>
        <h2>"No port calls yet"</h2>
        <p>
          if @is_office {
            "Enter one with its times, allowed hours and rate, and the customer sees it at once."
          } else {
            "They'll appear here as soon as the shipowner enters them."
          }
        </p>
      </div>
    } else {
      <Totals summaries={@summaries}/>
      <div class="card">
        <PortCallTable rows={rows_of(@summaries, @void_lines)} is_office={@is_office}/>
      </div>
    }
  </main>
}

view Totals(summaries: List<Summary>) {
  live open = summaries.filter(call => call.stage is not :closed and call.stage is not :void)
  live closed = summaries.filter(call => call.stage is :closed)

  <dl class="stats">
    <div>
      <dt>"Your turn"</dt>
      <dd>{@open.count(call => call.stage is :your_turn)}</dd>
      <dd>"to answer or sign"</dd>
    </div>
    <div>
      <dt>"Being claimed"</dt>
      <dd>{dollars(@open.sum(call => call.charge))}</dd>
      <dd>"in {@open.size.with_noun("open claim", "open claims")}"</dd>
    </div>
    <div>
      <dt>"At stake"</dt>
      <dd>{dollars(@open.sum(call => call.at_stake))}</dd>
      <dd>"of that, in open periods"</dd>
    </div>
    <div>
      <dt>"Agreed"</dt>
      <dd>{dollars(@closed.sum(call => call.charge))}</dd>
      <dd>"in {@closed.size.with_noun("closed claim", "closed claims")}"</dd>
    </div>
  </dl>
}

// What the table sorts and searches by. A customer's line for a void port call has no `summary`.
data Row {
  id: Text,
  vessel: Text,
  stage: Stage,
  port_name: Text = "",
  customer: Text = "",
  started: time.Date? = none,
  at_stake: Usd? = none,
  charge: Usd? = none,
  summary: Summary? = none,
  voided_by: Signature? = none,
}

Row is fields.Fields { writes_null = true }

fn rows_of(summaries: [Summary], void_lines: [VoidLine]) -> List<Row> {
  var rows = summaries.map(summary => {
    Summary { id, vessel, stage, port_name, customer, started, at_stake, charge, .. } = summary
    Row { id, vessel, stage, port_name, customer, started, at_stake, charge, summary }
  })

  for i, VoidLine { vessel, voided_by } in void_lines {
    rows.push(Row { id: "void-{i}", vessel, stage: :void, voided_by })
  }

  rows
}

view PortCallTable(rows: List<Row>, is_office: Bool) {
  live stages =
    Stage.all.map(stage => data_table.FilterOption { value: stage.name, label: stage.title })
  live columns = [
    data_table.column("vessel", "Vessel", cell_class: "wrap", also_shows: ["port_name"]),
    data_table.column(
      "customer",
      "Customer",
      filter: is_office,
      hidden: not is_office,
      cell_class: "wrap",
    ),
    data_table.column("started", "Started"),
    data_table.column("timeline", "Time counted", cell_class: "wide-only", has_data: false),
    data_table.column("stage", "Status", options: @stages, cell_class: "card-top"),
    data_table.column("at_stake", "At stake"),
    data_table.column("charge", "Charge"),
  ]
  live table = data_table.table(rows, row => row.id, @columns, default_sort: "-started")

  <DataTable table={@table} label="Port calls" class="in-pane">
    view cell(row, field) {
      if row.summary is some(call) {
        match field {
          "vessel" => {
            <a class="row-link" href="/port-calls/{call.id}">{isolated(call.vessel)}</a>
            <small class="muted port">{isolated(call.port_name)}</small>
          }
          "customer" => "{isolated(call.customer)}"
          "timeline" => <div class="strip">
            <CountedTime terms={call.terms} settled={call.settled}/>
          </div>
          "stage" => <StageBadge stage={call.stage}/>
          "at_stake" if call.at_stake == 0 => "–"
          "at_stake" => <Amount amount={call.at_stake} stage={call.stage}/>
          "started" => "{zone.format("%-d %b %Y", call.started.start_of_day())}"
          "charge" => <Amount amount={call.charge} stage={call.stage}/>
          else => "{@table.cell_text(row, field)}"
        }
      } else if field == "stage" {
        <StageBadge stage={row.stage}/>
      } else if field == "vessel" and row.voided_by is some(by) {
        {isolated(row.vessel)}
        <small class="muted port">"Voided by " <Signer by={by}/> ", {timestamp(by.at)}"</small>
      }
    }
  </DataTable>
}

view Amount(amount: Usd, stage: Stage) {
  <span class="amount">
    if stage is :void { <s class="muted">{dollars(amount)}</s> } else { {dollars(amount)} }
  </span>
}
