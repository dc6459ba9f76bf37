// The first screen lists the port calls that this person may see.
import icons { Icon }
import zone
import extra/data_table { DataTable }
import ../../share/wording { dollars }
import ../../src/account
import ../../src/port_calls { Summary }
import ./layout { Shell }

view HomeScreen() at "/" in Shell {
  live summaries = await Server.port_calls.list()
  live is_office = await Server.account.is_staff()

  <title>"Port calls"</title>
  <main class="flow">
    <header>
      <h1>"Port calls"</h1>
      if @is_office {
        <a class="button primary" href="/new-port-call"><Icon name={icons.plus}/>"New port call"</a>
      }
    </header>
    if @summaries.is_empty() {
      <div class="empty">
        <Icon name={icons.ship}/>
        <h2>"No port calls yet"</h2>
        <p>
          if @is_office {
            "Enter one with its times, allowed hours and rate, and the customer sees it at once."
          } else {
            "They'll appear here as soon as the shipowner enters them."
          }
        </p>
      </div>
    } else {
      <PortCallTable summaries={@summaries} is_office={@is_office}/>
    }
  </main>
}

view PortCallTable(summaries: List<Summary>, is_office: Bool) {
  live columns = [
    data_table.column("vessel", "Vessel"),
    data_table.column("port_name", "Port"),
    data_table.column("customer", "Customer", filter: is_office, hidden: not is_office),
    data_table.column("started", "Started"),
    data_table.column("charge", "Charge"),
  ]
  live table = data_table.table(summaries, call => call.id, @columns, default_sort: "-started")

  <DataTable table={@table} label="Port calls">
    view cell(call, field) {
      match field {
        "vessel" => <a class="row-link" href="/port-calls/{call.id}">{call.vessel}</a>
        "started" => "{zone.format("%-d %b %Y", call.started.start_of_day())}"
        "charge" => "{dollars(call.charge)}"
        else => "{@table.cell_text(call, field)}"
      }
    }
  </DataTable>
}
