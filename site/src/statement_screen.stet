// The laytime statement, which is the paper that goes with an invoice.
import browser
import icons { Icon }
import ../../share/direction { isolated }
import ../../share/port_clock { PortClock }
import ../../share/wording { dollars }
import ../../src/port_calls
import ./calculation { Calculation }
import ./contract_card { ContractCard }
import ./layout { Shell }
import ./sign_off_card { Signatures }
import ./time_sheet { TimeSheet }

view StatementScreen(id: Text) at "/port-calls/{id}/statement" in Shell {
  live file = await Server.port_calls.get(id)
  live particulars = @file.particulars()
  live clock = PortClock(@particulars.terms.zone)

  <title>"Laytime statement for {isolated(@particulars.vessel)}"</title>
  <main class="flow">
    <header>
      <hgroup>
        <h1>"Laytime statement"</h1>
        <p>
          "{isolated(@particulars.vessel)} at {isolated(@particulars.port_name)}, loading {isolated(@particulars.cargo)} for {isolated(@file.customer)}"
        </p>
      </hgroup>
      <div class="row tools">
        <a class="button ghost" href="/port-calls/{id}"><Icon name={icons.arrow_left}/>"Back"</a>
        <button
          on.click={Files.download(File([time_sheet.as_csv(@file, @clock)], "time-sheet.csv"))}
        >
          <Icon name={icons.download}/>"Spreadsheet"
        </button>
        <button class="primary" on.click={Window.print()}>
          <Icon name={icons.printer}/>"Print"
        </button>
      </div>
    </header>
    if @file.is_closed() {
      <p class="alert success">"Both sides have agreed demurrage of {dollars(@file.charge())}."</p>
    } else if @file.is_void() {
      <p class="alert danger">"Void. The shipowner has taken this port call back."</p>
    } else {
      <p class="alert warning">
        "This is provisional until both sides sign off. It counts only settled periods."
      </p>
    }
    <ContractCard contract={@particulars.terms}/>
    <div class="card stack">
      <h2>"Time sheet, in {@particulars.terms.zone} time"</h2>
      <TimeSheet file={@file} clock={@clock}/>
    </div>
    <div class="pairs totals">
      <Calculation file={@file} clock={@clock}/>
      <div class="card stack"><h2>"Signatures"</h2> <Signatures file={@file}/></div>
    </div>
  </main>
}
