// One port call, which both sides see alike.
import ../../share/port_clock { PortClock }
import ../../src/port_calls
import ./calculation { Calculation }
import ./layout { Shell }

view ClaimScreen(id: Text) at "/port-calls/{id}" in Shell {
  live file = await Server.port_calls.get(id)
  live particulars = @file.particulars()
  live clock = PortClock(@particulars.terms.zone)

  <title>"{@particulars.vessel} at {@particulars.port_name}"</title>
  <main class="flow">
    <header>
      <hgroup>
        <h1>"{@particulars.vessel} at {@particulars.port_name}"</h1>
        <p>"{@particulars.cargo} for {@file.customer}"</p>
      </hgroup>
    </header>
    <Calculation file={@file} clock={@clock}/>
  </main>
}
