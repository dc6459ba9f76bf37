// The forms in which the office enters a port call, and corrects one.
import editing { Draft }
import router
import text_search
import tzdata
import widgets/combobox
import ../../share/direction { isolated }
import ../../share/port_clock { PortClock }
import ../../src/customers
import ../../src/port_calls { Details }
import ./contract_fields { ContractFields }
import ./layout { Field, Shell }
import ./which_time { WhichTime }

view NewPortCall() at "/new-port-call" in Shell {
  live companies = await Server.customers.list()
  var draft = Draft<Details>.blank()

  <title>"New port call"</title>
  <main class="flow narrow">
    <h1>"New port call"</h1>
    if @companies.is_empty() {
      <p class="alert">
        <span>
          "A port call is for a customer, so " <a href="/customers">"add one first"</a> "."
        </span>
      </p>
    }
    <form
      class="card"
      edits={edit @draft}
      key={1}
      on.submit={
        id = await Server.port_calls.add(form)
        form.reset()
        router.push("/port-calls/{id}")
      }
    >
      <div>
        <label>
          "Customer"
          <select name="customer_id" required>
            <option value="">"Choose…"</option>
            for customer in @companies {
              <option value={customer.id}>{isolated(customer.name)}</option>
            }
          </select>
        </label>
      </div>
      <DetailsFields details={edit @draft}/>
      <footer>
        <button type="button" on.click={router.push("/")}>"Cancel"</button>
        <button class="primary">"Share with customer"</button>
      </footer>
    </form>
  </main>
}

view CorrectPortCall(id: Text) at "/port-calls/{id}/correct" in Shell {
  live saved = await Server.port_calls.as_typed(id)
  var draft = Draft.of(@saved)

  <title>"Correct a port call"</title>
  <main class="flow narrow">
    <hgroup>
      <h1>"Correct the port call"</h1>
      <p>"The customer sees what you change, and the charge follows it."</p>
    </hgroup>
    <form
      class="card"
      edits={edit @draft}
      key={id}
      on.submit={
        await Server.port_calls.correct(id, form)
        router.push("/port-calls/{id}")
      }
    >
      <DetailsFields details={edit @draft} saved_zone={@saved.zone}/>
      <footer>
        <button type="button" on.click={router.push("/port-calls/{id}")}>"Cancel"</button>
        <button class="primary">"Save correction"</button>
      </footer>
    </form>
  </main>
}

view DetailsFields(edit details: Draft<Details>, saved_zone: Text? = none) {
  var zone_search = ""
  live zones =
    tzdata.names().map(zone_option).filter(zone => text_search.contains(zone.label, @zone_search))

  <div class="pairs">
    <Field label="Vessel" value={edit @details.vessel} required/>
    <Field label="Cargo" value={edit @details.cargo} required/>
    <Field label="Port" value={edit @details.port_name} required/>
    <div>
      <label>
        "Port's time zone"
        <combobox.SelectField
          value={edit @details.zone}
          options={@zones}
          saved={saved_zone.map(zone_option)}
          mode={:auto_highlight}
          on.search={@zone_search = value}
          on.change={
            @details.start.which.set(none)
            @details.end.which.set(none)
          }
          placeholder="Type a city, such as Athens"
          required
        />
      </label>
    </div>
    <Field
      label="Start (port time)"
      type="datetime-local"
      value={edit @details.start.at}
      on.input={@details.start.which.set(none)}
      required
    />
    <Field
      label="End (port time)"
      type="datetime-local"
      value={edit @details.end.at}
      on.input={@details.end.which.set(none)}
      required
    />
    if PortClock.find(@details.zone.text()) is some(clock) {
      <WhichTime subject="start" clock={clock} wall={@details.start.at.value()}>
        view radio(which) {
          <input type="radio" value={which.name} checked={edit @details.start.which}/>
        }
      </WhichTime>
      <WhichTime subject="end" clock={clock} wall={@details.end.at.value()}>
        view radio(which) {
          <input type="radio" value={which.name} checked={edit @details.end.which}/>
        }
      </WhichTime>
    }
    <Field label="Allowed hours" inputmode="decimal" value={edit @details.allowed} required/>
    <Field label="Rate (US$ a day)" inputmode="decimal" value={edit @details.rate} required/>
  </div>
  <ContractFields details={edit @details}/>
}

fn zone_option(name: Text) -> combobox.Option {
  combobox.Option { value: name, label: name.replace("_", " ") }
}
