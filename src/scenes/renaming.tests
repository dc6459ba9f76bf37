// What a customer's port calls say once it has been renamed.
import calls { Edit }
import test_tabs { css }
import server/scenarios { TestClient }
import ../customers
import ../main { play }
import ../port_calls { Details, file_of, sample_details, sample_port_call }
import ../sign_off { sign_as }

fn rename_customer(office: TestClient, name: Str) {
  customer = copy office.send(Server.customers.list())[0]
  _ = office.send(Server.customers.rename(customer.id, Edit.of(customer.name, name)))
}

fn expect_to_name(person: TestClient, id: Str, name: Str) {
  tab = person.open_tab("/port-calls/{id}")
  expect tab.has_text(css("hgroup p"), "wheat for {name} ") and tab.is_visible("Acting for {name}")
  tab.click("Statement")
  expect tab.texts(css("hgroup p"))[0].ends_with("wheat for {name}")
  tab.close()
}

test "a closed claim keeps its customer's name, and an open one follows a rename"
    with scenarios, test_tabs {
  set_time_limit(120s)
  play(() => {
    (office, nils, first) = sample_port_call()
    niki = Details { ..sample_details(), vessel: "Niki" }
    second = office.send(Server.port_calls.add(file_of(office, first).customer_id, niki))
    for person in [copy office, copy nils] { sign_as(person, first) }

    rename_customer(office, "Baltic Grain")
    expect_to_name(office, first, "Nordgrain")
    expect_to_name(office, second, "Baltic Grain")

    for person in [copy office, copy nils] { sign_as(person, second) }
    rename_customer(office, "BG Trading")
    expect_to_name(nils, first, "Nordgrain")
    expect_to_name(nils, second, "Baltic Grain")
    expect nils.open_tab("/").count(css("tbody tr")) == 2
    expect office.open_tab("/").texts(css("tbody tr")).sorted() == [
      "Agia Marina Constanța Nordgrain 1 Feb 2027 Closed – $48,000.00",
      "Niki Constanța Baltic Grain 1 Feb 2027 Closed – $48,000.00",
    ]
  })
}
