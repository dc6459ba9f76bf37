import test_tabs { css }
import server/scenarios
import ./account { signed_in }
import ./main { play }

test "the office adds and renames customers, and no two share a name" with scenarios, test_tabs {
  play(() => {
    tab = signed_in("admin").open_tab("/")
    expect tab.is_visible("No customers yet")
    for name in ["Nordgrain", "Atlas Cement", "NORDGRAIN "] {
      tab.type("Company name", name)
      tab.click("Add customer")
    }

    expect tab.is_visible("There's already a customer with that name.")
    expect tab.texts(css("article h2")) == ["Atlas Cement", "Nordgrain"]

    tab.click("Rename Atlas Cement")
    tab.type("New name", "Titan Cement")
    tab.click("Save")
    expect tab.texts(css("article h2")) == ["Nordgrain", "Titan Cement"]
  })
}
