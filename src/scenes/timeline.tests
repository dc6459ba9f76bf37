// The sample stay lasts 120 hours from 06:00 on the 1st, so six hours is 5% of the timeline.
import test_tabs { BrowserTab, css }
import server/scenarios
import ../main { play }
import ../periods { accept_as, as_seen, proposal }
import ../port_calls { sample_port_call }

fn place(tab: BrowserTab, selector: Str) -> Text {
  (tab.attribute(css(selector), "style") else "").replace(" ", "")
}

test "each piece of the stay and each offer is drawn where it belongs" with scenarios, test_tabs {
  play(() => {
    (office, nils, id) = sample_port_call()
    nils.send(Server.periods.propose(id, :rain, proposal("01T18:00", "02T06:00", :not_at_all)))
    nils.send(Server.periods.propose(id, :strike, proposal("02T00:00", "02T18:00", :by_half)))
    nils.send(Server.periods.propose(id, :wind, proposal("05T06:00", "06T06:00", :not_at_all)))
    for number in [1, 2] { accept_as(office, id, number) }

    office.send(
      Server.periods.counter(as_seen(office, id, 3), proposal("05T12:00", "05T18:00", :by_half))
    )

    tab = nils.open_tab("/port-calls/{id}")
    expect tab.count(css(".counted .band")) == 6
    expect place(tab, ".counted .in_full:nth-child(1)") == "left:0%;width:10%;"
    expect place(tab, ".counted .not_at_all:nth-child(2)") == "left:10%;width:5%;"
    expect place(tab, ".counted .not_at_all:nth-child(3)") == "left:15%;width:5%;"
    expect place(tab, ".counted .by_half") == "left:20%;width:10%;"
    expect place(tab, ".counted .in_full:nth-child(5)") == "left:30%;width:45%;"
    expect place(tab, ".counted .over") == "left:75%;width:25%;"

    expect place(tab, ".track .settled.by_half") == "left:15%;width:15%;"
    expect place(tab, ".track .replaced") == "left:80%;width:20%;"
    expect place(tab, ".track .bar.by_half:not(.settled)") == "left:85%;width:5%;"
    expect tab.texts(css(".lane small")) == ["$24,000.00"]
    expect place(tab, ".axis span:first-child") == "left:15%;"
    expect tab.texts(css(".axis span"))[0] == "Tue 2 Feb"
    expect tab.texts(css(".track .settled")) == ["0", "½"]
    expect tab.attribute(css(".track .replaced"), "data-tip")
      == "Customer: Fri 5 Feb 06:00 – Sat 6 Feb 06:00, counting not at all"

    tab.visit("/")
    expect place(tab, ".strip .over") == "left:75%;width:25%;"
  })
}

test "dragging along the timeline, even backward, starts a proposal" with scenarios, test_tabs {
  set_time_limit(120s)
  play(() => {
    (_, nils, id) = sample_port_call()
    (tab, lane) = (nils.open_tab("/port-calls/{id}"), css(".selectable"))
    width = tab.bounding_box(lane).width
    tab.point_at(lane, width * 0.5, 20.0)
    tab.pointer_down()
    tab.point_at(lane, width * 0.25, 20.0)
    tab.pointer_up()
    expect tab.value("From (port time)") == "2027-02-02T12:00"
    expect tab.value("To (port time)") == "2027-02-03T18:00"
    tab.click("Send proposal")
    expect tab.is_visible("Worth $30,000.00")
  })
}
