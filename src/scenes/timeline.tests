// The sample stay lasts 120 hours from 06:00 on the 1st, so six hours is 5% of the timeline.
import test_tabs { BrowserTab, css }
import server/scenarios
import ../../share/port_clock { wall_time }
import ../main { play }
import ../periods { accept_as, as_seen, proposal, propose_as }
import ../port_calls { Details, holiday_rows, niki_details, sample_port_call }

fn place(tab: BrowserTab, selector: Str) -> Text {
  (tab.attribute(css(selector), "style") else "").replace(" ", "")
}

test "each piece of the stay and each offer is drawn where it belongs" with scenarios, test_tabs {
  play(() => {
    (office, nils, id) = sample_port_call()
    propose_as(nils, id, :rain, proposal("01T18:00", "02T06:00", :not_at_all))
    propose_as(nils, id, :strike, proposal("02T00:00", "02T18:00", :by_half))
    propose_as(nils, id, :wind, proposal("05T06:00", "06T06:00", :not_at_all))
    for number in [1, 2] { accept_as(office, id, number) }

    office.send(
      Server.periods.counter(as_seen(office, id, 3), proposal("05T12:00", "05T18:00", :by_half))
    )

    tab = nils.open_tab("/port-calls/{id}")
    expect tab.count(css(".counted .band")) == 6
    expect place(tab, ".counted .in_full:nth-child(1)") == "left:0%;width:10%;"
    expect place(tab, ".counted .not_at_all:nth-child(2)") == "left:10%;width:5%;"
    expect place(tab, ".counted .not_at_all:nth-child(3)") == "left:15%;width:5%;"
    expect place(tab, ".counted .by_half") == "left:20%;width:10%;"
    expect place(tab, ".counted .in_full:nth-child(5)") == "left:30%;width:45%;"
    expect place(tab, ".counted .over") == "left:75%;width:25%;"

    expect place(tab, ".track .settled.by_half") == "left:15%;width:15%;"
    expect place(tab, ".track .replaced") == "left:80%;width:20%;"
    expect place(tab, ".track .bar.by_half:not(.settled)") == "left:85%;width:5%;"
    expect tab.texts(css(".lane small")) == ["$24,000.00"]
    expect place(tab, ".axis span:first-child") == "left:15%;"
    expect tab.texts(css(".axis span"))[0] == "Tue 2 Feb"
    expect tab.texts(css(".track .settled")) == ["0", "½"]
    expect tab.attribute(css(".track .replaced"), "data-tip")
      == "Customer: Fri 5 Feb 06:00 – Sat 6 Feb 06:00, counting not at all"

    tab.visit("/")
    expect place(tab, ".strip .over") == "left:75%;width:25%;"
  })
}

test "the weekend and a holiday have a lane each, and the top lane shows which came off"
    with scenarios, test_tabs {
  play(() => {
    // 120 hours from noon on Thursday, of which 18 are allowed. Those end at 06:00 on Saturday.
    (start, end) = (wall_time("2026-02-05T12:00"), wall_time("2026-02-10T12:00"))
    holidays = holiday_rows(["2026-02-06"])
    (_, nils, id) =
      sample_port_call(details: Details { ..niki_details(), start, end, holidays, allowed: 18 })
    tab = nils.open_tab("/port-calls/{id}")
    expect tab.texts(css(".days-off .name")) == ["Weekend", "Holiday"]
    expect place(tab, `[data-tip="Holiday: Fri 6 Feb 00:00 – Sat 7 Feb 00:00"]`)
      == "left:10%;width:20%;"
    expect place(tab, `[data-tip="Weekend: Sat 7 Feb 12:00 – Mon 9 Feb 08:00"]`)
      .starts_with("left:40%;width:36.66")
    expect tab.count(css(".counted .not_at_all")) == 1
    expect place(tab, ".counted .not_at_all") == "left:10%;width:20%;"
    expect not tab.is_visible("Every minute counts in full so far")
  })
}

test "dragging along the timeline, even backward, starts a proposal" with scenarios, test_tabs {
  set_time_limit(120s)
  play(() => {
    (_, nils, id) = sample_port_call()
    (tab, lane) = (nils.open_tab("/port-calls/{id}"), css(".selectable"))
    width = tab.bounding_box(lane).width
    tab.point_at(lane, width * 0.5, 20.0)
    tab.pointer_down()
    tab.point_at(lane, width * 0.25, 20.0)
    tab.pointer_up()
    expect tab.value("From (port time)") == "2027-02-02T12:00"
    expect tab.value("To (port time)") == "2027-02-03T18:00"
    tab.click("Send proposal")
    expect tab.is_visible("Worth $30,000.00")
  })
}
