// How the Niki's weekend and holidays are shown.
import test_tabs { BrowserTab, css }
import server/scenarios
import ../main { play }
import ../periods { Proposal, accept_as, monday_wind, niki_proposal, propose_as, thursday_rain }
import ../port_calls { Details, holiday_rows, niki_details, sample_port_call }

fn statement_with(details: Details, settled: [Proposal]) -> BrowserTab {
  (office, nils, id) = sample_port_call(details: details)
  for i, offer in settled {
    propose_as(nils, id, if i == 0 { :rain } else { :wind }, offer)
    accept_as(office, id, i + 1)
  }

  nils.open_tab("/port-calls/{id}/statement")
}

fn lines_on(tab: BrowserTab) -> List<Text> { tab.texts(css("tbody tr:has(td)")) }

// From the time in port to the time counted.
fn sum_on(tab: BrowserTab) -> List<Text> { tab.texts(css(".calculation dd"))[2..7] }

fn with_holidays() -> Details {
  Details { ..niki_details(), holidays: holiday_rows(["2026-02-06", "2026-02-08", "2026-03-25"]) }
}

test "the time sheet and the spreadsheet name the weekend, and say where demurrage starts"
    with scenarios, test_tabs {
  set_time_limit(120s)
  play(() => {
    tab = statement_with(niki_details(), [thursday_rain(), monday_wind()])
    expect lines_on(tab) == [
      "Wed 4 Feb 10:00 – Thu 5 Feb 08:00 in full 22h 22h",
      "Thu 5 Feb 08:00 – 11:00 #1 Rain not at all 0h 22h",
      "Thu 5 Feb 11:00 – Sat 7 Feb 12:00 in full 49h 71h",
      "Sat 7 Feb 12:00 – Mon 9 Feb 08:00 Weekend not at all 0h 71h",
      "Mon 9 Feb 08:00 – 14:00 #2 Wind or swell not at all 0h 71h",
      "Mon 9 Feb 14:00 – 15:00 in full 1h 72h",
      "Mon 9 Feb 15:00 – Tue 10 Feb 10:00 On demurrage in full 19h 91h",
    ]
    expect tab.texts(css(".calculation dt"))[3..5] == ["Excepted", "Not counted"]
    expect sum_on(tab) == ["144h", "− 44h", "− 9h", "− 0h", "91h"]

    tab.click("Spreadsheet")
    expect tab.downloads()[0].text().lines()[1..].map(row => row.replace(`"`, "")) == [
      "2026-02-04 10:00,2026-02-05 08:00,,in full,1320,1320.0,,",
      "2026-02-05 08:00,2026-02-05 11:00,#1 Rain,not at all,180,0.0,,",
      "2026-02-05 11:00,2026-02-07 12:00,,in full,2940,2940.0,,",
      "2026-02-07 12:00,2026-02-09 08:00,,not at all,2640,0.0,Weekend,",
      "2026-02-09 08:00,2026-02-09 14:00,#2 Wind or swell,not at all,360,0.0,,",
      "2026-02-09 14:00,2026-02-09 15:00,,in full,60,60.0,,",
      "2026-02-09 15:00,2026-02-10 10:00,,in full,1140,1140.0,,On demurrage",
    ]
  })
}

test "a weekend on demurrage counts in full under the clause, and not at all without it"
    with scenarios, test_tabs {
  set_time_limit(120s)
  (has_clause, counted, sum) = each<(Bool, Text, List<Text>)>(
    (true, "in full 44h 118h", ["144h", "− 0h", "− 0h", "− 0h", "144h"]),
    (false, "not at all 0h 74h", ["144h", "− 44h", "− 0h", "− 0h", "100h"]),
  )

  play(() => {
    tab = statement_with(Details { ..niki_details(), has_clause }, [])
    expect lines_on(tab).size == 4 and sum_on(tab) == sum
    expect lines_on(tab)[2] == "Sat 7 Feb 12:00 – Mon 9 Feb 08:00 On demurrage Weekend {counted}"
  })
}

test "a minute that's a holiday, a weekend and a period comes off once, as excepted"
    with scenarios, test_tabs {
  set_time_limit(120s)
  play(() => {
    tab = statement_with(with_holidays(), [niki_proposal("08T20:00", "09T10:00", :by_half)])
    expect sum_on(tab) == ["144h", "− 68h", "− 0h", "− 1h", "75h"]
    expect lines_on(tab)[1..7] == [
      "Fri 6 Feb 00:00 – Sat 7 Feb 00:00 Holiday not at all 0h 38h",
      "Sat 7 Feb 00:00 – 12:00 in full 12h 50h",
      "Sat 7 Feb 12:00 – Sun 8 Feb 00:00 Weekend not at all 0h 50h",
      "Sun 8 Feb 00:00 – 20:00 Weekend, Holiday not at all 0h 50h",
      "Sun 8 Feb 20:00 – Mon 9 Feb 00:00 Weekend, Holiday, #1 Rain not at all 0h 50h",
      "Mon 9 Feb 00:00 – 08:00 Weekend, #1 Rain not at all 0h 50h",
    ]
  })
}

test "on demurrage it's the marked period that comes off, and not the weekend under it"
    with scenarios, test_tabs {
  set_time_limit(120s)
  play(() => {
    // The charge starts within the minute at 10:00, and the allowed time has run out for the next.
    marked = Proposal { ..niki_proposal("08T06:00", "08T18:00"), is_marked: true }
    tab = statement_with(Details { ..niki_details(), allowed: 72.01 }, [marked, monday_wind()])
    expect sum_on(tab) == ["144h", "− 0h", "− 12h", "− 0h", "132h"]
    expect lines_on(tab)[1..6] == [
      "Sat 7 Feb 10:00 – 12:00 On demurrage in full 2h 74h",
      "Sat 7 Feb 12:00 – Sun 8 Feb 06:00 On demurrage Weekend in full 18h 92h",
      "Sun 8 Feb 06:00 – 18:00 On demurrage Weekend, #1 Rain (also on demurrage) not at all 0h 92h",
      "Sun 8 Feb 18:00 – Mon 9 Feb 08:00 On demurrage Weekend in full 14h 106h",
      "Mon 9 Feb 08:00 – 14:00 On demurrage #2 Wind or swell in full 6h 112h",
    ]
  })
}

test "the screen and the statement give the terms, if there are any" with scenarios, test_tabs {
  set_time_limit(120s)
  (details, expected) = each<(Details, List<Text>)>(
    (
      with_holidays(),
      ["Saturday 12:00 – Monday 08:00", "6 Feb 2026, 8 Feb 2026, 25 Mar 2026", "applies"],
    ),
    (
      Details { ..niki_details(), has_clause: false },
      ["Saturday 12:00 – Monday 08:00", "none", "doesn't apply"],
    ),
    (Details { ..niki_details(), weekend: none }, ["none", "none", "applies"]),
    (Details { ..niki_details(), weekend: none, has_clause: false }, []),
  )

  play(() => {
    tab = statement_with(details, [])
    expect tab.texts(css(".contract dd")) == expected
    tab.click("Back")
    expect tab.texts(css(".contract dd")) == expected
  })
}
