import ./laytime { Counts }
import ./period { offer_by, signed_for }
import ./port_call { Entry, Particulars, PortCall }
import ./terms { terms_for }

// 1,000 minutes in port and 600 allowed, at a dollar a minute, which comes to $400.
fn file_with(periods: List<Period>) -> ClaimFile {
  particulars = Particulars {
    vessel: "Niki",
    port_name: "Volos",
    cargo: "Wheat",
    terms: terms_for(1_000, 10, 1_440),
  }

  call = PortCall { entry: Entry { particulars, by: signed_for(:owner) } }
  ClaimFile { id: "1", customer_id: "2", customer: "Nordgrain", side: :owner, call, periods }
}

fn asked(from: Int, to: Int, counts: Counts) -> Period {
  Period {
    number: 1,
    cause: :rain,
    raised_by: :customer,
    offer: offer_by(:customer, from, to, counts),
  }
}

fn agreed(from: Int, to: Int, counts: Counts) -> Period {
  Period { ..asked(from, to, counts), outcome: :settled(signed_for(:owner)) }
}

test "a dispute is worth only what settled periods haven't already taken off" {
  file =
    file_with([agreed(0, 20, :not_at_all), agreed(20, 60, :by_half), asked(0, 100, :not_at_all)])
  expect file.charge() == 360 and worth(file, file.periods[2]) == 60
}

test "a dispute isn't worth more than the charge" {
  file = file_with([asked(0, 1_000, :not_at_all)])
  expect worth(file, file.periods[0]) == 400
}

test "disputes that overlap are worth less together, and a withdrawn one nothing" {
  dropped = Period { ..asked(500, 600, :not_at_all), outcome: :withdrawn(signed_for(:customer)) }
  file = file_with([asked(0, 100, :not_at_all), asked(60, 160, :by_half), dropped])
  expect file.open_periods().map(period => worth(file, period)) == [100, 50]
  expect total(file) == 130 and file.charge() == 400
}

test "a period that's been turned down is still at stake, until its own side comes down" {
  var period = asked(0, 100, :not_at_all)
  stay = file_with([]).terms().stay
  period.counter(offer_by(:owner, 0, 100, :in_full), stay)
  expect total(file_with([period])) == 100 and gap(file_with([period]), period) == 100

  period.counter(offer_by(:customer, 0, 80, :not_at_all), stay)
  period.counter(offer_by(:owner, 0, 60, :by_half), stay)
  expect total(file_with([period])) == 80 and gap(file_with([period]), period) == 50
}
