// Proposing periods, and answering them. share/period.stet decides which answers are allowed.
part accept_all_rules

import calls { CallError, Seen }
import server/backend { Tx, User }
import server/private_rows { Private }
import ../share/claim_file { ClaimFile, OfferId, Question, Questions, settled_in }
import ../share/laytime { Counts, Stretch }
import ../share/period { Cause, Note, Offer, Period, Refusal }
import ../share/port_call { PortCall }
import ../share/port_clock { PortClock, PortTime }
import ../share/sides { Signature }
import ../share/terms { Terms, Usd, cents_owed }
import ../share/wording { dollars, terms_changed }
import ./access
import ./sign_off
import ./state { State }

// An offer as it's typed, with its times by the port's clock.
pub data Proposal {
  from: PortTime,
  to: PortTime,
  counts: Counts,
  is_marked: Bool = false,
  note: Note,
}

// Each side has its own limit, so that neither can use up the other's.
const max_periods_per_side = 100

// `seen` has the terms that the form showed, which give the offer its moments and its worth.
export mutation propose(
  user: User,
  edit db: State,
  edit tx: Tx,
  id: Text,
  seen: Seen<Terms>,
  cause: Cause,
  proposal: Proposal,
) {
  claim if succeeds { (old db).call_at(id)?.entry.particulars.terms == seen.value }

  // It adds the caller's period, cancels any signature that was waiting, and changes nothing else.
  claim identical(tx, old tx)
  claim if succeeds {
    callers_signature(old db, user, tx, id) is some(by)
      and any number: Int { only_period_added(old db, db, id, number, by) }
  }

  file = access.file_to_change(db, user, id)
  seen.check_unchanged(file.terms(), message: terms_changed)
  if file.periods.count(period => period.raised_by == file.side) >= max_periods_per_side {
    fail calls.invalid("A side can raise at most {max_periods_per_side} periods on a port call.")
  }

  offer = offer_from(db, tx, file, proposal)
  period = Period(file.periods.size + 1, cause, offer, file.terms()) catch refusal {
    fail calls.invalid(refusal.message)
  }

  sign_off.cancel(edit db, file)
  db.periods.insert((id, period.number), Private(file.customer_id, period))
}

export mutation counter(
  user: User,
  edit db: State,
  edit tx: Tx,
  seen: Seen<Question>,
  proposal: Proposal,
) {
  claim if succeeds { is_as_shown(old db, seen.value) }

  // It puts the caller's offer on the table, and changes nothing else.
  claim identical(tx, old tx)
  claim if succeeds {
    only_period_changed(old db, db, seen.value) is some((was, now))
      and is_callers(old db, user, tx, seen.value, now.offer.by)
      and now.offer != was.offer
      and identical(now, Period { ..was, earlier: was.earlier + [was.offer], offer: now.offer })
  }

  file = access.file_to_change(db, user, seen.value.call_id)
  offer = offer_from(db, tx, file, proposal)
  answer(user, edit db, file, seen, period => period.counter(offer, file.terms()))
}

// `charge` is what the person was told that accepting would leave. It isn't part of the question,
// since a change to it doesn't stop a counter-offer or a withdrawal.
export mutation accept(user: User, edit db: State, edit tx: Tx, seen: Seen<Question>, charge: Usd) {
  spec id = seen.value.call_id
  spec number = seen.value.number
  claim if succeeds { is_as_shown(old db, seen.value) }

  // It settles that offer, and changes nothing else.
  claim identical(tx, old tx)
  claim if succeeds {
    only_period_changed(old db, db, seen.value) is some((was, now))
      and now.outcome is :settled(by)
      and is_callers(old db, user, tx, seen.value, by)
      and by.side != was.offer.by.side
      and by.person_id != was.offer.by.person_id
      and identical(now, Period { ..was, outcome: now.outcome })
  }

  // The charge is then the one that the person was told.
  claim if succeeds and (old db).is_well_filed() { has_charge(db, user, id, charge) }

  // The rules would hold if it refused everything, so this says when it can't refuse.
  claim if (old db).is_well_filed()
      and may_accept(old db, user, old tx.user_id, seen.value)
      and would_leave(old db, user, seen.value, charge) {
    succeeds
  }

  file = access.file_to_change(db, user, seen.value.call_id)
  signature = access.signature(db, tx, file.side)
  offered = access.period(db, user, file.id, seen.value.number).offer.stretch
  answer(user, edit db, file, seen, period => period.accept(signature))

  // Any other refusal comes first, and failing undoes the answer.
  check_charge_left(file, [offered], charge)
  proof if (old db).is_well_filed() { settling_leaves_it(old db, db, user, file, number, charge) }
}

// Accepts every offer that the person was shown, or none. `charge` is what they were told that
// those would leave together.
export mutation accept_all(
  user: User,
  edit db: State,
  edit tx: Tx,
  seen: Seen<Questions>,
  charge: Usd,
) {
  spec id = seen.value.call_id
  spec offers = seen.value.offers
  claim if succeeds {
    every it in offers { is_as_shown(old db, seen.value.about(it)) }
  }

  // It settles those offers, and changes nothing else.
  claim identical(tx, old tx)
  claim if succeeds {
    callers_signature(old db, user, tx, id) is some(by)
      and only_these_settled(old db, db, id, offers, by)
  }

  // The figure that the person was told is right for those offers, and is then the charge.
  claim if succeeds { would_all_leave(old db, user, seen.value, charge) }
  claim if succeeds and (old db).is_well_filed() { has_charge(db, user, id, charge) }

  // It can't refuse offers that could each be accepted alone, if none is listed twice.
  claim if (old db).is_well_filed()
      and may_accept_all(old db, user, old tx.user_id, seen.value)
      and would_all_leave(old db, user, seen.value, charge) {
    succeeds
  }

  file = access.file_to_change(db, user, seen.value.call_id)
  signature = access.signature(db, tx, file.side)
  var offered = List<Stretch>()
  for done, listed in seen.value.offers {
    invariant only_these_settled(old db, db, id, offers[..done], signature)
    invariant every it in offers[..done] { is_as_shown(old db, seen.value.about(it)) }
    invariant offered == on_the_table(old db, id, offers[..done])

    offered.push(accept_listed(user, edit db, file, seen.value.about(listed), signature))
  }

  check_charge_left(file, offered, charge)
  proof if (old db).is_well_filed() {
    settling_all_leaves_it(old db, db, user, id, file, offers, signature, charge)
  }
}

// Returns the offer that it settled. A refusal names the period, since the person listed several.
fn accept_listed(
  user: User,
  edit db: State,
  file: ClaimFile,
  question: Question,
  by: Signature,
) -> Stretch {
  spec key = (file.id, question.number)
  proved require question.call_id == file.id and file.call.voided is none
  proved require identical(db.port_calls.row(file.id), some(Private(file.customer_id, file.call)))

  claim if succeeds {
    is_as_shown(old db, question)
      and identical(db, State { ..old db, periods: db.periods })
      and db.periods.differs_only_at(old db.periods, key)
      and is_newly_settled(old db, db, file.id, question.number, by)
      and (old db).period_at(file.id, question.number)?.offer.stretch == result
  }

  claim if may_accept(old db, user, by.person_id, question)
      and (old db).side_of(user.id, user.role, file.customer_id) == by.side
      and (old db).periods.row(key)?.owner == file.customer_id {
    succeeds
  }

  listed = access.period(db, user, file.id, question.number)
  answer(user, edit db, file, Seen.of(question), period => period.accept(by)) catch refusal {
    message: Text = "Nothing was accepted. {listed.title()}: {refusal.message}"
    fail CallError { ..refusal, message }
  }

  listed.offer.stretch
}

fn check_charge_left(file: ClaimFile, offered: [Stretch], shown: Usd) {
  claim succeeds == leaves(file, offered, shown)

  left = file.terms().charge(file.settled() + offered)
  if left != shown {
    (these, them) = if offered.size == 1 { ("this one", "it") } else { ("these", "them") }
    fail calls.invalid(
      "Another period has been settled since you looked, so accepting {these} would now leave a charge of {dollars(left)}. Accept {them} again if you agree."
    )
  }
}

export mutation withdraw(user: User, edit db: State, edit tx: Tx, seen: Seen<Question>) {
  claim if succeeds { is_as_shown(old db, seen.value) }

  // It withdraws a period that the caller's side raised, and changes nothing else.
  claim identical(tx, old tx)
  claim if succeeds {
    only_period_changed(old db, db, seen.value) is some((was, now))
      and now.outcome is :withdrawn(by)
      and is_callers(old db, user, tx, seen.value, by)
      and by.side == was.raised_by
      and identical(now, Period { ..was, outcome: now.outcome })
  }

  file = access.file_to_change(db, user, seen.value.call_id)
  signature = access.signature(db, tx, file.side)
  answer(user, edit db, file, seen, period => period.withdraw(signature))
}

// Gives an answer, as long as the offer and the terms are still those that the person saw.
fn answer(
  user: User,
  edit db: State,
  file: ClaimFile,
  seen: Seen<Question>,
  give: fn(edit Period) fails Refusal,
) {
  number = seen.value.number
  var period = access.period(db, user, file.id, number)
  seen.check_unchanged(
    file.question(period),
    message: "The offer or the terms have changed since you saw them. Have another look.",
  )

  give(edit period) catch refusal { fail calls.invalid(refusal.message) }
  if file.call.sign_off is not none { panic("nobody signs while a period is open") }
  db.periods.put((file.id, number), Private(file.customer_id, period))
}

fn offer_from(db: State, tx: Tx, file: ClaimFile, proposal: Proposal) -> Offer {
  // With this, the proofs of the store's rules needn't look into time zones.
  claim if succeeds { identical(result.by, access.signature(db, tx, file.side)) }

  Proposal { from, to, counts, is_marked, note } = proposal
  span = PortClock(file.terms().zone).span(from, to) catch bad { fail calls.invalid(bad.message) }
  Offer {
    stretch: Stretch { span, counts, is_marked },
    note,
    by: access.signature(db, tx, file.side),
  }
}

// ## What the claims above mean

// Any screen that would ask this question shows the saved terms, and a period that has had as many
// offers as the saved one. The store's rules only let offers be added, so that's the same offer.
spec fn is_as_shown(db: State, question: Question) -> Bool {
  every shown: ClaimFile {
    every period: Period {
      if shown.question(period) == question {
        db.call_at(shown.id)?.entry.particulars.terms == shown.call.entry.particulars.terms
          and db.period_at(shown.id, period.number)?.earlier.size == period.earlier.size
      }
    }
  }
}

// The period before and after, if it was open on a port call that isn't signed or void, and nothing
// else has changed. The store's rules are proved from this, since an answer's code is too long.
spec fn only_period_changed(before: State, after: State, question: Question) -> (Period, Period)? {
  Question { call_id, number, .. } = question
  (call, was) = (try before.call_at(call_id), try before.period_at(call_id, number))
  is_alone = identical(after, State { ..before, periods: after.periods })
    and after.periods.differs_only_at(before.periods, (call_id, number))
    and after.periods.row((call_id, number))?.owner == before.port_calls.row(call_id)?.owner
  was_open = was.outcome is :open and call.sign_off is none and call.voided is none
  if is_alone and was_open { (was, try after.period_at(call_id, number)) } else { none }
}

// The same for a new period, on a port call that isn't closed or void.
spec fn only_period_added(
  before: State,
  after: State,
  id: Str,
  number: Int,
  by: Signature,
) -> Bool {
  before.port_calls.row(id) is some(row)
    and before.call_at(id) is some(call)
    and call.sign_off?.second is none
    and call.voided is none
    and identical(after, State { ..before, port_calls: after.port_calls, periods: after.periods })
    and (if call.sign_off is some(signed) {
      canceled = PortCall { ..call, sign_off: none, canceled: call.canceled + [signed] }
      after.port_calls.differs_only_at(before.port_calls, id)
        and after.port_calls.row(id)?.owner == row.owner
        and identical(after.call_at(id), some(canceled))
    } else {
      identical(after.port_calls, before.port_calls)
    })
    and after.periods.differs_only_at(before.periods, (id, number))
    and before.periods.row((id, number)) is none
    and after.periods.row((id, number))?.owner == row.owner
    and after.period_at(id, number) is some(added)
    and identical(added, Period {
      number,
      cause: added.cause,
      raised_by: by.side,
      offer: added.offer,
    })
    and identical(added.offer.by, by)
}

spec fn is_callers(db: State, user: User, tx: Tx, question: Question, by: Signature) -> Bool {
  db.port_calls.row(question.call_id) is some(row)
    and db.side_of(user.id, user.role, row.owner) is some(side)
    and identical(by, access.signature(db, tx, side))
}

// The question is up to date, and is about an open offer from someone else, on the other side.
spec fn may_accept(db: State, user: User, person_id: Str, question: Question) -> Bool {
  db.port_calls.row(question.call_id) is some(row)
    and db.side_of(user.id, user.role, row.owner) is some(side)
    and db.call_at(question.call_id) is some(call)
    and call.sign_off?.second is none
    and call.voided is none
    and call.entry.particulars.terms == question.terms
    and db.period_at(question.call_id, question.number) is some(period)
    and period.number == question.number
    and period.earlier.size + 1 == question.version
    and period.outcome is :open
    and period.offer.by.side != side
    and period.offer.by.person_id != person_id
}

// The charge is right for the periods that are settled by now, together with this one.
spec fn would_leave(db: State, user: User, question: Question, charge: Usd) -> Bool {
  access.open_file(db, user, question.call_id) returns file
    and db.period_at(question.call_id, question.number) is some(period)
    and leaves(file, [period.offer.stretch], charge)
}

spec fn leaves(file: ClaimFile, offered: [Stretch], charge: Usd) -> Bool {
  opaque

  charge.units == cents_owed(file.call.entry.particulars.terms, settled_in(file.periods) + offered)
}

spec fn has_charge(db: State, user: User, id: Str, charge: Usd) -> Bool {
  opaque

  if access.open_file(db, user, id) returns file {
    cents_owed(file.call.entry.particulars.terms, settled_in(file.periods)) == charge.units
  }
}

// Working the charge out with one more stretch gives what it is once that period is settled.
proof fn settling_leaves_it(
  before: State,
  after: State,
  user: User,
  file: ClaimFile,
  number: Int,
  charge: Usd,
) {
  require after.is_well_filed() and before.has_just(file.id, file.periods)
  require after.call_at(file.id) == file.call
  require after.periods.differs_only_at(before.periods, (file.id, number))
  require before.period_at(file.id, number) is some(was)
    and after.period_at(file.id, number) is some(now)
    and now.outcome is :settled(_)
    and now.offer == was.offer
    and leaves(file, [was.offer.stretch], charge)
  claim has_charge(after, user, file.id, charge)

  if access.open_file(after, user, file.id) returns later
      and before.period_at(file.id, number) is some(was)
      and after.period_at(file.id, number) is some(now) {
    prove every p in later.periods { p == now or file.periods.has(p) }
    prove every p in file.periods { p == was or later.periods.has(p) }
    prove later.periods.has(now)
    claim_file.settling_adds_its_offer(
      file.call.entry.particulars.terms, file.periods, later.periods, was, now,
    )
    prove identical(later.call.entry.particulars.terms, file.call.entry.particulars.terms)
    prove cents_owed(later.call.entry.particulars.terms, settled_in(later.periods)) == charge.units
  }
}
