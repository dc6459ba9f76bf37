// The rules that the count and the charge are proved against, and what follows from them. They
// share nothing with the code in terms.stet.
part of terms

// The time that has counted before a minute, added up a minute at a time.
pub spec fn counted_before(terms: Terms, minute: Int, periods: [Stretch]) -> Int {
  decreases max(0, minute - terms.stay.from)

  if minute <= terms.stay.from { return 0 }
  counted = counted_before(terms, minute - 1, periods)
  counted + seconds_after(terms, counted, minute - 1, periods)
}

// How one minute counts, given the time that has counted before it.
spec fn seconds_after(terms: Terms, counted: Int, minute: Int, periods: [Stretch]) -> Int {
  if clause_applies(terms, counted) {
    marked_seconds(minute, periods)
  } else {
    usual_seconds(terms, minute, periods)
  }
}

pub spec fn clause_applies(terms: Terms, counted: Int) -> Bool {
  terms.has_clause and counted * 100 >= terms.allowed.units * 3_600
}

pub spec fn usual_seconds(terms: Terms, minute: Int, periods: [Stretch]) -> Int {
  if any it in terms.excepted { it.span.from <= minute < it.span.to } { return 0 }
  laytime.seconds_for(minute, periods)
}

pub spec fn marked_seconds(minute: Int, periods: [Stretch]) -> Int {
  if any p in periods {
    p.is_marked and p.span.from <= minute < p.span.to and p.counts is :not_at_all
  } {
    return 0
  }

  if any p in periods {
    p.is_marked and p.span.from <= minute < p.span.to and p.counts is :by_half
  } {
    return 30
  }

  60
}

// The charge, which the claims about each figure are stated in.
pub spec fn cents_owed(terms: Terms, periods: [Stretch]) -> Int {
  cents_for(terms, counted_before(terms, terms.stay.to, periods))
}

pub spec fn cents_for(terms: Terms, counted: Int) -> Int {
  over = max(0, counted - terms.allowed.units * 3_600 / 100)
  (over * terms.rate.units + 43_200) / 86_400
}

pub spec fn follows_terms(terms: Terms, piece: Stretch, periods: [Stretch]) -> Bool {
  every minute in piece.span.from..piece.span.to {
    seconds_after(terms, counted_before(terms, minute, periods), minute, periods)
      == piece.counts.seconds
  }
}

// ## What follows from them

// Agreeing to more periods never costs the customer anything.
pub proof fn more_periods_cost_no_more(terms: Terms, fewer: [Stretch], more: [Stretch]) {
  require every period in fewer { more.has(period) }
  claim terms.charge(more) <= terms.charge(fewer)

  more_periods_owe_no_more(terms, fewer, more)
}

// The same of the rule, for lists that only a proof has.
pub proof fn more_periods_owe_no_more(terms: Terms, fewer: [Stretch], more: [Stretch]) {
  require every period in fewer { more.has(period) }
  claim 0 <= cents_owed(terms, more) <= cents_owed(terms, fewer)

  more_periods_count_no_more(terms, terms.stay.to, fewer, more)
}

pub proof fn less_time_costs_no_more(terms: Terms, less: Int, more: Int) {
  require less <= more
  claim cents_for(terms, less) <= cents_for(terms, more)
}

// More periods never count more time, though they may put off the moment that it runs out. It
// follows that the same rain, agreed twice, is only taken off once.
pub proof fn more_periods_count_no_more(terms: Terms, to: Int, fewer: [Stretch], more: [Stretch]) {
  require every period in fewer { more.has(period) }
  claim counted_before(terms, to, more) <= counted_before(terms, to, fewer)
  decreases max(0, to - terms.stay.from)

  if terms.stay.from < to { more_periods_count_no_more(terms, to - 1, fewer, more) }
}

// However the periods and the excepted time overlap, the count is never below zero or above the
// time in port.
pub proof fn count_is_within_the_stay(terms: Terms, to: Int, periods: [Stretch]) {
  require terms.stay.from <= to
  claim 0 <= counted_before(terms, to, periods) <= (to - terms.stay.from) * 60
  decreases to - terms.stay.from

  if terms.stay.from < to { count_is_within_the_stay(terms, to - 1, periods) }
}

// The order in which periods were settled makes no difference.
pub proof fn order_is_ignored(terms: Terms, one: [Stretch], other: [Stretch]) {
  require is_permutation(one, other)
  claim terms.charge(one) == terms.charge(other)

  more_periods_cost_no_more(terms, one, other)
  more_periods_cost_no_more(terms, other, one)
}

// So once the allowed time has run out, it stays that way.
pub proof fn count_never_falls(terms: Terms, from: Int, to: Int, periods: [Stretch]) {
  require from <= to
  claim counted_before(terms, from, periods) <= counted_before(terms, to, periods)
  decreases to - from

  if from < to { count_never_falls(terms, from, to - 1, periods) }
}

// ## Counting a whole piece at once

// Every minute between the two has the same two rates.
pub spec fn counts_as(
  terms: Terms,
  from: Int,
  to: Int,
  usual: Counts,
  marked: Counts,
  periods: [Stretch],
) -> Bool {
  every minute in from..to {
    usual_seconds(terms, minute, periods) == usual.seconds
      and marked_seconds(minute, periods) == marked.seconds
  }
}

pub spec fn are_pieces_of(terms: Terms, pieces: [Piece], periods: [Stretch]) -> Bool {
  pieces.size > 0
    and pieces[0].span.from == terms.stay.from
    and pieces[pieces.size - 1].span.to == terms.stay.to
    and (every i in 1..pieces.size { pieces[i - 1].span.to == pieces[i].span.from })
    and every it in pieces {
      terms.stay.contains(it.span)
        and counts_as(terms, it.span.from, it.span.to, it.usual, it.marked, periods)
    }
}

// The clause applies to none of the first `early` minutes, and does to the next, if there is one.
pub spec fn splits_at(terms: Terms, counted: Int, minutes: Int, usual: Counts, early: Int) -> Bool {
  0 <= early <= minutes
    and (early == 0 or not clause_applies(terms, counted + (early - 1) * usual.seconds))
    and (early == minutes or clause_applies(terms, counted + early * usual.seconds))
}

pub proof fn piece_adds_up(
  terms: Terms,
  from: Int,
  cut: Int,
  to: Int,
  usual: Counts,
  marked: Counts,
  periods: [Stretch],
) {
  require terms.stay.from <= from and counts_as(terms, from, to, usual, marked, periods)
  require splits_at(terms, counted_before(terms, from, periods), to - from, usual, cut - from)
  claim counted_before(terms, to, periods)
    == counted_before(terms, from, periods)
      + (cut - from) * usual.seconds
      + (to - cut) * marked.seconds
  claim every minute in from..to {
    clause_applies(terms, counted_before(terms, minute, periods)) == (cut <= minute)
  }

  decreases to - from

  if from < to {
    piece_adds_up(terms, from, min(cut, to - 1), to - 1, usual, marked, periods)
  }
}
