// Counts the stay with one more offer, in one pass over pieces that are cut only once. A screen
// tries hundreds of offers against the same settled periods.
import ./laytime { Counts, Span, Stretch }
import ./terms { Piece, Terms, are_pieces_of, clause_applies, counted_before, counts_as }

pub type Tally {
  pub readonly contract: Terms,
  pub readonly settled: List<Stretch>,
  pieces: List<Piece>,
}
  claim are_pieces_of(@contract, @pieces, @settled)

// `clause_from` is the first minute from which only marked periods take anything off, or else the
// end of what has been counted.
pub data Count { seconds: Int, clause_from: Int }

pub fn Tally.new(contract: Terms, settled: [Stretch]) -> Tally {
  claim identical(result.contract, contract) and result.settled == settled

  Tally { contract, settled, pieces: contract.pieces(settled) }
}

// The count as it stands, which an offer to count in full leaves as it is.
pub fn Tally.count(self) -> Count {
  claim is_count_until(result, @contract, @contract.stay.to, @settled)

  no_change = Stretch { span: @contract.stay, counts: :in_full }
  proof in_full_changes_nothing(@contract, @contract.stay.to, @settled, no_change)
  @count_with(no_change)
}

pub fn Tally.count_with(self, offered: Stretch) -> Count {
  claim is_count_until(result, @contract, @contract.stay.to, @settled + [offered])

  spec periods = @settled + [offered]
  var count = Count { seconds: 0, clause_from: @contract.stay.from }
  if_marked = if offered.is_marked { offered.counts } else { Counts.in_full }
  for done, Piece { span: Span { from, to }, usual, marked } in @pieces {
    spec reached = if done == 0 { @contract.stay.from } else { @pieces[done - 1].span.to }

    invariant is_count_until(count, @contract, reached, periods)

    (start, end) = (offered.span.from.clamp(from, to), offered.span.to.clamp(from, to))
    (new_usual, new_marked) = (lower(usual, offered.counts), lower(marked, if_marked))
    proof offer_lowers_piece(@contract, @pieces[done], @settled, offered, start, end)
    proof count_goes_on(count, @contract, from, start, usual, marked, periods)
    count = count.plus(@contract, start - from, usual, marked)
    proof count_goes_on(count, @contract, start, end, new_usual, new_marked, periods)
    count = count.plus(@contract, end - start, new_usual, new_marked)
    proof count_goes_on(count, @contract, end, to, usual, marked, periods)
    count = count.plus(@contract, to - end, usual, marked)
  }

  count
}

fn Count.plus(self, contract: Terms, minutes: Int, usual: Counts, marked: Counts) -> Count {
  if minutes == 0 { return self }
  early = contract.minutes_as_usual(@seconds, minutes, usual)
  Count {
    seconds: @seconds + early * usual.seconds + (minutes - early) * marked.seconds,
    clause_from: @clause_from + early,
  }
}

fn lower(one: Counts, other: Counts) -> Counts {
  if other.seconds < one.seconds { other } else { one }
}

// ## The proof

pub spec fn is_count_until(count: Count, contract: Terms, until: Int, periods: [Stretch]) -> Bool {
  count.seconds == counted_before(contract, until, periods)
    and contract.stay.from <= count.clause_from <= until
    and every minute in contract.stay.from..until {
      clause_applies(contract, counted_before(contract, minute, periods))
        == (count.clause_from <= minute)
    }
}

proof fn count_goes_on(
  count: Count,
  contract: Terms,
  from: Int,
  to: Int,
  usual: Counts,
  marked: Counts,
  periods: [Stretch],
) {
  require contract.stay.from <= from <= to <= contract.stay.to
  require is_count_until(count, contract, from, periods)
  require counts_as(contract, from, to, usual, marked, periods)
  claim is_count_until(count.plus(contract, to - from, usual, marked), contract, to, periods)

  terms.count_is_within_the_stay(contract, from, periods)
  terms.count_never_falls(contract, count.clause_from, from, periods)
  cut = from + contract.minutes_as_usual(count.seconds, to - from, usual)
  terms.piece_adds_up(contract, from, cut, to, usual, marked, periods)
}

proof fn offer_lowers_piece(
  contract: Terms,
  piece: Piece,
  settled: [Stretch],
  offered: Stretch,
  start: Int,
  end: Int,
) {
  spec from = piece.span.from
  spec to = piece.span.to
  spec if_marked = if offered.is_marked { offered.counts } else { Counts.in_full }

  require counts_as(contract, from, to, piece.usual, piece.marked, settled)
  require start == offered.span.from.clamp(from, to) and end == offered.span.to.clamp(from, to)

  claim counts_as(contract, from, start, piece.usual, piece.marked, settled + [offered])
  claim counts_as(
    contract,
    start,
    end,
    lower(piece.usual, offered.counts),
    lower(piece.marked, if_marked),
    settled + [offered],
  )
  claim counts_as(contract, end, to, piece.usual, piece.marked, settled + [offered])
}

proof fn in_full_changes_nothing(contract: Terms, to: Int, settled: [Stretch], offered: Stretch) {
  require offered.counts is :in_full
  claim every minute in contract.stay.from..=to {
    counted_before(contract, minute, settled + [offered])
      == counted_before(contract, minute, settled)
  }

  decreases max(0, to - contract.stay.from)

  if contract.stay.from < to { in_full_changes_nothing(contract, to - 1, settled, offered) }
}
