// Counts the stay with one more offer, in one pass over pieces that are cut only once. A screen
// tries hundreds of offers against the same settled periods.
import ./laytime { Counts, Span, Stretch }
import ./terms { Piece, Terms }

pub type Tally {
  pub readonly contract: Terms,
  pub readonly settled: List<Stretch>,
  pieces: List<Piece>,
}

// `clause_from` is the first minute from which only marked periods take anything off, or else the
// end of what has been counted.
pub data Count { seconds: Int, clause_from: Int }

pub fn Tally.new(contract: Terms, settled: [Stretch]) -> Tally {
  Tally { contract, settled, pieces: contract.pieces(settled) }
}

// The count as it stands, which an offer to count in full leaves as it is.
pub fn Tally.count(self) -> Count {
  @count_with(Stretch { span: @contract.stay, counts: :in_full })
}

pub fn Tally.count_with(self, offered: Stretch) -> Count {
  var count = Count { seconds: 0, clause_from: @contract.stay.from }
  if_marked = if offered.is_marked { offered.counts } else { Counts.in_full }
  for Piece { span: Span { from, to }, usual, marked } in @pieces {
    (start, end) = (offered.span.from.clamp(from, to), offered.span.to.clamp(from, to))
    count.add(@contract, start - from, usual, marked)
    count.add(@contract, end - start, lower(usual, offered.counts), lower(marked, if_marked))
    count.add(@contract, to - end, usual, marked)
  }

  count
}

fn Count.add(edit self, contract: Terms, minutes: Int, usual: Counts, marked: Counts) {
  if minutes == 0 { return }
  early = contract.minutes_as_usual(@seconds, minutes, usual)
  @seconds += early * usual.seconds + (minutes - early) * marked.seconds
  @clause_from += early
}

fn lower(one: Counts, other: Counts) -> Counts {
  if other.seconds < one.seconds { other } else { one }
}
