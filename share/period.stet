// A period that one side wants counted at less than the full rate, and the offers and answers by
// which it's settled. Both sides see all of it.
import json { Json }
import ./laytime { Stretch }
import ./sides { Side, Signature }
import ./terms { Terms }

pub table Cause   | title: Str {
  rain            | "Rain"
  wind            | "Wind or swell"
  shore_breakdown | "Shore breakdown"
  ship_breakdown  | "Ship breakdown"
  shifting        | "Shifting berth"
  inspection      | "Inspection"
  strike          | "Strike"
  holiday         | "Holiday"
  other           | "Other delay"
}

pub type Note = Text where it.char_count() <= 1_000, "Keep the note to 1,000 characters."

// One version of a period. Whoever makes an offer accepts it for their own side.
pub data Offer { stretch: Stretch, note: Note, by: Signature }

pub type Outcome = open | settled(Signature) | withdrawn(Signature)

// `offer` is the one on the table, and `earlier` has those that it replaced, oldest first.
pub data Period {
  key number: Int,
  cause: Cause,
  raised_by: Side,
  earlier: List<Offer> = [],
  offer: Offer,
  outcome: Outcome = :open,
}

pub Period is Json

// Each side has its own limit, so that neither can use up the other's.
const max_offers_per_side = 50

pub table Refusal | message: Str {
  locked          | "That period is settled, so it's locked."
  withdrawn       | "That period has been withdrawn."
  outside_stay    | "A period has to lie within the time in port."
  no_reduction    | "A new period has to count by half or not at all."
  no_clause       | "This port call isn't under the clause, so an offer can't be marked."
  same_offer      | "That's the offer on the table. Change its times or how it counts."
  own_offer       | "That's your own side's offer. Only the other side can accept it."
  not_raised      | "Only the side that raised a period can withdraw it."
  too_many        | "Your side has made all the offers that it can on that period."
}

pub fn Period.title(self) -> Text { "#{@number} {@cause.title}" }
pub fn Period.version(self) -> Int { @earlier.size + 1 }
pub fn Period.offers(self) -> List<Offer> { @earlier + [@offer] }

pub fn Period.waits_for(self, side: Side) -> Bool { @outcome is :open and @offer.by.side != side }

// A side's last offer, for claims to use in place of the code below.
pub spec fn last_offer(period: Period, side: Side) -> Offer? {
  (period.earlier + [period.offer]).last_where(offer => offer.by.side == side)
}

pub fn Period.latest_by(self, side: Side) -> Offer? {
  claim result == last_offer(self, side)

  if @offer.by.side == side { @offer } else { @earlier.last_where(offer => offer.by.side == side) }
}

pub fn Period.new(number: Int, cause: Cause, offer: Offer, terms: Terms) -> Period {
  check_suits(offer.stretch, terms)
  if offer.stretch.counts is :in_full { fail Refusal.no_reduction }
  Period { number, cause, raised_by: offer.by.side, offer }
}

fn check_suits(offered: Stretch, terms: Terms) {
  if not terms.stay.contains(offered.span) { fail Refusal.outside_stay }
  if offered.is_marked and not terms.has_clause { fail Refusal.no_clause }
}

pub fn Period.check_is_open(self) {
  match @outcome {
    :open => {}
    :settled(_) => fail Refusal.locked
    :withdrawn(_) => fail Refusal.withdrawn
  }
}

// A side may also replace its own offer, as when it has mistyped a time.
pub fn Period.counter(edit self, offer: Offer, terms: Terms) {
  claim if may_counter(old self, offer, terms) { succeeds }
  claim if succeeds {
    old @outcome is :open
      and offer.stretch != old @offer.stretch
      and identical(self, Period { ..old self, earlier: old @earlier + [old @offer], offer })
  }

  @check_is_open()
  check_suits(offer.stretch, terms)

  // A mark that's left from when there was a clause makes no difference, so nor does dropping it.
  on_table = Stretch { ..@offer.stretch, is_marked: @offer.stretch.is_marked and terms.has_clause }
  if offer.stretch == on_table { fail Refusal.same_offer }
  if @offers().count(it => it.by.side == offer.by.side) >= max_offers_per_side {
    fail Refusal.too_many
  }

  @earlier.push(@offer)
  @offer = offer
}

// However many offers the other side has made, this side has fifty of its own.
pub spec fn may_counter(period: Period, offer: Offer, terms: Terms) -> Bool {
  opaque

  (now, was) = (offer.stretch, period.offer.stretch)
  period.outcome is :open
    and terms.stay.from <= now.span.from
    and now.span.to <= terms.stay.to
    and (terms.has_clause or not now.is_marked)
    and (now.span != was.span
      or now.counts != was.counts
      or (terms.has_clause and now.is_marked != was.is_marked))
    and (period.earlier + [period.offer]).count(it => it.by.side == offer.by.side) < 50
}

pub fn Period.accept(edit self, by: Signature) {
  // The store's rules would hold if nothing could ever be accepted, so this says when it can.
  claim succeeds
    == (old @outcome is :open
      and by.side != old @offer.by.side
      and by.person_id != old @offer.by.person_id)
  claim if succeeds {
    identical(self, Period { ..old self, outcome: :settled(by) })
  }

  @check_is_open()
  if by.side == @offer.by.side or by.person_id == @offer.by.person_id { fail Refusal.own_offer }
  @outcome = :settled(by)
}

pub fn Period.withdraw(edit self, by: Signature) {
  @check_is_open()
  if by.side != @raised_by { fail Refusal.not_raised }
  @outcome = :withdrawn(by)
}
