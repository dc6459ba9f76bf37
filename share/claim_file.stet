// All that one person may see of a port call, and the figures that follow from it. The server and
// the page both get their figures here, so they can't disagree.
import ./laytime { Stretch }
import ./period { Period }
import ./port_call { Particulars, PortCall, SignOff }
import ./sides { Side, Signature }
import ./terms { Terms, Usd, cents_owed, counted_before }

// A document, without its contents.
pub data Attachment { key number: Int, name: Text, by: Signature }

// `side` is the side of the person who asked for it.
pub data ClaimFile {
  id: Text,
  customer_id: Text,
  customer: Text,
  side: Side,
  call: PortCall,
  periods: List<Period>,
  documents: List<Attachment> = [],
}

pub fn ClaimFile.particulars(self) -> read Particulars { @call.entry.particulars }
pub fn ClaimFile.terms(self) -> read Terms { @call.entry.particulars.terms }

// What both sides have accepted, for claims to use in place of the code below.
pub spec fn settled_in(periods: [Period]) -> [Stretch] {
  periods.filter(p => p.outcome is :settled(_)).map(p => p.offer.stretch)
}

// The periods that both sides have accepted, which are the only ones that change the charge.
pub fn ClaimFile.settled(self) -> List<Stretch> {
  claim result == settled_in(@periods)

  claim every stretch in result {
    any p in @periods { p.outcome is :settled(_) and p.offer.stretch == stretch }
  }

  claim every p in @periods {
    if p.outcome is :settled(_) { result.has(p.offer.stretch) }
  }

  @periods.filter(period => period.outcome is :settled(_)).map(period => period.offer.stretch)
}

// The time zone that a period's offers were typed in. It may have been corrected since, but only
// once the period was withdrawn.
pub fn ClaimFile.zone_of(self, period: Period) -> Text {
  if period.outcome is not :withdrawn(_) { return @terms().zone }
  entries = @call.entries()

  // The first entry applies even if the server's clock was set back after it.
  entry = entries.last_where(it => it.by.at <= period.offer.by.at) else entries[0]
  entry.particulars.terms.zone
}

pub fn ClaimFile.open_periods(self) -> List<Period> {
  @periods.filter(period => period.outcome is :open)
}

// The periods that this person's side can answer now, in order of number.
pub fn ClaimFile.waiting_periods(self) -> List<Period> {
  if @is_void() { return [] }
  @periods.filter(period => period.waits_for(@side))
}

// What's owed under the latest terms, for the settled periods and no others.
pub fn ClaimFile.charge(self) -> Usd {
  claim result.units == cents_owed(@call.entry.particulars.terms, settled_in(@periods))

  @terms().charge(@settled())
}

// While the terms and the settled periods stand, nothing that either side does raises the charge.
// So two files with the same settled periods have the same charge, whatever else is in them.
pub proof fn charge_never_rises(earlier: ClaimFile, later: ClaimFile) {
  require later.terms() == earlier.terms()
  require every p in earlier.periods {
    if p.outcome is :settled(_) { later.periods.has(p) }
  }

  claim later.charge() <= earlier.charge()

  terms.more_periods_cost_no_more(earlier.terms(), earlier.settled(), later.settled())
}

// Settling one period leaves the charge that was worked out with its offer added.
pub proof fn settling_adds_its_offer(
  contract: Terms,
  earlier: [Period],
  later: [Period],
  was: Period,
  now: Period,
) {
  require later.has(now) and now.outcome is :settled(_) and now.offer == was.offer
  require every p in later { p == now or earlier.has(p) }
  require every p in earlier { p == was or later.has(p) }
  claim cents_owed(contract, settled_in(later))
    == cents_owed(contract, settled_in(earlier) + [was.offer.stretch])

  expected = settled_in(earlier) + [was.offer.stretch]
  prove every p in later {
    if p.outcome is :settled(_) { expected.has(p.offer.stretch) }
  }

  prove every p in earlier {
    if p.outcome is :settled(_) { settled_in(later).has(p.offer.stretch) }
  }

  terms.more_periods_owe_no_more(contract, expected, settled_in(later))
  terms.more_periods_owe_no_more(contract, settled_in(later), expected)
}

// Under the clause, once the allowed time has run out, every later minute counts in full, unless
// both sides have settled a marked period over it.
pub proof fn always_on_demurrage(file: ClaimFile, ran_out: Int, later: Int) {
  spec contract = file.call.entry.particulars.terms
  spec settled = settled_in(file.periods)

  require contract.has_clause and contract.stay.from <= ran_out <= later
  require counted_before(contract, ran_out, settled) >= contract.allowed.units * 36
  require every p in file.periods {
    not (p.outcome is :settled(_) and p.offer.stretch.is_marked and p.offer.stretch.span.has(later))
  }

  claim counted_before(contract, later + 1, settled)
    == counted_before(contract, later, settled) + 60

  terms.count_never_falls(contract, ran_out, later, settled)
}

// Whether it can be deleted without losing anything that either side has put on the record.
pub fn ClaimFile.is_untouched(self) -> Bool {
  was_never_signed = @call.sign_off is none and @call.canceled.is_empty()
  @periods.is_empty() and @documents.is_empty() and was_never_signed and not @is_void()
}

pub fn ClaimFile.is_closed(self) -> Bool { @call.sign_off?.second is not none }
pub fn ClaimFile.is_void(self) -> Bool { @call.voided is not none }
pub fn ClaimFile.can_change(self) -> Bool { not @is_closed() and not @is_void() }

pub fn ClaimFile.has_settled_period(self) -> Bool {
  @periods.any(period => period.outcome is :settled(_))
}

pub fn ClaimFile.signature_of(self, side: Side) -> Signature? {
  SignOff { first, second, .. } = try @call.sign_off
  if first.side == side { first } else { second }
}

// Where a claim stands, for the person who is looking at it.
pub table Stage | title: Str {
  your_turn     | "Your turn"
  waiting       | "Waiting"
  nothing_open  | "Nothing open"
  closed        | "Closed"
  void          | "Void"
}

pub fn ClaimFile.stage(self) -> Stage {
  if @is_void() { return :void }
  if @is_closed() { return :closed }
  has_other_signed = @signature_of(@side.other()) is not none
  if has_other_signed or @periods.any(period => period.waits_for(@side)) { return :your_turn }
  if @call.sign_off is none and @open_periods().is_empty() { :nothing_open } else { :waiting }
}

// What someone is answering: one version of one period, under these terms.
pub data Question { call_id: Text, number: Int, version: Int, terms: Terms }

pub fn ClaimFile.question(self, period: Period) -> Question {
  Question { call_id: @id, number: period.number, version: period.version(), terms: @terms() }
}

// Several questions about one port call, with the terms only once, since they can be long.
pub data Questions { call_id: Text, offers: List<OfferId>, terms: Terms }
pub data OfferId { number: Int, version: Int }

pub fn ClaimFile.questions(self, periods: [Period]) -> Questions {
  claim result.offers.size == periods.size
  claim every i, period in periods { result.about(result.offers[i]) == @question(period) }

  offers = periods.map(period => OfferId { number: period.number, version: period.version() })
  Questions { call_id: @id, offers, terms: @terms() }
}

pub fn Questions.about(self, offer: OfferId) -> Question {
  Question { call_id: @call_id, number: offer.number, version: offer.version, terms: @terms }
}

// What someone is signing off.
pub data FinalAccount { call_id: Text, particulars: Particulars, settled: List<Stretch> }

pub fn ClaimFile.final_account(self) -> FinalAccount {
  FinalAccount { call_id: @id, particulars: @particulars(), settled: @settled() }
}
