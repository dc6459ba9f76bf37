// Plays drawn negotiations on the server and on a plain model of NOTES.md. The store's rules can't
// see a fair request that's refused, or an offer that's saved with other times than were typed.
import calls { Edit, Seen }
import server/scenarios { TestClient, kill, start }
import ../../share/calendar { Weekend, date, week_time }
import ../../share/claim_file { ClaimFile }
import ../../share/laytime { Counts }
import ../../share/port_clock { wall_time }
import ../../share/sides { Side }
import ../../share/terms { Usd }
import ../customers { customer_with }
import ../documents { attach_text }
import ../main { play }
import ../periods { Proposal, accept_on, accepting_all, proposal, proposing }
import ../port_calls { Details, HolidayRow, file_of, sample_details, sample_port_call }
import ../sign_off

table Person | side: Side? {
  office     | :owner
  nils       | :customer
  stranger   | none
}

// Hours are counted from the start of the stay. The first two overlap.
table Window | first_hour: Int | from: Str  | to: Str {
  early      | 26              | "02T08:00" | "02T18:00"
  later      | 30              | "02T12:00" | "02T22:00"
  last       | 90              | "05T00:00" | "05T10:00"
}

table Contract | hours: Int | end: Str   | dollars_an_hour: Int | zone: Str {
  original     | 120        | "06T06:00" | 1_000                | "Europe/Bucharest"
  dearer       | 120        | "06T06:00" | 1_500                | "Europe/Bucharest"
  shorter      | 96         | "05T06:00" | 1_000                | "Europe/Bucharest"
  in_rome      | 120        | "06T06:00" | 1_000                | "Europe/Rome"
  days_off     | 120        | "06T06:00" | 1_000                | "Europe/Bucharest"
  with_clause  | 120        | "06T06:00" | 1_000                | "Europe/Bucharest"
}

// Two contracts have a weekend from Thursday 12:00 to Friday 02:00, which starts six hours after
// the allowed time would run out. One of them has a holiday on the Saturday too.
fn Contract.excepts(self, hour: Int) -> Bool {
  (self is :days_off | :with_clause and 78 <= hour < 92) or (self is :days_off and hour >= 114)
}

data Ask { window: Window, counts: Counts, is_marked: Bool = false }
type Answer = accept | counter(Ask) | withdraw

type Move =
  | propose(Ask)
  | answer(which: u8, Answer)
  | accept_all
  | sign
  | correct(Contract)
  | attach
  | delete
  | void

// Someone who is behind hasn't seen the last change.
data Step { by: Person, move: Move, is_behind: Bool = false }
type Steps = List<Step> where it.size <= 40

// ## The model

type Ending = open | settled | withdrawn
data Dispute { raised_by: Side, offered_by: Side, asks: List<Ask>, ending: Ending = :open }

data Model {
  contract: Contract = :original,
  disputes: List<Dispute> = [],
  signed: List<Side> = [],
  times_signed: Int = 0,
  documents: Int = 0,
  is_void: Bool = false,
}

fn Dispute.ask(self) -> Ask { @asks[@asks.size - 1] }
fn Ask.has(self, hour: Int) -> Bool { @window.first_hour <= hour < @window.first_hour + 10 }
fn Ask.fits(self, contract: Contract) -> Bool { @window.first_hour + 10 <= contract.hours }

fn Ask.is_allowed(self, contract: Contract) -> Bool {
  @fits(contract) and (contract is :with_clause or not @is_marked)
}

fn Ask.differs(self, other: Ask, contract: Contract) -> Bool {
  @window != other.window
    or @counts != other.counts
    or (contract is :with_clause and @is_marked != other.is_marked)
}

fn Model.settled(self) -> List<Ask> {
  @disputes.filter(it => it.ending is :settled).map(it => it.ask())
}

fn Model.dollars(self) -> Int {
  var half_hours = 0
  for hour in 0..@contract.hours {
    has_run_out = @contract is :with_clause and half_hours >= 72 * 2
    if @contract.excepts(hour) and not has_run_out { continue }
    rates = @settled()
      .filter(ask => ask.has(hour) and (ask.is_marked or not has_run_out))
      .map(ask => ask.counts)
    half_hours += if rates.has(:not_at_all) { 0 } else if rates.has(:by_half) { 1 } else { 2 }
  }

  max(0, half_hours - 72 * 2) * @contract.dollars_an_hour / 2
}

// The charge if these periods were settled too.
fn Model.dollars_with(self, positions: [Int]) -> Int {
  var later = copy self
  for at in positions { later.disputes[at].ending = :settled }
  later.dollars()
}

fn Model.waiting_for(self, side: Side) -> List<Int> {
  List
    .filled_by(@disputes.size, at => at)
    .filter(at => @disputes[at].ending is :open and @disputes[at].offered_by != side)
}

// Returns false if the move is refused. `shown` is the claim as the person last saw it.
fn Model.make(edit self, side: Side, move: Move, shown: Model) -> Bool {
  if @signed.size == 2 or @is_void { return false }
  match move {
    :propose(ask) => {
      if shown.contract != @contract { return false }
      if ask.counts is :in_full or not ask.is_allowed(@contract) { return false }
      @disputes.push(Dispute { raised_by: side, offered_by: side, asks: [ask] })
      @signed.clear()
    }
    :answer(which, answer) => {
      at = Int(which) % shown.disputes.size
      if shown.contract != @contract or shown.disputes[at].asks != @disputes[at].asks {
        return false
      }

      if answer is :accept and shown.dollars_with([at]) != @dollars_with([at]) { return false }
      return @disputes[at].take_answer(side, answer, shown.contract)
    }
    :accept_all => {
      listed = shown.waiting_for(side)
      if shown.contract != @contract or listed.any(at => shown.disputes[at] != @disputes[at]) {
        return false
      }

      if shown.dollars_with(listed) != @dollars_with(listed) { return false }
      for at in listed { @disputes[at].ending = :settled }
    }
    :sign => {
      if shown.contract != @contract or shown.settled() != @settled() { return false }
      if @signed.has(side) or @disputes.any(it => it.ending is :open) { return false }
      @signed.push(side)
      @times_signed += 1
    }
    :correct(contract) => {
      standing = @disputes.filter(it => it.ending is not :withdrawn)
      is_harmless = standing.all(it => it.ask().fits(contract) and contract.zone == @contract.zone)
      if side is :customer or not is_harmless { return false }
      if contract is :with_clause and @contract is not :with_clause and not standing.is_empty() {
        return false
      }

      if contract != @contract { @signed.clear() }
      @contract = contract
    }
    :attach => @documents += 1
    :void => {
      if side is :customer or shown.contract != @contract or not @settled().is_empty() {
        return false
      }

      @is_void = true
    }
    :delete => return side is :owner
      and shown.contract == @contract
      and @disputes.is_empty()
      and @times_signed == 0
      and @documents == 0
  }

  true
}

fn Dispute.take_answer(edit self, side: Side, answer: Answer, contract: Contract) -> Bool {
  if @ending is not :open { return false }
  match answer {
    :accept if side != @offered_by => @ending = :settled
    :withdraw if side == @raised_by => @ending = :withdrawn
    :counter(ask) if ask.differs(@ask(), contract) and ask.is_allowed(contract) => {
      @asks.push(ask)
      @offered_by = side
    }
    else => return false
  }

  true
}

// ## The server

fn Ask.typed(self) -> Proposal {
  Proposal { ..proposal(@window.from, @window.to, @counts), is_marked: @is_marked }
}

fn Contract.typed(self) -> Details {
  saturday = date("2027-02-06")
  weekend = Weekend { from: week_time(:thursday, 12), to: week_time(:friday, 2) }
  Details {
    ..sample_details(),
    end: wall_time("2027-02-{@end}"),
    rate: Usd.units(@dollars_an_hour * 24 * 100),
    zone: @zone,
    weekend: if self is :days_off | :with_clause { weekend } else { none },
    holidays: if self is :days_off {
      [HolidayRow { id: saturday.day_number(), date: saturday }]
    } else {
      []
    },
    has_clause: self is :with_clause,
  }
}

fn send(person: TestClient, move: Move, shown: ClaimFile, saved: Contract) {
  match move {
    :propose(ask) => person.send(proposing(shown, :rain, ask.typed()))
    :answer(which, answer) => {
      period = shown.periods[Int(which) % shown.periods.size]
      seen = Seen.of(shown.question(period))
      match answer {
        :accept => accept_on(person, shown, period)
        :counter(ask) => person.send(Server.periods.counter(seen, ask.typed()))
        :withdraw => person.send(Server.periods.withdraw(seen))
      }
    }
    :accept_all => person.send(accepting_all(shown))
    :sign => person.send(Server.sign_off.sign(Seen.of(shown.final_account())))
    :correct(contract) =>
      _ = person.send(Server.port_calls.correct(shown.id, Edit.of(saved.typed(), contract.typed())))
    :attach => attach_text(person, shown.id, "It rained.")
    :delete => person.send(Server.port_calls.delete(shown.id, Seen.of(shown.particulars())))
    :void =>
      person.send(Server.port_calls.void(shown.id, Seen.of(shown.particulars()), "A mistake"))
  }
}

fn expect_to_agree(person: TestClient, id: Str, model: Model) {
  (file, listed) = (file_of(person, id), person.send(Server.port_calls.list()))
  expect file.charge().units == model.dollars() * 100
  summary = listed.first_where(row => row.id == id) else panic("it's listed")
  expect summary.charge == file.charge() and (summary.stage is :closed) == (model.signed.size == 2)
  expect (summary.stage is :void) == model.is_void
  expect file.periods.map(it => it.version()) == model.disputes.map(it => it.asks.size)
  expect file.open_periods().size == model.disputes.count(it => it.ending is :open)
  expect file.periods.map(it => it.outcome is :settled(_))
    == model.disputes.map(it => it.ending is :settled)
  expect file.documents.size == model.documents
  expect Side.all.all(side => (file.signature_of(side) is not none) == model.signed.has(side))
  expect file.call.canceled.size == model.times_signed - model.signed.size
  if file.call.sign_off is some(signed) { expect signed.charge == file.charge() }
}

// Returns the model as the steps leave it.
fn play_on_both(steps: [Step]) -> Model {
  (office, nils, first_id) = sample_port_call()
  (stranger, atlas) = customer_with(office, "Atlas", "Amir")

  // The stranger's own settled period mustn't find its way into this claim.
  other_id = office.send(Server.port_calls.add(atlas, sample_details()))
  send(
    stranger,
    :propose(Ask { window: :early, counts: :not_at_all }),
    file_of(office, other_id),
    :original,
  )
  send(office, :answer(0, :accept), file_of(office, other_id), :original)

  people = [copy office, copy nils, stranger]
  var now = (Model {}, file_of(office, first_id))
  var earlier = copy now, void_calls = 0
  for Step { by, move, is_behind } in steps {
    (shown, offices_screen) = if is_behind { copy earlier } else { copy now }
    screen = ClaimFile { ..offices_screen, side: by.side else :customer }
    if move is :answer(_, _) and shown.disputes.is_empty() { continue }
    if move is :accept_all and shown.waiting_for(screen.side).is_empty() { continue }

    var model = copy now.0
    is_allowed = by.side is some(side) and model.make(side, move, shown)
    if not is_allowed {
      is_hidden = by is :stranger or (by is :nils and now.0.is_void)
      expect send(people[Int(by)], move, screen, now.0.contract) fails e
        and if is_hidden { e.kind is :not_found } else { e.kind is :invalid | :forbidden }
    } else if move is :delete {
      send(office, move, screen, now.0.contract)
      expect nils.send(Server.port_calls.list()).is_empty()
      id = office.send(Server.port_calls.add(screen.customer_id, sample_details()))
      now = (Model {}, file_of(office, id))
      earlier = now
    } else {
      send(people[Int(by)], move, screen, now.0.contract)
      earlier = replace(edit now, (model, file_of(office, screen.id)))
    }

    expect_to_agree(office, now.1.id, now.0)
    if not now.0.is_void {
      expect_to_agree(nils, now.1.id, now.0)
      continue
    }

    expect nils.send(Server.port_calls.list()).is_empty()
    expect nils.send(Server.port_calls.void_lines()).size == void_calls + 1

    // One more step is tried on a void port call, and the rest go on with a new one.
    if not is_allowed {
      void_calls += 1
      id = office.send(Server.port_calls.add(screen.customer_id, sample_details()))
      now = (Model {}, file_of(office, id))
      earlier = now
    }
  }

  kill()
  start([])
  expect file_of(office, now.1.id) == now.1
  now.0
}

// Drawn steps seldom close a claim, so these follow them. The first gets past a void port call.
fn closing_steps(periods: Int) -> List<Step> {
  var steps: List<Step> = [Step { by: :stranger, move: :sign }]
  for by in [Person.office, :nils] {
    for which in 0..periods { steps.push(Step { by, move: :answer(u8(which), :accept) }) }
  }

  steps + [Step { by: :nils, move: :sign }, Step { by: :office, move: :sign }]
}

test "the server agrees with a plain model, and any claim can be closed" (
  steps: Steps,
  too_late: Step,
) with scenarios {
  set_time_limit(5m)
  play(() => {
    closing = closing_steps(steps.count(step => step.move is :propose(_)))
    expect play_on_both(steps + closing + [too_late]).signed.size == 2
  })
}

// Drawn steps seldom switch the clause on in time, or settle several periods under it.
type Asks = List<Ask> where it.size <= 4

test "the server agrees with the model under the clause" (asks: Asks, steps: Steps) with scenarios {
  set_time_limit(5m)
  opening = [Step { by: :office, move: :correct(:with_clause) }]
    + asks.map(ask => Step { by: :nils, move: :propose(ask) })
  play(() => {
    closing = closing_steps(asks.size + steps.count(step => step.move is :propose(_)))
    expect play_on_both(opening + steps + closing).signed.size == 2
  })
}

// Drawn steps seldom have someone miss just the change that matters.
test "the server agrees with the model on two moves made from the same screen" with scenarios {
  set_time_limit(5m)
  moves: List<Move> = [
    :answer(0, :accept),
    :answer(0, :counter(Ask { window: :later, counts: :by_half })),
    :answer(0, :withdraw),
    :accept_all,
    :correct(:dearer),
    :sign,
    :void,
    :propose(Ask { window: :last, counts: :by_half }),
  ]
  steps = [
    Step { by: :nils, move: :propose(Ask { window: :early, counts: :not_at_all }) },
    Step { by: each(Person.office, Person.nils), move: moves[each(0..8)] },
    Step { by: each(Person.office, Person.nils), move: moves[each(0..8)], is_behind: true },
  ]

  play(() => { _ = play_on_both(steps) })
}

test "the server agrees with the model on an answer that missed another period's settling"
    with scenarios {
  set_time_limit(5m)
  other = Ask { window: each(Window.early, Window.last), counts: :by_half }
  answer = each(Answer.accept, Answer.withdraw, Answer.counter(other))
  steps = [
    Step { by: :nils, move: :propose(Ask { window: :early, counts: :not_at_all }) },
    Step { by: :nils, move: :propose(other) },
    Step { by: :office, move: :answer(1, :accept) },
    Step {
      by: if answer is :withdraw { :nils } else { :office },
      move: :answer(0, answer),
      is_behind: true,
    },
  ]

  play(() => { _ = play_on_both(steps) })
}

// Drawn steps seldom leave several offers waiting.
test "the server agrees with the model on accepting all from a screen that missed a step" (
  asks: Asks,
  has_clause: Bool,
  missed: Step,
) with scenarios {
  set_time_limit(5m)
  steps = [Step { by: :office, move: :correct(if has_clause { :with_clause } else { :days_off }) }]
    + asks.map(ask => Step { by: :nils, move: :propose(ask) })
    + [missed, Step { by: :office, move: :accept_all, is_behind: true }]
  play(() => { _ = play_on_both(steps) })
}
