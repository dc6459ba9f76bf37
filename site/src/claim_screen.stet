// One port call, which both sides see alike.
import avatar { Avatar }
import calls
import icons { Icon }
import router
import widgets/dialog
import widgets/menus
import widgets/tabs
import ../../share/claim_file { ClaimFile }
import ../../share/direction { isolated }
import ../../share/laytime { Span }
import ../../share/period { Outcome }
import ../../share/port_clock { PortClock }
import ../../share/stakes { Stakes }
import ../../share/wording { dollars, duration }
import ../../src/port_calls
import ./accept_all { AcceptAll }
import ./account_badge { AccountBadge }
import ./calculation { Calculation }
import ./contract_card { ContractCard }
import ./document_list { DocumentList }
import ./history { CorrectionNotice, HistoryList }
import ./layout { Shell }
import ./offer_dialogs { ProposeDialog }
import ./period_card { PeriodCard }
import ./sign_off_card { SignOffCard }
import ./stage_badge { StageBadge }
import ./timeline { Timeline }
import ./voiding { VoidDialog, VoidNotice }

table Section | title: Str {
  periods     | "Periods"
  documents   | "Documents"
  history     | "History"
}

view ClaimScreen(id: Text) at "/port-calls/{id}" in Shell {
  live file = await Server.port_calls.get(id)
  live particulars = @file.particulars()
  live clock = PortClock(@particulars.terms.zone)
  live prices = Stakes(@file)
  var proposing: Span? = none
  var section = Section.periods

  <title>"{isolated(@particulars.vessel)} at {isolated(@particulars.port_name)}"</title>
  <main class="flow">
    <header>
      <hgroup>
        <h1>"{isolated(@particulars.vessel)} at {isolated(@particulars.port_name)}"</h1>
        <p>
          "{isolated(@particulars.cargo)} for {isolated(@file.customer)} "
          <StageBadge stage={@file.stage()}/>
        </p>
      </hgroup>
      <div class="row">
        <a class="button ghost" href="/port-calls/{id}/statement">
          <Icon name={icons.file_text}/>"Statement"
        </a>
        if @file.can_change() {
          if @file.side is :owner { <OfficeMenu file={@file}/> }
          <button class="primary" on.click={@proposing = first_hour(@file.terms().stay)}>
            <Icon name={icons.plus}/>"Propose a period"
          </button>
        }
      </div>
    </header>
    <VoidNotice call={@file.call}/>
    <CorrectionNotice call={@file.call}/>
    <Figures file={@file} clock={@clock}/>
    <Timeline
      file={@file}
      prices={@prices}
      clock={@clock}
      on.select={@proposing = value}
      on.open={@section = :periods}
    />
    <div class="workspace">
      <div>
        <tabs.Tabs
          id="sections"
          aria-label="Sections"
          items={Section.all}
          selected={@section}
          on.select={@section = value}
        >
          view label(shown) { {shown.title} }
        </tabs.Tabs>
        <tabs.Panel id="sections">
          match @section {
            :periods => <Periods file={@file} prices={@prices} clock={@clock}/>
            :documents => <DocumentList file={@file}/>
            :history => <HistoryList file={@file}/>
          }
        </tabs.Panel>
      </div>
      <aside class="stack">
        <ContractCard contract={@particulars.terms}/>
        <Calculation file={@file} clock={@clock}/>
        <SignOffCard file={@file}/>
        <Representatives file={@file}/>
      </aside>
    </div>
    if @proposing is some(span) {
      <ProposeDialog
        file={@file}
        prices={@prices}
        clock={@clock}
        span={span}
        on.close={@proposing = none}
      />
    }
  </main>
}

fn first_hour(stay: Span) -> Span { Span { from: stay.from, to: min(stay.from + 60, stay.to) } }

view OfficeMenu(file: ClaimFile) {
  live decision = calls.deciding_on(file.particulars())
  var is_voiding = false

  fn delete() {
    if await dialog.confirm("Delete this port call?", accept: "Delete", is_destructive: true) {
      await Server.port_calls.delete(file.id, @decision.seen)
      router.push("/")
    }
  }

  <menus.Menu class="ghost">
    view label() { <Icon name={icons.pencil}/> "Change" }
    <menus.MenuLink href="/port-calls/{file.id}/correct">"Correct the port call"</menus.MenuLink>
    if not file.has_settled_period() {
      <menus.MenuItem on.click={@is_voiding = true}>"Void the port call"</menus.MenuItem>
    }
    if file.is_untouched() {
      <menus.MenuItem on.click={await delete()}>"Delete the port call"</menus.MenuItem>
    }
  </menus.Menu>
  if @is_voiding {
    <VoidDialog file={file} seen={@decision.seen} on.close={@is_voiding = false}/>
  }
}

view Figures(file: ClaimFile, clock: PortClock) {
  live at_stake = stakes.total(file)

  <dl class="stats">
    <div>
      <dt>"Charge"</dt>
      <dd>{dollars(file.charge())}</dd>
      <dd>"after {file.settled().size.with_noun("settled period", "settled periods")}"</dd>
    </div>
    <div>
      <dt>"On demurrage"</dt>
      <dd>{duration(file.terms().seconds_over(file.settled()))}</dd>
      <dd>
        if file.terms().demurrage_starts(file.settled()) is some(minute) {
          "from {clock.text(minute)}"
        } else {
          "within the allowed hours"
        }
      </dd>
    </div>
    <div>
      <dt>"At stake"</dt>
      <dd>{dollars(@at_stake)}</dd>
      <dd>"in {file.open_periods().size.with_noun("open period", "open periods")}"</dd>
    </div>
    if @at_stake > 0 {
      <div>
        <dt>"Could fall to"</dt>
        <dd>{dollars(file.charge() - @at_stake)}</dd>
        <dd>"with overlaps taken off only once"</dd>
      </div>
    }
  </dl>
}

view Periods(file: ClaimFile, prices: Stakes, clock: PortClock) {
  live in_order = file.periods.sorted_by(period => (rank(period.outcome), period.number))

  <div class="stack">
    if file.periods.is_empty() {
      <div class="empty">
        <Icon name={icons.cloud_rain}/>
        if file.terms().excepted.is_empty() {
          <h3>"Every minute counts in full so far"</h3>
        } else {
          <h3>"No periods so far"</h3>
        }
        <p>
          "If rain or a breakdown stopped the loading, propose that it count by half or not at all."
        </p>
      </div>
    }
    <AcceptAll prices={prices}/>
    for period in @in_order {
      // Loading a zone for each of 200 periods is slow.
      zone = file.zone_of(period)
      <PeriodCard
        file={file}
        prices={prices}
        clock={if zone == file.terms().zone { clock } else { PortClock(zone) }}
        period={period}
      />
    }
  </div>
}

table rank(outcome: Outcome) -> Int {
  :open         => 0
  :settled(_)   => 1
  :withdrawn(_) => 2
}

view Representatives(file: ClaimFile) {
  live people = Server.port_calls.representatives(file.id)

  <div class="card stack representatives">
    <h2>"Acting for {isolated(file.customer)}"</h2>
    if @people is some([]) {
      <p class="muted">
        "Nobody yet. " <a href="/customers">"Invite someone"</a> " to answer for them."
      </p>
    }
    <ul class="list">
      for person in @people else [] {
        <li>
          <Avatar name={person.name}/>
          <div class="who">{isolated(person.name)} <small>{person.email}</small></div>
          <AccountBadge is_invited={person.is_invited} is_disabled={person.is_disabled}/>
        </li>
      }
    </ul>
  </div>
}
