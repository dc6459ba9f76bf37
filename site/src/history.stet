// Everything that either side has done on a port call, newest first. It's worked out from the file
// itself, so there's no separate log that could disagree with it.
import ../../share/claim_file { ClaimFile }
import ../../share/direction { isolated }
import ../../share/period { Offer, Period }
import ../../share/port_call { Entry, Particulars, PortCall }
import ../../share/port_clock { PortClock }
import ../../share/sides { Signature }
import ../../share/terms { clause_title }
import ../../share/wording { dollars, duration, holidays_text, timestamp, weekend_text }
import ./signer { Signer }

data Happening { by: Signature, what: Text, note: Text = "" }

pub view HistoryList(file: ClaimFile) {
  <ol class="history">
    for i, happening in happenings(file) key i {
      <li class="by-{happening.by.side.name}">
        <p class="what"><strong><Signer by={happening.by}/></strong> " {happening.what}."</p>
        if not happening.note.is_blank() { <p class="note">{happening.note}</p> }
        <small class="muted">"{happening.by.side.title} · {timestamp(happening.by.at)}"</small>
      </li>
    }
  </ol>
}

// This tells of every correction, so that a later one can't hide an earlier one.
pub view CorrectionNotice(call: PortCall) {
  if not call.earlier.is_empty() {
    <p class="alert warning corrected">"The owner has corrected {changes(call.entries())}."</p>
  }
}

fn happenings(file: ClaimFile) -> List<Happening> {
  all = entries(file.call)
    + file.periods.flat_map(period => moves(period, PortClock(file.zone_of(period))))
    + file.documents.map(paper => Happening {
      by: paper.by,
      what: "attached {isolated(paper.name)}",
    })
    + signatures(file.call)
    + voiding(file.call)
  all.sorted_by(happening => happening.by.at).reversed()
}

fn entries(call: PortCall) -> List<Happening> {
  all = call.entries()
  var found: List<Happening> = [Happening { by: all[0].by, what: "entered the port call" }]
  for i in 1..all.size {
    what: Text = "corrected {changes(all[i - 1..i + 1])}"
    found.push(Happening { by: all[i].by, what })
  }

  found
}

fn moves(period: Period, clock: PortClock) -> List<Happening> {
  var found = List<Happening>()
  for i, Offer { stretch, note, by } in period.offers() {
    verb = if i == 0 { "proposed" } else { "made a new offer on" }
    what: Text =
      "{verb} {period.title()}: {clock.span_text(stretch.span)}, counting {stretch.words()}"
    found.push(Happening { by, what, note })
  }

  match period.outcome {
    :open => {}
    :settled(by) =>
      found.push(Happening { by, what: "accepted {period.title()}, which settled it" })
    :withdrawn(by) => found.push(Happening { by, what: "withdrew {period.title()}" })
  }

  found
}

fn signatures(call: PortCall) -> List<Happening> {
  var found = call.canceled.map(signed => Happening {
    by: signed.first,
    what: "signed off {dollars(signed.charge)}",
    note: "A new period or a correction has since canceled this signature.",
  })

  signed = call.sign_off else return found
  what: Text = "signed off {dollars(signed.charge)}"
  found.push(Happening { by: signed.first, what })
  if signed.second is some(by) {
    found.push(Happening { by, what: "{what}, which closed the claim" })
  }

  found
}

fn voiding(call: PortCall) -> List<Happening> {
  voided = call.voided else return []
  [Happening { by: voided.by, what: "voided the port call", note: voided.reason }]
}

// Each fact that changed in a run of entries, with the values that it has had.
fn changes(run: [Entry]) -> Text {
  versions = run.map(entry => facts(entry.particulars))
  var found = List<Text>()
  for i, (label, first) in versions[0] {
    var later = List<Text>()
    for version in versions {
      value = version[i].1
      if value != (later.last() else first) { later.push(value) }
    }

    if not later.is_empty() {
      found.push(
        "the {label} from {isolated(first)} to {later.map(value => isolated(value)).join(", then to ")}"
      )
    }
  }

  found.join("; ")
}

fn facts(particulars: Particulars) -> List<(Text, Text)> {
  Particulars { vessel, port_name, cargo, terms } = particulars
  clock = PortClock(terms.zone)
  [
    ("vessel", vessel),
    ("port", port_name),
    ("cargo", cargo),
    ("time zone", terms.zone),
    ("start", clock.full_text(terms.stay.from)),
    ("end", clock.full_text(terms.stay.to)),
    ("allowed time", duration(terms.allowed_seconds())),
    ("daily rate", dollars(terms.rate)),
    ("weekend", weekend_text(terms.weekend)),
    ("holidays", holidays_text(terms.holidays)),
    ("clause \"{clause_title}\"", if terms.has_clause { "on" } else { "off" }),
  ]
}
