// The time sheet as a table, and as a file for a spreadsheet.
import csv
import fields
import extra/data_table
import ../../share/claim_file { ClaimFile }
import ../../share/laytime { Stretch }
import ../../share/period { Period }
import ../../share/port_clock { PortClock }
import ../../share/wording { duration }
import ./timeline_scale { Band, bands }

// `days_off` and `periods` name all that covers the piece, whether or not it took anything off.
// `seconds_so_far` is the time that has counted up to the end of this piece.
data Line { piece: Stretch, days_off: Text, periods: Text, is_over: Bool, seconds_so_far: Int }

Line is fields.Fields

fn lines_of(file: ClaimFile) -> List<Line> {
  var lines = List<Line>(), seconds_so_far = 0
  for Band { span, counts, is_over } in bands(file.terms(), file.settled()) {
    piece = Stretch { span, counts }
    seconds_so_far += piece.seconds()
    days_off = file.terms().days_off_over(span).map(day => day.title).join(", ")
    covering = file.periods.filter(
      period => period.outcome is :settled(_) and period.offer.stretch.span.contains(span)
    )

    var line = Line {
      piece,
      days_off,
      periods: covering.map(name_of).join(", "),
      is_over,
      seconds_so_far,
    }

    // The allowed time can run out a minute after the charge starts, with nothing to show for it.
    if lines.last() is some(last) and last.reads_like(line) {
      line.piece.span.from = last.piece.span.from
      _ = lines.pop()
    }

    lines.push(line)
  }

  lines
}

fn name_of(period: Period) -> Text {
  if period.offer.stretch.is_marked {
    "{period.title()} (also on demurrage)"
  } else {
    period.title()
  }
}

fn Line.reads_like(self, other: Line) -> Bool {
  @piece.counts == other.piece.counts
    and @days_off == other.days_off
    and @periods == other.periods
    and @is_over == other.is_over
}

fn Line.reason(self) -> Text {
  [@days_off[..], @periods[..]].filter(it => not it.is_empty()).join(", ")
}

pub view TimeSheet(file: ClaimFile, clock: PortClock) {
  live columns = [
    data_table.column("when", "When", cell_class: "wrap", has_data: false),
    data_table.column("reason", "Covered by", cell_class: "wrap", has_data: false),
    data_table.column("counts", "Counts", width: 90, has_data: false),
    data_table.column("counted", "Counted", width: 125, numeric: true, has_data: false),
    data_table.column("total", "Total", width: 125, numeric: true, has_data: false),
  ]
  live table =
    data_table.table(lines_of(file), line => "{line.piece.span.from}", @columns, is_paged: false)

  <data_table.Table table={@table} label="Time sheet">
    view cell(line, field) {
      match field {
        "when" => {
          "{clock.span_text(line.piece.span)}"
          if line.is_over { " " <small class="over">"On demurrage"</small> }
        }
        "reason" => "{line.reason()}"
        "counts" => "{line.piece.counts.words}"
        "counted" => "{duration(line.piece.seconds())}"
        else => "{duration(line.seconds_so_far)}"
      }
    }
  </data_table.Table>
}

pub fn as_csv(file: ClaimFile, clock: PortClock) -> Text {
  var sheet = csv.Writer.for_people(',')
  sheet.write_row([
    "From", "To", "Settled periods", "Counts", "Minutes", "Minutes counted", "Weekend or holiday",
    "Demurrage",
  ])
  for Line { piece, days_off, periods, is_over, .. } in lines_of(file) {
    sheet.write_row([
      clock.format("%F %R", piece.span.from),
      clock.format("%F %R", piece.span.to),
      periods,
      piece.counts.words,
      "{piece.span.minutes()}",
      (F64(piece.seconds()) / 60.0).to_fixed(1),
      days_off,
      if is_over { "On demurrage" } else { "" },
    ])
  }

  sheet.take_text()
}
