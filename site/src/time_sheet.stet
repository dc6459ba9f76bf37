// The time sheet as a table, and as a file for a spreadsheet.
import csv
import fields
import extra/data_table
import ../../share/claim_file { ClaimFile }
import ../../share/laytime { Stretch }
import ../../share/port_clock { PortClock }
import ../../share/wording { duration }

// `seconds_so_far` is the time that has counted up to the end of this piece.
data Line { piece: Stretch, reason: Text, seconds_so_far: Int }

Line is fields.Fields

fn lines_of(file: ClaimFile) -> List<Line> {
  var lines = List<Line>(), seconds_so_far = 0
  for piece in file.terms().time_sheet(file.settled()) {
    seconds_so_far += piece.seconds()
    covering = file.periods.filter(
      period => period.outcome is :settled(_) and period.offer.stretch.span.contains(piece.span)
    )
    lines.push(Line {
      piece,
      reason: covering.map(period => period.title()).join(", "),
      seconds_so_far,
    })
  }

  lines
}

pub view TimeSheet(file: ClaimFile, clock: PortClock) {
  live columns = [
    data_table.column("when", "When", cell_class: "wrap", has_data: false),
    data_table.column("reason", "Settled periods", cell_class: "wrap", has_data: false),
    data_table.column("counts", "Counts", width: 90, has_data: false),
    data_table.column("counted", "Counted", width: 125, numeric: true, has_data: false),
    data_table.column("total", "Total", width: 125, numeric: true, has_data: false),
  ]
  live table =
    data_table.table(lines_of(file), line => "{line.piece.span.from}", @columns, is_paged: false)

  <data_table.Table table={@table} label="Time sheet">
    view cell(line, field) {
      match field {
        "when" => "{clock.span_text(line.piece.span)}"
        "reason" => "{line.reason}"
        "counts" => "{line.piece.counts.words}"
        "counted" => "{duration(line.piece.seconds())}"
        else => "{duration(line.seconds_so_far)}"
      }
    }
  </data_table.Table>
}

pub fn as_csv(file: ClaimFile, clock: PortClock) -> Text {
  var sheet = csv.Writer.for_people(',')
  sheet.write_row(["From", "To", "Settled periods", "Counts", "Minutes", "Minutes counted"])
  for Line { piece, reason, .. } in lines_of(file) {
    sheet.write_row([
      clock.format("%F %R", piece.span.from),
      clock.format("%F %R", piece.span.to),
      reason,
      piece.counts.words,
      "{piece.span.minutes()}",
      (F64(piece.seconds()) / 60.0).to_fixed(1),
    ])
  }

  sheet.take_text()
}
