// The CSV tables that the commands print.
import csv
import time
import ./counts { Counts }
import ./inputs { SweepFile }

// Names come from other people's files, so they're marked if a spreadsheet would run them.
fn table_with(header: Str) -> csv.Writer {
  var out = csv.Writer.for_people(',', line_ending: :lf)
  out.write_row(header.split(',').map(name => Text(name)))
  out
}

pub fn class_counts(files: [SweepFile], counts: [Counts]) -> Text {
  var out = table_with("sweep,time,cells,rain,hail,clutter,dry,unseen")
  for index, file in files {
    found = counts[index]
    out.write_cell(file.file.text())
    out.write_cell("{time.Timestamp.of(file.header.time)}")
    out.write_cell("{file.header.grid.cells()}")
    for count in [found.rain, found.hail, found.clutter, found.dry, found.unseen] {
      out.write_cell("{count}")
    }

    out.end_row()
  }

  out.take_text()
}
