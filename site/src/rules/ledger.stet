// The day's blocks as rows, for a table or a spreadsheet.
import csv
import fields
import ./day { Day, Entry }
import ./inches
import ./wording

pub data Line { number: Int, maker: Text, measured: Text, points: Text, pile: Text, advice: Text }
pub Line is fields.Fields

pub fn line(day: Day, entry: Entry) -> Line {
  Line {
    number: entry.number,
    maker: entry.block.maker,
    measured: wording.dimensions(entry.block.size),
    points: if entry.block.has_points { "Yes" } else { "No" },
    pile: wording.destination(day, entry),
    advice: wording.advice(day, entry),
  }
}

pub fn lines(day: Day) -> List<Line> { day.entries.map(entry => line(day, entry)) }

pub fn to_csv(day: Day) -> Text {
  var out = csv.Writer.for_people(',')
  out.write_row(["No.", "Maker", "Width", "Height", "Points", "Pile", "Trim or reason"])
  for entry in day.entries {
    (row, size) = (line(day, entry), entry.block.size)
    (width, height) = (inches.show_decimal(size.width), inches.show_decimal(size.height))
    out.write_row(["{row.number}", row.maker, width, height, row.points, row.pile, row.advice])
  }

  // Without the byte-order mark, Excel garbles the fractions.
  "\u{feff}{out.take_text()}"
}
