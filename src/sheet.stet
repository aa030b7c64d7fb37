// A splice table as a sheet to print at a station.
import csv
import ./lookup { Table }
import ./splice_table { Row }

const headings: List<Text> = [
  "Splice", "X (mm)", "Y (mm)", "Wire", "Colour", "Gauge (mm²)", "Length (mm)", "From", "To",
]

// A name such as 007 or 3-4 is marked, so that a spreadsheet doesn't make a number or a date of it.
const formats: List<csv.ColumnFormat> = [
  :words,
  :general,
  :general,
  :words,
  :words,
  :general,
  :general,
  :words,
  :words,
]

// `rows` are those of `table` that passed `filter`. The top of the sheet says what it's for and how
// much it leaves out, since paper can't be asked later.
pub fn write(table: Table, filter: Str, rows: [Row]) -> csv.Writer {
  options = table.variant.options
  var sheet = csv.Writer.for_people(',', formats)
  sheet.write_row(["Variant: {table.variant.name}"])
  sheet.write_row(["Options: {if options.is_empty() { "none" } else { options.join(" ") }}"])
  sheet.write_row(["Line: {table.line.name}"])
  sheet.write_row(["Master list revision: {table.revision.number}"])
  sheet.write_row(["Filter: {if filter.is_blank() { "none" } else { filter }}"])
  sheet.write_row(["Rows: {rows.size} of {table.rows.size}"])
  sheet.write_row(headings)

  for row in rows {
    sheet.write_row([
      row.splice else "(no splice)",
      "{row.x_mm}",
      "{row.y_mm}",
      row.wire,
      row.colour,
      "{row.gauge}",
      "{row.length_mm}",
      row.from,
      row.to,
    ])
  }

  sheet
}
