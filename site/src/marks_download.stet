// A table of marks, as a CSV file.
import browser
import csv
import ../../share/pooling { PooledChain }
import ../../src/comparison { Comparison }
import ./choice { Choice }
import ./coverage { why_lacking }
import ./framing { Framing }
import ./marks_table { ChainMarks, Marks }
import ./quarter_words { in_full }
import ./span_notices

// `marks_for` makes the table, with a row for each chain that it's given.
pub fn download(compared: Comparison, choice: Choice, marks_for: fn([PooledChain]) -> Marks) {
  others = choice.others_among(compared.chains)
  Files.download(match Framing.of(compared).download {
    :marks_only => marks_only(marks_for(others))
    :with_basis => with_basis(marks_for([choice.chain] + others), span_notices.caveats(compared))
  })
}

fn marks_only(marks: Marks) -> File {
  csv_file(marks.title, [header(marks)] + marks.rows.map(cells))
}

// Adds what each chain's marks rest on, and then some notes.
fn with_basis(marks: Marks, caveats: [Text]) -> File {
  var rows: List<List<Text>> = [header(marks) + ["Guests", "Quarters used", "Quarters lacking"]]
  for row in marks.rows {
    guests = "{row.chain.totals.guests()}"
    rows.push(cells(row) + [guests, in_full(row.chain.used), why_lacking(row.chain.gaps)])
  }

  // The empty row keeps the notes out of the table when a spreadsheet sorts it.
  for note in ["", marks.title] + caveats { rows.push([note]) }
  csv_file(marks.title, rows)
}

fn header(marks: Marks) -> List<Text> { ["Chain", "Scale"] + marks.headings }

fn cells(row: ChainMarks) -> List<Text> {
  [row.chain.name, row.chain.totals.scale.label()] + row.marks
}

fn csv_file(title: Str, rows: [List<Text>]) -> File {
  var sheet = csv.Writer.for_people(',', [:words, :words])
  for row in rows { sheet.write_row(row) }
  text = "\u{feff}{sheet.take_text()}"  // Excel needs this mark to read the file as UTF-8.
  File([text], "{title}.csv")
}
