// A table with a row for each chain and a mark in each cell, which can be downloaded.
import browser
import csv
import fields
import icons { Icon }
import page
import extra/data_table
import ../../share/pooling { PooledChain }
import ./coverage { Coverage, why_lacking }
import ./framing { Framing }
import ./quarter_words { in_full }

// `marks` has a text for each column, which is empty if there's no mark to show.
pub data ChainMarks { chain: PooledChain, marks: List<Text> }

// `rows` begins with the chosen chain's. Only a span's download has that row, and the caveats.
pub data Marks {
  title: Text,
  headings: List<Text>,
  rows: List<ChainMarks>,
  chosen_column: Int,
  caveats: List<Text>,
}

data MarksRow { id: Text, name: Text, scale: Text, marks: List<Text> }

MarksRow is fields.Fields

pub view MarksTable(
  marks: Marks,
  framing: Framing,
  pins_last: Bool = false,
  follows_chosen: Bool = false,
) {
  live columns = columns_for(marks)
  live rows = marks.rows[1..].map(row => MarksRow {
    id: row.chain.id,
    name: row.chain.name,
    scale: row.chain.totals.scale.label(),
    marks: row.marks,
  })

  live table = data_table.table(@rows, row => row.id, @columns)

  // The title changes with the chain and the span.
  task follow_chosen {
    run while follows_chosen
    restart on marks.chosen_column, marks.title

    _ = await Window.next_frame()
    bring_into_view(marks.chosen_column)
  }

  <div class="row table-title">
    <p class="muted">{marks.title}</p>
    <button
      class="end"
      on.click={Files.download(File([to_csv(marks, framing)], "{marks.title}.csv"))}
    >
      <Icon name={icons.download}/>
      "Download CSV"
    </button>
  </div>
  <data_table.Table
    table={@table}
    label={marks.title}
    id="marks-table"
    class="marks-table pin-first"
    class.pin-last={pins_last}
    cards={false}
  >
    view cell(row, field) {
      if field.to_int() is some(column) {
        text = row.marks.get(column) else return
        <span class="mark-chip" class.chosen={column == marks.chosen_column}>
          if text.is_empty() { "–" } else { {text} }
        </span>
      } else if field == "name" {
        chain = marks.rows.first_where(it => it.chain.id == row.id)?.chain else return
        <div class="chain">{chain.name}<Coverage chain={chain} framing={framing}/></div>
      } else {
        "{@table.cell_text(row, field)}"
      }
    }
  </data_table.Table>
  if @table.page_count > 1 { <data_table.Footer table={@table}/> }
}

// Scrolls a column of marks that's out of view to just beside the chains' names, which are pinned.
// `scroll_into_view` could leave it under them, and would move the page away from the picker.
fn bring_into_view(column: Int) {
  box = page.rect("#marks-table") else return
  whole = page.rect("#marks-table table") else return
  names = page.rect("#marks-table th:first-child") else return
  wanted = page.rect("#marks-table th:nth-child({column + 3})") else return
  if wanted.x >= names.x + names.width and wanted.x + wanted.width <= box.x + box.width { return }
  left = (wanted.x - whole.x - names.width).to_int() else return
  Window.scroll("marks-table", left, 0)
}

// A column of marks is named by its position.
fn columns_for(marks: Marks) -> List<data_table.Column> {
  var columns: List<data_table.Column> = [
    data_table.column("name", "Chain"), data_table.column("scale", "Scale"),
  ]
  for i, heading in marks.headings {
    columns.push(data_table.column("{i}", heading, numeric: true, has_data: false))
  }

  columns
}

fn to_csv(marks: Marks, framing: Framing) -> Text {
  var sheet = csv.Writer.for_people(',', [:words, :words])
  header = ["Chain", "Scale"] + marks.headings
  if framing.download is :marks_only {
    sheet.write_row(header)
    for row in marks.rows[1..] { sheet.write_row(cells(row)) }
  } else {
    sheet.write_row(header + ["Guests", "Quarters used", "Quarters lacking"])
    for row in marks.rows {
      guests = "{row.chain.totals.guests()}"
      sheet.write_row(cells(row) + [guests, in_full(row.chain.used), why_lacking(row.chain.gaps)])
    }

    // The empty row keeps the notes out of the table when a spreadsheet sorts it.
    for note in ["", marks.title] + marks.caveats { sheet.write_row([note]) }
  }

  "\u{feff}{sheet.take_text()}"  // Excel needs this mark to read the file as UTF-8.
}

fn cells(row: ChainMarks) -> List<Text> {
  [row.chain.name, row.chain.totals.scale.label()] + row.marks
}
