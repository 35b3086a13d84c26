// A table with a row for each chain and a mark in each cell, which can be downloaded.
import browser
import csv
import fields
import icons { Icon }
import extra/data_table
import ../../share/pooling { PooledChain }
import ./coverage { Coverage }

// `marks` has a text for each column, which is empty if there's no mark to show.
pub data MarksRow { id: Text, name: Text, scale: Text, marks: List<Text> }

MarksRow is fields.Fields

pub data Marks { title: Text, headings: List<Text>, rows: List<MarksRow>, chosen_column: Int }

pub view MarksTable(marks: Marks, chains: List<PooledChain>, pins_last: Bool = false) {
  live columns = columns_for(marks)
  live table = data_table.table(marks.rows, row => row.id, @columns)

  <div class="row table-title">
    <p class="muted">{marks.title}</p>
    <button class="end" on.click={Files.download(File([to_csv(marks)], "{marks.title}.csv"))}>
      <Icon name={icons.download}/>
      "Download CSV"
    </button>
  </div>
  <data_table.Table table={@table} label={marks.title} class="marks-table pin-first" class.pin-last={pins_last} cards={false}>
    view cell(row, field) {
      if field.to_int() is some(column) {
        text = row.marks.get(column) else return
        <span class="mark-chip" class.chosen={column == marks.chosen_column}>
          if text.is_empty() { "–" } else { {text} }
        </span>
      } else if field == "name" {
        chain = chains.first_where(it => it.id == row.id) else return
        <div class="chain">{chain.name}<Coverage chain={chain}/></div>
      } else {
        "{@table.cell_text(row, field)}"
      }
    }
  </data_table.Table>
  if @table.page_count > 1 { <data_table.Footer table={@table}/> }
}

// A column of marks is named by its position.
fn columns_for(marks: Marks) -> List<data_table.Column> {
  var columns: List<data_table.Column> = [
    data_table.column("name", "Chain"), data_table.column("scale", "Scale"),
  ]
  for i, heading in marks.headings {
    columns.push(data_table.column("{i}", heading, numeric: true, has_data: false))
  }

  columns
}

fn to_csv(marks: Marks) -> Text {
  var sheet = csv.Writer.for_people(',', [:words, :words])
  sheet.write_row(["Chain", "Scale"] + marks.headings)
  for row in marks.rows { sheet.write_row([row.name, row.scale] + row.marks) }
  "\u{feff}{sheet.take_text()}"  // Excel needs this mark to read the file as UTF-8.
}
