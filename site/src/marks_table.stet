// A table with a row for each chain and a mark in each cell.
import fields
import icons { Icon }
import extra/data_table
import ../../share/pooling { PooledChain }
import ./coverage { Coverage }
import ./framing { Framing }

// `marks` has a text for each column, which is empty if there's no mark to show.
pub data ChainMarks { chain: PooledChain, marks: List<Text> }

// `chosen_column` is a position in `headings`.
pub data Marks { title: Text, headings: List<Text>, rows: List<ChainMarks>, chosen_column: Int }

data MarksRow { id: Text, name: Text, scale: Text, marks: List<Text> }

MarksRow is fields.Fields

pub const table_id = "marks-table"

// The columns that come before the marks.
fn chain_columns() -> List<data_table.Column> {
  [data_table.column("name", "Chain"), data_table.column("scale", "Scale")]
}

// Where the chosen column is among all of the table's.
pub fn Marks.chosen_position(self) -> Int { chain_columns().size + @chosen_column }

// A column of marks is named by its position.
fn columns_for(marks: Marks) -> List<data_table.Column> {
  var columns = chain_columns()
  for i, heading in marks.headings {
    columns.push(data_table.column("{i}", heading, numeric: true, has_data: false))
  }

  columns
}

pub view MarksTable(marks: Marks, framing: Framing, pins_last: Bool = false, on.download) {
  live columns = columns_for(marks)
  live rows = marks.rows.map(row => MarksRow {
    id: row.chain.id,
    name: row.chain.name,
    scale: row.chain.totals.scale.label(),
    marks: row.marks,
  })

  live table = data_table.table(@rows, row => row.id, @columns)

  <div class="row table-title">
    <p class="muted">{marks.title}</p>
    <button class="end" on.click={on.download()}>
      <Icon name={icons.download}/>
      "Download CSV"
    </button>
  </div>
  <data_table.Table
    table={@table}
    label={marks.title}
    id={table_id}
    class="marks-table pin-first"
    class.pin-last={pins_last}
    cards={false}
  >
    view cell(row, field) {
      if field.to_int() is some(column) {
        text = row.marks.get(column) else return
        <span class="mark-chip" class.chosen={column == marks.chosen_column}>
          if text.is_empty() { "–" } else { {text} }
        </span>
      } else if field == "name" {
        chain = marks.rows.first_where(it => it.chain.id == row.id)?.chain else return
        <div class="chain">{chain.name}<Coverage chain={chain} framing={framing}/></div>
      } else {
        "{@table.cell_text(row, field)}"
      }
    }
  </data_table.Table>
  if @table.page_count > 1 { <data_table.Footer table={@table}/> }
}
