// The share of guests below, at and above every mark.
import fields
import extra/data_table
import ../../share/scale { Scale }
import ../../share/tally { percent, Tally }

data ShareRow { mark: Int, below: Text = "–", at: Text = "–", above: Text = "–" }

ShareRow is fields.Fields

fn share_rows(scale: Scale, tally: Tally?) -> List<ShareRow> {
  counted = tally else return scale.marks().map(mark => ShareRow { mark })
  counted.scale.marks().map(mark => {
    (split, guests) = (counted.split(mark), counted.guests())
    ShareRow {
      mark,
      below: percent(split.below, guests),
      at: percent(split.at, guests),
      above: percent(split.above, guests),
    }
  })
}

// `guests` draws a mark's count, which may be a field.
pub view SharesTable(scale: Scale, tally: Tally?, guests: view(Int)) {
  live rows = share_rows(scale, tally)
  live columns = [
    data_table.column("mark", "Mark", sortable: false),
    data_table.column("guests", "Guests", numeric: true, has_data: false),
    data_table.column("below", "Below", sortable: false, numeric: true),
    data_table.column("at", "At", sortable: false, numeric: true),
    data_table.column("above", "Above", sortable: false, numeric: true),
  ]
  live table = data_table.table(@rows, row => "{row.mark}", @columns)

  <data_table.Table table={@table} label="Guests by mark" class="shares" cards={false}>
    view cell(row, field) {
      match field {
        "mark" => <span class="mark-chip">"{row.mark}"</span>
        "guests" => guests(row.mark)
        else => "{@table.cell_text(row, field)}"
      }
    }
  </data_table.Table>
}
