// The share of guests below, at and above every mark.
import editing { Draft }
import fields
import extra/data_table
import widgets/toasts
import ../../share/scale { Scale }
import ../../share/tally { Tally }
import ../../share/totals { percent }
import ../../share/typed_counts { MarkCount }
import ./pasted_counts

data ShareRow { mark: Int, guests: Text = "", below: Text = "–", at: Text = "–", above: Text = "–" }

ShareRow is fields.Fields

fn share_rows(tally: Tally) -> List<ShareRow> {
  tally.scale.marks().map(mark => {
    (split, guests) = (tally.totals().split(mark), tally.guests())
    ShareRow {
      mark,
      guests: split.at.with_commas(),
      below: percent(split.below, guests),
      at: percent(split.at, guests),
      above: percent(split.above, guests),
    }
  })
}

fn columns() -> List<data_table.Column> {
  [
    data_table.column("mark", "Mark", sortable: false),
    data_table.column("guests", "Guests", sortable: false, numeric: true),
    data_table.column("below", "Below", sortable: false, numeric: true),
    data_table.column("at", "At", sortable: false, numeric: true),
    data_table.column("above", "Above", sortable: false, numeric: true),
  ]
}

pub view SharesTable(tally: Tally) {
  live rows = share_rows(tally)
  live table = data_table.table(@rows, row => "{row.mark}", columns())

  <data_table.Table table={@table} label="Guests by mark" class="shares" cards={false}>
    view cell(row, field) {
      <Cell field={field} text={@table.cell_text(row, field)}/>
    }
  </data_table.Table>
}

// The same table, with a field for each count. `typed` is what the fields add up to, if anything.
pub view EditableSharesTable(edit draft: Draft<List<MarkCount>>, scale: Scale, typed: Tally?) {
  live rows = typed.map(share_rows) else scale.marks().map(mark => ShareRow { mark })
  live table = data_table.table(@rows, row => "{row.mark}", columns())

  // Fills the fields from `first` on. A paste that doesn't fit changes nothing.
  fn paste(first: Int, event: TextEvent) {
    event.prevent_default()
    if pasted_counts.read(event.text) is some(guests) and guests.size <= @draft.size - first {
      for i, count in guests { @draft[first + i].guests.set(count) }
    } else {
      toasts.show(
        "Paste one row or column of whole numbers, with no more than there are marks from here on.",
        kind: :error,
      )
    }
  }

  <data_table.Table table={@table} label="Guests by mark" class="shares" cards={false}>
    view cell(row, field) {
      if field == "guests" {
        i = @draft.find_where(it => it.mark.value() == row.mark) else return
        <input
          aria-label="Guests who gave {row.mark}"
          inputmode="numeric"
          placeholder="0"
          autocomplete="off"
          value={edit @draft[i].guests}
          on.paste={paste(i, event)}
        />
      } else {
        <Cell field={field} text={@table.cell_text(row, field)}/>
      }
    }
  </data_table.Table>
}

view Cell(field: Str, text: Str) { <span class.mark-chip={field == "mark"}>{text}</span> }
