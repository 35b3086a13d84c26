// Reading counts that were copied from a spreadsheet.
import extra/data_table/clipboard_text
import ../../share/tally { Count }

// Returns none unless the text is a single row or column of counts. An empty cell counts as 0.
pub fn read(text: Str) -> List<Count>? {
  if text.is_empty() { return none }  // That's a picture or a file, and not an empty cell.
  rows = clipboard_text.read(text)
  if rows.size > 1 and rows.any(row => row.size > 1) { return none }
  var counts = List<Count>()
  for cell in rows.flat_map(row => row) { counts.push(try read_cell(cell.trim())) }
  counts
}

// A comma is accepted only between thousands, since "2,5" may be a decimal.
fn read_cell(cell: Str) -> Count? {
  if cell.is_empty() { return 0 }
  number = try cell.replace(",", "").to_int()
  if cell.has(',') and cell != number.with_commas() { return none }
  Count.of(number)
}

test "a row or a column of counts is read" {
  expect read("1\r\n\r\n1,204\r\n") == [1, 0, 1204]
  expect read("7\t 8 \t9") == [7, 8, 9]
}

test "anything else is refused" {
  expect read(each("1\t10\n2\t20", "Guests\n4", "2,5\n1", "2.5\n1", "-1\n1", "100000000\n1"))
    is none
}

// A spreadsheet ends each row with a line break, so even one blank cell leaves some text.
test "a paste has one count for each cell that was copied, and no others" (
  cells: List<Count?>,
  is_row: Bool,
) {
  texts = cells.map(cell => cell?.with_commas() else "")
  rows: List<Text> = if is_row and not cells.is_empty() { [texts.join("\t")] } else { texts }
  copied = rows.map(row => "{row}\r\n").join("")
  expect (read(copied) else []) == cells.map(cell => cell else 0)
}
