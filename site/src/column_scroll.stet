// Scrolling a table sideways, while its first column stays pinned.
import page

// Brings a column that's out of view to just beside the pinned one, which is column 0. The
// browser's `scroll_into_view` could leave it underneath, and would move the page too.
pub fn bring_into_view(table_id: Str, column: Int) {
  box = page.rect("#{table_id}") else return
  whole = page.rect("#{table_id} table") else return
  pinned = heading_rect(table_id, 0) else return
  wanted = heading_rect(table_id, column) else return
  if wanted.x >= pinned.x + pinned.width and wanted.x + wanted.width <= box.x + box.width { return }
  left = (wanted.x - whole.x - pinned.width).to_int() else return
  Window.scroll(table_id, left, 0)
}

// CSS counts from 1.
fn heading_rect(table_id: Str, column: Int) -> page.Rect? {
  page.rect("#{table_id} th:nth-child({column + 1})")
}
