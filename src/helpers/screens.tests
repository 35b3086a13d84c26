// Opening the page's screens, and reading them.
import csv
import test_tabs { BrowserTab, css }
import server/scenarios { TestClient }
import ../../share/quarter { q4, Quarter }
import ./group { Group, Manager }

// The counts of the manager's chain, and their history. The manager opens them, or else `reader`.
pub fn open_counts(
  manager: Manager,
  reader: TestClient? = none,
  quarter: Quarter = q4,
) -> BrowserTab {
  (reader else manager.client).open_tab("/counts/{manager.chain_id}/{quarter}")
}

// A link to one of Alder's marks, in one quarter or a span.
pub fn translate_link(group: Group, first: Quarter, last: Quarter? = none, mark: Int = 4) -> Text {
  span: Text = if last is some(end) { "quarter={first}&last={end}" } else { "quarter={first}" }
  "/translate?{span}&chain={group.ann.chain_id}&mark={mark}"
}

// Each chain's mark, in Side by side or Lined up.
pub fn equivalents(tab: BrowserTab) -> List<Text> { tab.texts(css(".equivalent")) }

pub fn alerts(tab: BrowserTab) -> List<Text> { tab.texts(css(".alert")) }

// The headings above the marks, in Every mark or Over time.
pub fn table_headings(tab: BrowserTab) -> List<Text> { tab.texts(css("thead th"))[2..] }

// The marks in a row of that table. The first row is 1.
pub fn table_row(tab: BrowserTab, number: Int) -> List<Text> {
  tab.texts(css("tbody tr:nth-child({number}) .mark-chip"))
}

// The name of the tab's download, and then its rows.
pub fn download(tab: BrowserTab, title: Str) -> List<Text> {
  tab.click(title)
  tab.click("Download CSV")
  file = tab.downloads().last() else panic("nothing was downloaded")
  [file.name] + csv.rows(file.text(), ',').map(cells => cells.join("|"))
}
