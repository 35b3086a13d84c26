// Every mark on a phone, which has room for only a few of its columns.
import test_tabs { BrowserTab, css }
import server/scenarios
import ./helpers/group { add_chain, chain_named, four_chains, Group }
import ./main { play }

with scenarios, test_tabs

fn on_a_phone(group: Group, address: Str) -> BrowserTab {
  tab = group.ida.open_tab("/account")
  tab.resize(390, 800)
  tab.visit(address)
  tab
}

// Whether all of a column lies between the chains' names and the table's edge, to the nearest
// pixel.
fn is_in_view(tab: BrowserTab, heading: Str) -> Bool {
  test_tabs.wait(100ms)
  (box, names) = (tab.bounding_box(css(".marks-table")), tab.bounding_box(css("th:first-child")))
  column = tab.bounding_box(css("th", text: heading))
  names.x >= 0.0
    and column.x + 1.0 >= names.x + names.width
    and column.x + column.width - 1.0 <= min(box.x + box.width, 390.0)
}

test "the chosen mark's column is in view when the tab opens, and when another is picked" {
  set_time_limit(2m)
  play(() => {
    tab = on_a_phone(four_chains().group, "/translate")
    tab.type("From this chain", "Birch")
    tab.click("Translate 9")
    tab.click("Every mark")
    expect is_in_view(tab, "9 of 10") and not is_in_view(tab, "0 of 10")
    for mark in [0, 10, 5, 4] {
      tab.click("Translate {mark}")
      expect is_in_view(tab, "{mark} of 10")
    }

    tab.click("Translate 10")
    tab.reload()
    expect is_in_view(tab, "10 of 10")
    tab.type("From this chain", "Alder")
    expect is_in_view(tab, "5 of 5")
  })
}

test "the longest name leaves room for the chosen mark's column" {
  set_time_limit(2m)
  play(() => {
    group = four_chains().group
    name = each("The Grand Metropolitan Hotels and Resorts of Northern Europe", "W".repeat(60))
    add_chain(group.ida, chain_named(name), "ed").save([1, 2, 3, 4, 5])
    tab = on_a_phone(group, "/translate?chain={group.bo.chain_id}&mark=9&tab=every_mark")
    expect is_in_view(tab, "9 of 10")
  })
}

test "picking a mark doesn't move the page, even if the table is below the screen" {
  set_time_limit(2m)
  play(() => {
    group = four_chains().group
    tab = on_a_phone(group, "/translate?chain={group.bo.chain_id}&mark=0&tab=every_mark")
    top = tab.bounding_box("Translate 9").y
    tab.click("Translate 9")
    expect is_in_view(tab, "9 of 10")
    expect tab.bounding_box("Translate 9").y == top
      and tab.bounding_box(css(".marks-table")).y > 800.0
  })
}
