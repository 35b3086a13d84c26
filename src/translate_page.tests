// Translating, through the page. The expected figures were worked out by hand.
import calls
import test_tabs { css }
import server/scenarios { becomes_true }
import ../share/quarter { q1, q2, q3, q4, Quarter }
import ./chains
import ./helpers/accounts { signed_in }
import ./helpers/group { add_chain, chain_named, Group, scale_of, small_group }
import ./helpers/screens { download, equivalents, open_counts, table_headings, table_row }
import ./main { play }
import ./quarters

with scenarios, test_tabs

// Alder's marks have their places at 2.5%, 10%, 25%, 52.5% and 85%. Birch's stretches end at 0%,
// 1%, 2%, 4%, 7%, 12%, 20%, 40%, 70%, 90% and 100%, and Cedar's at 20%, 20% and 100%.
fn rated_group() -> Group {
  group = small_group()
  group.ann.save([5, 10, 20, 35, 30])
  group.bo.save([0, 2, 2, 4, 6, 10, 16, 40, 60, 40, 20])
  add_chain(group.ida, chain_named("Cedar", 1, 3), "cy").save([2, 0, 8])
  group
}

fn card(number: Int, selector: Str) -> Text {
  css(".equivalents > li:nth-child({number}) {selector}")
}

test "an analyst picks a mark, and reads its equivalents and their shares" {
  play(() => {
    tab = rated_group().ida.open_tab("/")
    expect tab.is_visible("4 of 5 at Alder")
    expect tab.texts(css(".picker dd")) == ["35.0%", "35.0%", "30.0%"]
    expect tab.has_text(css(".place"), "52.5% of the way")
    expect equivalents(tab) == ["4 of 5", "8 of 10", "3 of 3"]
    expect tab.texts(css(".spread")) == ["Your choice", "Overlaps 7 to 8", "Falls within 3"]
    expect tab.texts(card(2, "dd")) == ["40.0%", "30.0%", "30.0%"]
    expect tab.texts(css(".equivalents .status")) == ["Only 10 guests"]

    tab.click("Translate 2")
    expect equivalents(tab) == ["2 of 5", "5 of 10", "1 of 3"]
    expect tab.address().contains("quarter=2026-Q4")
    tab.reload()
    expect equivalents(tab) == ["2 of 5", "5 of 10", "1 of 3"]
  })
}

test "a chain is flagged with 99 guests, and not with 100" {
  play(() => {
    group = small_group()
    group.ann.save([0, 0, 0, 99, 0])
    group.bo.save([0, 0, 0, 0, 0, 0, 0, 0, 0, 99, 1])
    tab = group.ida.open_tab("/translate")
    expect tab.texts(card(1, ".status")) == ["Only 99 guests"]
    expect tab.count(card(2, ".status")) == 0
  })
}

test "the distributions are drawn to one scale, with the equivalent picked out" {
  play(() => {
    tab = rated_group().ida.open_tab("/translate")
    expect tab.texts(card(2, ".side-at > span")) == ["8"]
    expect tab.texts(card(2, ".side-above > span")) == ["9", "10"]
    expect tab.name_of(card(2, ".column.side-at")) == "Mark 8: 60 guests, 30.0%"

    // The tallest bar is Cedar's 80%, so Birch's 30% is three eighths of that.
    expect tab.attribute(card(3, ".side-at .bar"), "style") == "height: 100%;"
    expect tab.attribute(card(2, ".side-at .bar"), "style") == "height: 37.5%;"
  })
}

test "a mark's number of guests can be read without a mouse" {
  play(() => {
    group = rated_group()
    group.close()
    tab = group.ann.client.open_tab("/translate")
    tab.press_in("Translate from Birch", "enter")
    expect tab.has_text(css(".reading"), "60 guests gave this mark.")
  })
}

test "every figure in a bar's tooltip is also shown by picking its mark with the keyboard" {
  play(() => {
    tab = rated_group().ida.open_tab("/translate")
    for i, name in ["Alder", "Birch", "Cedar"] {
      tab.press_in("Translate from {name}", "enter")
      for j, mark in tab.texts(card(i + 1, ".column > span")) {
        tip = tab.attribute(card(i + 1, ".column:nth-child({j + 1})"), "data-tip")
          else panic("no tip")
        tab.press_in("Translate {mark}", "enter")
        for figure in tip.replace("Mark {mark}: ", "").split_text(", ") {
          expect tab.has_text(css(".reading"), if figure == "0 guests" { "Nobody" } else { figure })
        }
      }
    }
  })
}

test "moving to another chain carries the mark over, and a mark that nobody gave is flagged" {
  play(() => {
    tab = rated_group().ida.open_tab("/translate")
    tab.click("Translate from Birch")
    expect tab.is_visible("8 of 10 at Birch")
    tab.type("From this chain", "Cedar")
    expect tab.is_visible("3 of 3 at Cedar")

    // Its place is 20%, which is exactly between Birch's 6 and 7.
    tab.click("Translate 2")
    expect tab.has_text(css(".place"), "Nobody gave this mark.")
    expect equivalents(tab) == ["3 of 5", "6 of 10", "2 of 3"]
  })
}

test "an address with a mark that the chain doesn't have falls back on its commonest" {
  play(() => {
    tab = rated_group().ida.open_tab("/translate?chain=gone&mark={each(-1, 0, 6, 99)}")
    expect tab.is_visible("4 of 5 at Alder")
  })
}

test "an open quarter is marked as provisional, and follows a manager's correction" {
  play(() => {
    group = rated_group()
    _ = group.ida.send(Server.chains.add(chain_named("Damson")))
    tab = group.ida.open_tab("/translate")
    expect tab.is_visible(
      "Q4 2026 is still open, so these figures may change. Still to report: Damson."
    )
    group.bo.save([0, 0, 0, 0, 0, 0, 0, 0, 0, 0, 500])
    expect becomes_true(10s, () => equivalents(tab) == ["4 of 5", "10 of 10", "3 of 3"])
    group.close()
    expect becomes_true(10s, () => tab.count(css(".alert")) == 0)
  })
}

test "each quarter is translated by its own counts" {
  play(() => {
    group = rated_group()
    group.ida.send(Server.quarters.open(q3))
    group.ann.save([0, 0, 0, 9, 1], q3)
    tab = group.ida.open_tab("/translate")
    tab.type("First quarter", "Q3 2026")
    expect tab.is_visible("It takes two chains' counts to translate a mark, and Q3 2026 has 1.")
    group.bo.save(List.filled(11, 10), q3)
    expect becomes_true(10s, () => equivalents(tab) == ["4 of 5", "4 of 10"])
    expect tab.address() == "/translate?quarter=2026-Q3"

    tab.visit("/quarters/{q4}")
    tab.click("Translate its marks")
    expect equivalents(tab) == ["4 of 5", "8 of 10", "3 of 3"]
  })
}

test "a manager translates from their own chain, once the quarter is closed" {
  play(() => {
    group = rated_group()
    tab = group.bo.client.open_tab("/translate")
    expect tab.is_visible("You can compare the chains once an analyst has closed a quarter.")
    group.close(quarter: q4)
    expect becomes_true(10s, () => tab.is_visible("8 of 10 at Birch"))
  })
}

test "with no counts yet, there's an example to try, which saves nothing" {
  play(() => {
    admin = signed_in("admin")
    tab = admin.open_tab("/")
    tab.click("Try it on an example")
    expect tab.is_visible("4 of 5 at Cityline Express") and equivalents(tab).size == 12
    expect admin.send(Server.chains.list()).is_empty()
  })
}

test "the example has the figures that README.md gives" {
  play(() => {
    tab = signed_in("admin").open_tab("/example")
    expect tab.is_visible("4 of 5 at Cityline Express")
    expect tab.texts(css(".picker dd")) == ["42.8%", "39.8%", "17.4%"]
    expect tab.has_text(css(".place"), "Its middle is 62.7% of the way")
    names = tab.texts(css(".equivalents h3"))
    expect names[0] == "Alpenhof Lodges" and names[11] == "Lantern Hostels"
    expect equivalents(tab) == [
      "5 of 6", "10 of 10", "4 of 5", "9 of 10", "5 of 5", "6 of 7", "7 of 10", "4 of 5", "5 of 5",
      "8 of 10", "3 of 4", "9 of 10",
    ]
    expect tab.count(css(".status")) == 1 and names[8] == "Isola Boutique"
    expect tab.texts(card(9, ".status")) == ["Only 82 guests"]
  })
}

test "the strips are as wide as the shares, and one line crosses them at the mark's place" {
  play(() => {
    tab = rated_group().ida.open_tab("/translate")
    tab.click("Lined up")
    expect equivalents(tab) == ["4 of 5", "8 of 10", "3 of 3"]
    expect tab.texts(css(".stretch.side-at")) == ["4", "8", "3"]
    expect tab.attribute("8 at Birch", "style") == "width: 30%;"
    expect tab.count("2 at Cedar") == 0
    expect tab.attribute(css(".strips > :nth-child({each(1, 2, 3)}) .place-line"), "style")
      == "left: 52.5%;"

    tab.click("6 at Birch")
    expect equivalents(tab) == ["3 of 5", "6 of 10", "1 of 3"]
    expect tab.attribute(css(".source .place-line"), "style") == "left: 16%;"
  })
}

test "every mark's equivalents are in one table, which can be downloaded" {
  play(() => {
    tab = rated_group().ida.open_tab("/translate")
    tab.click("Every mark")
    expect table_row(tab, 1) == ["3", "5", "7", "8", "9"]
    expect table_row(tab, 2) == ["1", "1", "3", "3", "3"]
    expect tab.texts(css(".chosen")) == ["8", "3"]

    expect download(tab, "Every mark") == [
      "Every mark at Alder, translated for Q4 2026 (open).csv",
      "Chain|Scale|1 of 5|2 of 5|3 of 5|4 of 5|5 of 5",
      "Birch|0 to 10|3|5|7|8|9",
      "Cedar|1 to 3|1|1|3|3|3",
    ]
  })
}

test "over time, a quarter with no counts or on another scale gets a dash" {
  play(() => {
    group = small_group()
    for quarter in [q1, q2, q3] { group.ida.send(Server.quarters.open(quarter)) }
    group.edit_chain(group.bo, scale: scale_of(1, 2))
    group.bo.save([1, 1], q1)
    for quarter in [q1, q2, q3, q4] { group.ann.save([5, 10, 20, 35, 30], quarter) }
    group.close(quarter: q1)
    group.edit_chain(group.bo, scale: scale_of(0, 10))
    group.bo.save(List.filled(11, 10), q3)
    group.bo.save([0, 2, 2, 4, 6, 10, 16, 40, 60, 40, 20])

    tab = group.ida.open_tab("/translate")
    tab.click("Over time")
    expect table_headings(tab) == ["Q1 2026", "Q2 2026 (open)", "Q3 2026 (open)", "Q4 2026 (open)"]
    expect table_row(tab, 1) == ["–", "–", "5", "8"]
  })
}

// All of Birch's guests give a 1 in Q2 2025, a 2 in the next quarter, and so on up to a 7.
fn group_with_seven_quarters() -> Group {
  group = small_group()
  for mark in 1..=7 {
    quarter = Quarter { year: 2025 + mark / 4, number: mark % 4 + 1 }
    if quarter != q4 { group.ida.send(Server.quarters.open(quarter)) }
    group.ann.save([5, 10, 20, 35, 30], quarter)
    group.bo.save(List.filled_by(11, other => if other == mark { 100 } else { 0 }), quarter)
  }

  group
}

test "over time covers the chosen quarter and five before it, and not a seventh" {
  play(() => {
    tab = group_with_seven_quarters().ida.open_tab("/translate")
    tab.click("Over time")
    expect table_headings(tab)[0] == "Q3 2025 (open)"
    expect table_row(tab, 1) == ["2", "3", "4", "5", "6", "7"]
    tab.type("First quarter", "Q3 2026")
    expect table_row(tab, 1) == ["1", "2", "3", "4", "5", "6"]
    tab.type("First quarter", "Q2 2026")
    expect table_row(tab, 1) == ["1", "2", "3", "4", "5"]
  })
}

test "a quarter that a manager may not compare doesn't use up one of their six" {
  play(() => {
    group = group_with_seven_quarters()
    for listed in group.ida.send(Server.quarters.list()) {
      if listed.quarter != q1 { group.close(quarter: listed.quarter) }
    }

    tab = group.ann.client.open_tab("/translate")
    tab.click("Over time")
    expect table_row(tab, 1) == ["1", "2", "3", "5", "6", "7"]
  })
}

test "no screen breaks when someone clicks and types at random" {
  set_time_limit(3m)
  play(() => {
    group = rated_group()
    match each(0, 1, 2) {
      0 => group.ida.open_tab("/translate").run_random_steps(60)
      1 => group.ida.open_tab("/quarters/{q4}").run_random_steps(60)
      else => open_counts(group.bo).run_random_steps(60)
    }
  })
}
