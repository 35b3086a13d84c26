// Translating over a span of quarters, through the page. The figures are the owner's.
import test_tabs { BrowserTab, css }
import server/scenarios { TestClient, becomes_true, wait }
import ../share/quarter { q1, q2, q3, q4, Quarter, quarter_of }
import ./helpers/accounts { signed_in }
import ./helpers/group { add_chain, chain_named, Group, scale_of, small_group }
import ./helpers/screens {
  alerts, download, equivalents, table_headings, table_row, translate_link,
}
import ./main { play }
import ./quarters

with scenarios, test_tabs

// Only Q3 is open. Birch withdrew its Q2, and Cedar changed its scale for Q3 and has no Q4.
fn group_with_a_year() -> Group {
  group = small_group()
  (ann, bo) = (group.ann, group.bo)
  cy = add_chain(group.ida, chain_named("Cedar", 1, 3), "cy")
  for quarter in [q1, q2, q3] { group.ida.send(Server.quarters.open(quarter)) }
  ann.save([0, 0, 10, 20, 10], q1)
  ann.save([10, 10, 20, 10, 10], q2)
  ann.save([0, 0, 0, 20, 80], q3)
  ann.save([0, 10, 20, 20, 50], q4)
  bo.save([0, 0, 0, 0, 0, 10, 10, 20, 30, 20, 10], q1)
  bo.save(List.filled(11, 500), q2)
  bo.client.send(bo.withdrawing(q2))
  bo.save([0, 0, 0, 0, 50, 50, 50, 50, 0, 0, 0], q3)
  bo.save([0, 0, 0, 0, 0, 0, 0, 0, 10, 30, 60], q4)
  cy.save([10, 10, 20], q1)
  cy.save([10, 20, 10], q2)
  for quarter in [q1, q2, q4] { group.close(quarter) }
  group.edit_chain(cy, scale: scale_of(0, 3))
  cy.save([30, 40, 20, 10], q3)
  group
}

fn has_no_figures(tab: BrowserTab) -> Bool { tab.count(css(".picker, .equivalent, table")) == 0 }

test "Translate opens at one quarter, and an analyst picks a span that a link keeps" {
  play(() => {
    group = group_with_a_year()
    tab = group.ida.open_tab("/translate")
    expect tab.value("First quarter") == "2026-Q4" and tab.value("Last quarter") == ""
    expect tab.has_text(css(".totals-line"), "100 guests, average 4.10 of 5")

    tab.type("First quarter", "Q1 2026")
    tab.type("Last quarter", "Q2 2026")
    tab.click("Translate 4")
    expect tab.address() == translate_link(group, q1, q2)
    tab.reload()
    expect tab.value("First quarter") == "2026-Q1" and tab.value("Last quarter") == "2026-Q2"
    expect tab.has_text(css(".totals-line"), "100 guests, average 3.40 of 5")
    expect tab.texts(css(".picker dd")) == ["50.0%", "30.0%", "20.0%"]
    expect equivalents(tab) == ["4 of 5", "8 of 10", "3 of 3"] and alerts(tab).is_empty()

    tab.type("Last quarter", "Same as first")
    expect tab.has_text(css(".totals-line"), "40 guests, average 4.00 of 5")
  })
}

test "an analyst's span includes an open quarter, and each chain's newest scale" {
  play(() => {
    group = group_with_a_year()
    tab = group.ida.open_tab(translate_link(group, q1, q4))
    expect alerts(tab) == ["Q3 2026 is still open, so these figures may change."]
    expect tab.has_text(css(".totals-line"), "300 guests")
    expect tab.texts(css(".picker dd")) == ["26.7%", "23.3%", "50.0%"]
    expect equivalents(tab) == ["4 of 5", "6 of 10", "1 of 3"]

    tab.click("Every mark")
    expect table_row(tab, 1) == ["4", "4", "5", "6", "9"]
    expect table_row(tab, 2) == ["0", "0", "0", "1", "2"]
    tab.click("Over time")
    expect table_headings(tab) == ["Q1 2026", "Q2 2026", "Q3 2026 (open)", "Q4 2026", "Whole span"]
    expect table_row(tab, 1) == ["8", "–", "4", "9", "6"]
    expect table_row(tab, 2) == ["–", "–", "0", "–", "1"]
    expect tab.texts(css(".chosen")) == ["6", "1"]
  })
}

test "each open quarter is named, with the chains that are still to report for it" {
  play(() => {
    group = small_group()
    for quarter in [q1, q2, q3] { group.ida.send(Server.quarters.open(quarter)) }
    group.ann.save([1, 2, 3, 4, 5], q3)
    tab = group.ida.open_tab(translate_link(group, q2, q4))
    expect tab.has_text(css(".alert"), "Q2 2026, Q3 2026 and Q4 2026 are still open, so")
    expect tab.texts(css(".awaited")) == [
      "Still to report for Q2 2026: Alder, Birch.",
      "Still to report for Q3 2026: Birch.",
      "Still to report for Q4 2026: Alder, Birch.",
    ]

    // An earlier quarter that's open has no bearing on one quarter's figures.
    group.close(quarter: q3)
    tab.visit("/translate?quarter={q3}")
    expect alerts(tab).is_empty()
  })
}

test "a manager's span leaves out an open quarter, for their own chain too" {
  play(() => {
    group = group_with_a_year()
    tab = group.ann.client.open_tab(translate_link(group, q1, q4))
    expect alerts(tab) == ["Q3 2026 is left out for every chain (still open)."]
    expect tab.has_text(css(".totals-line"), "200 guests")
    expect equivalents(tab) == ["4 of 5", "9 of 10", "2 of 3"]
    tab.click("Over time")
    expect table_headings(tab) == ["Q1 2026", "Q2 2026", "Q4 2026", "Whole span"]
    expect table_row(tab, 1) == ["8", "–", "9", "9"]
  })
}

test "a manager is refused an open end, is told of a backward span, and keeps their old links" {
  play(() => {
    group = group_with_a_year()
    tab = group.ann.client.open_tab(translate_link(group, q1, q3))
    expect tab.is_visible("Q3 2026 isn't ready for you to compare.") and has_no_figures(tab)

    tab.visit(translate_link(group, q4, q1))
    expect alerts(tab)
      == ["Q4 2026 to Q1 2026 is backward. The first quarter can't come after the last."]
    expect has_no_figures(tab) and tab.count(css(".empty")) == 0

    // In Q1 alone, Alder's 4 is exactly between Cedar's 2 and 3.
    tab.type("First quarter", "Q1 2026")
    expect equivalents(tab) == ["4 of 5", "8 of 10", "2 of 3"]

    tab.visit(translate_link(group, q1))
    expect equivalents(tab) == ["4 of 5", "8 of 10", "2 of 3"] and alerts(tab).is_empty()
  })
}

test "open spans follow a correction, a closing and a retirement" {
  play(() => {
    group = group_with_a_year()
    idas = group.ida.open_tab(translate_link(group, q1, q4), browser: "ida's")
    anns = group.ann.client.open_tab(translate_link(group, q1, q4), browser: "ann's")
    wait(2s)
    received = anns.received_text()
    group.bo.save([0, 0, 0, 0, 0, 0, 0, 50, 50, 50, 50], q3)
    expect becomes_true(10s, () => equivalents(idas) == ["4 of 5", "8 of 10", "1 of 3"])
    wait(2s)
    expect anns.received_text() == received

    group.close(quarter: q3)
    expect becomes_true(10s, () => equivalents(anns) == ["4 of 5", "8 of 10", "1 of 3"])
    expect alerts(anns).is_empty() and becomes_true(10s, () => alerts(idas).is_empty())

    group.edit_chain(group.ann, is_retired: true)
    expect becomes_true(10s, () => has_no_figures(anns))
    expect anns.is_visible("You can't compare the chains, because yours has been retired.")
    bos = group.bo.client.open_tab(translate_link(group, q1, q4), browser: "bo's")
    expect equivalents(bos) == ["4 of 5", "8 of 10", "1 of 3"]
  })
}

test "a quarter that was never opened is left out, and a chain may go back to an old scale" {
  play(() => {
    group = small_group()
    for quarter in [q1, q2] { group.ida.send(Server.quarters.open(quarter)) }
    group.bo.save([0, 0, 0, 0, 0, 10, 10, 20, 30, 20, 10], q1)
    reports: List<(Quarter, List<Int>)> = [
      (q1, [1, 2, 3, 4, 5]),
      (q2, List.filled(10, 1)),
      (q4, [5, 4, 3, 2, 1]),
    ]
    for (quarter, guests) in reports {
      group.edit_chain(group.ann, scale: scale_of(1, guests.size))
      group.ann.save(guests, quarter)
      group.close(quarter)
    }

    tab = group.ida.open_tab(translate_link(group, q1, q4))
    expect alerts(tab) == ["Q3 2026 is left out for every chain (never opened)."]
    expect tab.has_text(css(".totals-line"), "30 guests")
    expect equivalents(tab) == ["4 of 5", "8 of 10"]
    expect of_chosen(tab) == ["Only 30 guests", "Q1 and Q4 2026", "Q2 2026 was on 1 to 10."]
    tab.type("Last quarter", "Q2 2026")
    expect tab.has_text(css(".totals-line"), "10 guests, average 5.50 of 10")
    tab.visit(translate_link(group, q2, q4))
    expect has_no_figures(tab)
    expect tab.is_visible(
      "It takes two chains' counts to translate a mark, and Q2 2026 to Q4 2026 has 1."
    )
  })
}

test "twelve quarters of the largest counts stay exact, and thirteen are too many" {
  play(() => {
    (group, most) = (small_group(), 99_999_999)
    for i in 3..16 {
      quarter = Quarter { year: 2023 + i / 4, number: i % 4 + 1 }
      if quarter != q4 { group.ida.send(Server.quarters.open(quarter)) }
      group.ann.save(List.filled(5, most), quarter)
      group.bo.save([most, 0, 0, 0, 0, 0, 0, 0, 0, 0, most], quarter)
    }

    tab = group.ida.open_tab(translate_link(group, quarter_of("2024-Q1"), q4, mark: 3))
    expect tab.has_text(css(".totals-line"), "5,999,999,940 guests, average 3.00 of 5")
    expect equivalents(tab) == ["3 of 5", "0 of 10"]
    group.bo.save([most - 1, 0, 0, 0, 0, 0, 0, 0, 0, 0, most], q2)
    expect becomes_true(10s, () => equivalents(tab) == ["3 of 5", "10 of 10"])

    tab.visit(translate_link(group, quarter_of("2023-Q4"), q4))
    expect alerts(tab) == ["Q4 2023 to Q4 2026 is too long. A span has twelve quarters at most."]
    expect has_no_figures(tab)
  })
}

test "the example has spans too" {
  play(() => {
    tab = signed_in("admin").open_tab("/example?chain=isola&tab=over_time")
    expect tab.has_text(css(".totals-line"), "82 guests")
    expect table_headings(tab) == ["Q1 2026", "Q2 2026", "Q3 2026", "Q4 2026"]
    tab.type("First quarter", "Q3 2026")
    expect table_headings(tab) == ["Q1 2026", "Q2 2026", "Q3 2026"]

    // Isola's Q3 is 0, 1, 5, 22 and 59.
    tab.type("Last quarter", "Q4 2026")
    tab.reload()
    expect tab.has_text(css(".totals-line"), "169 guests")
    expect table_headings(tab) == ["Q3 2026", "Q4 2026", "Whole span"]

    tab.type("Last quarter", "Q1 2026")
    expect tab.has_text(css(".alert"), "is backward") and has_no_figures(tab)
    tab.visit("/example?quarter=2025-Q4&last=2026-Q2")
    expect tab.has_text(css(".empty"), "can't show Q4 2025 to Q2 2026") and has_no_figures(tab)
  })
}

const tabs: List<Text> = ["Side by side", "Lined up", "Every mark", "Over time"]

// One of the parts of what each chain's figures rest on, in the tab that's open. The tables have no
// row for the chosen chain, which is beside the marks to pick.
fn in_panel(tab: BrowserTab, part: Str) -> List<Text> {
  tab.texts(css("[role=tabpanel] .coverage > {part}"))
}

fn of_chosen(tab: BrowserTab) -> List<Text> { tab.texts(css(".picker .coverage > *")) }

fn rows_shown(title: Str, all: List<Text>) -> List<Text> {
  if title is "Every mark" | "Over time" { all[1..] } else { all }
}

test "every tab gives each chain's guests and quarters, and says why any are lacking" {
  play(() => {
    group = group_with_a_year()
    tab = group.ida.open_tab(translate_link(group, q1, q4))
    for title in tabs {
      tab.click(title)
      expect tab.has_text(css(".totals-line"), "300 guests") and of_chosen(tab) == ["Q1 to Q4 2026"]
      expect in_panel(tab, ":first-child")
        == rows_shown(title, ["300 guests", "400 guests", "100 guests"])
      expect in_panel(tab, ".used")
        == rows_shown(title, ["Q1 to Q4 2026", "Q1, Q3 and Q4 2026", "Q3 2026"])
      expect in_panel(tab, ".gaps")
        == ["No counts for Q2 2026.", "Q1 and Q2 2026 were on 1 to 3. No counts for Q4 2026."]
    }

    group.bo.save([0, 0, 0, 0, 0, 0, 0, 50, 50, 50, 50], q3)
    expect becomes_true(10s, () => table_row(tab, 1).last() == "8")
    expect in_panel(tab, ":first-child") == ["400 guests", "100 guests"]
  })
}

test "a quarter that's left out for every chain is neither used nor lacking" {
  play(() => {
    group = group_with_a_year()
    tab = group.ann.client.open_tab(translate_link(group, q1, q4))
    expect in_panel(tab, ":first-child") == ["200 guests", "200 guests", "Only 80 guests"]
    expect in_panel(tab, ".used") == ["Q1, Q2 and Q4 2026", "Q1 and Q4 2026", "Q1 and Q2 2026"]
    expect in_panel(tab, ".gaps") == ["No counts for Q2 2026.", "No counts for Q4 2026."]
  })
}

test "every tab flags a chain by its total, whether or not it's the chosen one" {
  play(() => {
    group = group_with_a_year()
    tab = group.ida.open_tab(translate_link(group, q1, q2))
    for title in tabs {
      tab.click(title)
      expect tab.texts(css(".coverage .status")) == ["Only 80 guests"]
      expect in_panel(tab, ".gaps") == ["No counts for Q2 2026."]
      expect in_panel(tab, ".used")
        == rows_shown(title, ["Q1 and Q2 2026", "Q1 2026", "Q1 and Q2 2026"])
    }

    tab.type("From this chain", "Cedar")
    expect of_chosen(tab) == ["Only 80 guests", "Q1 and Q2 2026"]
  })
}

test "for one quarter, every tab has the flag and nothing more" {
  play(() => {
    tab = group_with_a_year().ida.open_tab("/translate?quarter={q1}")
    for title in tabs {
      tab.click(title)
      expect of_chosen(tab) == ["Only 40 guests"]
      expect in_panel(tab, "*") == rows_shown(title, ["Only 40 guests", "Only 40 guests"])
    }
  })
}

test "a span's downloads name it and its open quarter, and give every chain's guests and quarters" {
  play(() => {
    group = group_with_a_year()
    tab = group.ida.open_tab(translate_link(group, q1, q4))
    alder = "300|Q1 2026, Q2 2026, Q3 2026 and Q4 2026|"
    birch = "400|Q1 2026, Q3 2026 and Q4 2026|No counts for Q2 2026."
    cedar = "100|Q3 2026|Q1 and Q2 2026 were on 1 to 3. No counts for Q4 2026."
    expect download(tab, "Every mark") == [
      "Every mark at Alder, translated for Q1 2026 to Q4 2026.csv",
      "Chain|Scale|1 of 5|2 of 5|3 of 5|4 of 5|5 of 5|Guests|Quarters used|Quarters lacking",
      "Alder|1 to 5|1|2|3|4|5|{alder}",
      "Birch|0 to 10|4|4|5|6|9|{birch}",
      "Cedar|0 to 3|0|0|0|1|2|{cedar}",
      "",
      "Every mark at Alder, translated for Q1 2026 to Q4 2026",
      "Q3 2026 is still open, so these figures may change.",
    ]

    title = "4 of 5 at Alder, translated by each quarter's own counts and for Q1 2026 to Q4 2026"
    expect download(tab, "Over time") == [
      "{title}.csv",
      "Chain|Scale|Q1 2026|Q2 2026|Q3 2026 (open)|Q4 2026|Whole span|Guests|Quarters used|Quarters lacking",
      "Alder|1 to 5|4|4|4|4|4|{alder}",
      "Birch|0 to 10|8||4|9|6|{birch}",
      "Cedar|0 to 3|||0||1|{cedar}",
      "",
      title,
      "Q3 2026 is still open, so these figures may change.",
    ]
  })
}

test "a manager's download names the quarter that's left out, and begins with the chosen chain" {
  play(() => {
    tab = group_with_a_year().bo.client.open_tab("/translate?quarter={q1}&last={q4}&mark=9")
    expect download(tab, "Over time")[2..] == [
      "Birch|0 to 10|9||9|9|200|Q1 2026 and Q4 2026|No counts for Q2 2026.",
      "Alder|1 to 5|5||3|4|200|Q1 2026, Q2 2026 and Q4 2026|",
      "Cedar|1 to 3|3|||2|80|Q1 2026 and Q2 2026|No counts for Q4 2026.",
      "",
      "9 of 10 at Birch, translated by each quarter's own counts and for Q1 2026 to Q4 2026",
      "Q3 2026 is left out for every chain (still open).",
    ]
  })
}

test "one quarter's download over time has only the other chains' marks" {
  play(() => {
    group = group_with_a_year()
    expect download(group.ida.open_tab(translate_link(group, q3, q3)), "Over time") == [
      "4 of 5 at Alder, translated by each quarter's own counts.csv",
      "Chain|Scale|Q1 2026|Q2 2026|Q3 2026 (open)",
      "Birch|0 to 10|8||4",
      "Cedar|0 to 3|||0",
    ]
  })
}

// Q3 is open, between two closed quarters. Cedar has counts only in Q2.
fn group_with_three_quarters() -> Group {
  group = small_group()
  for quarter in [q2, q3] { group.ida.send(Server.quarters.open(quarter)) }
  for quarter in [q2, q3, q4] { group.ann.save([10, 20, 40, 70, 60], quarter) }
  group.bo.save([0, 0, 0, 0, 0, 10, 10, 20, 30, 20, 10], q2)
  group.bo.save([0, 0, 0, 0, 50, 50, 50, 50, 0, 0, 0], q3)
  group.bo.save([0, 0, 0, 0, 0, 0, 0, 0, 10, 30, 60], q4)
  add_chain(group.ida, chain_named("Cedar"), "cy").save([0, 0, 10, 35, 35], q2)
  for quarter in [q2, q4] { group.close(quarter) }
  group
}

test "the quarters before a single one add columns to Over time, but no notice and no row" {
  play(() => {
    group = group_with_three_quarters()
    readers: List<(TestClient, List<Text>, List<Text>)> = [
      (group.ida, ["Q2 2026", "Q3 2026 (open)", "Q4 2026"], ["8", "6", "10"]),
      (group.ann.client, ["Q2 2026", "Q4 2026"], ["8", "10"]),
    ]
    (reader, headings, marks) = each(readers)
    tab = reader.open_tab(translate_link(group, q4))
    expect download(tab, "Over time")[1..]
      == ["Chain|Scale|{headings.join("|")}", "Birch|0 to 10|{marks.join("|")}"]
    expect table_headings(tab) == headings and table_row(tab, 1) == marks
    expect alerts(tab).is_empty() and not tab.screen().contains("Cedar")
  })
}

test "an analyst is told who is still to report in a span, though its download doesn't say" {
  play(() => {
    group = group_with_three_quarters()
    tab = group.ida.open_tab(translate_link(group, q2, q4))
    still_open = "Q3 2026 is still open, so these figures may change."
    expect alerts(tab) == ["{still_open} Still to report for Q3 2026: Cedar."]
    expect download(tab, "Over time").last() == still_open
    expect table_row(tab, 1) == ["8", "6", "10", "7"]
  })
}

test "a manager's span has a chain that reported in only its first quarter" {
  play(() => {
    group = group_with_three_quarters()
    tab = group.ann.client.open_tab(translate_link(group, q2, q4))
    expect alerts(tab) == ["Q3 2026 is left out for every chain (still open)."]
    tab.click("Over time")
    expect table_row(tab, 1) == ["8", "10", "9"] and table_row(tab, 2) == ["4", "–", "4"]
    expect tab.texts(css("tbody tr:nth-child(2) .coverage > *"))
      == ["Only 80 guests", "Q2 2026", "No counts for Q4 2026."]
  })
}

test "a span's screen doesn't break when someone clicks and picks at random" {
  set_time_limit(3m)
  play(() => {
    group = group_with_a_year()
    group.ida.open_tab(each(translate_link(group, q1, q4), "/example?quarter={q1}&last={q4}"))
      .run_random_steps(60)
  })
}

const hotels: List<Text> = [
  "Cityline Express", "Driftwood Resorts", "Elmstead Inns", "Fjord & Fell", "Gatehouse Airport",
  "Harbor House", "Isola Boutique", "Juniper Suites", "Kestrel Motor Lodges", "Lantern Hostels",
]

// Twelve chains from Q1 2024 to Q4 2026, of which the last quarter is open. Some have gaps.
fn group_of_twelve() -> Group {
  group = small_group()
  others =
    hotels.map(name => add_chain(group.ida, chain_named(name), name.first_bytes(5).lower_ascii()))

  for i in 0..12 {
    quarter = Quarter { year: 2024 + i / 4, number: i % 4 + 1 }
    if quarter != q4 { group.ida.send(Server.quarters.open(quarter)) }
    if i == 5 { group.edit_chain(others[1], scale: scale_of(0, 4)) }
    group.ann.save([50, 100, 200, 350, 300], quarter)
    group.bo.save(List.filled(11, 99_999_999), quarter)
    for n, manager in others {
      is_missing = (n == 1 and i == 9) or (n == 4 and i % 2 == 1) or (n == 6 and i < 9)
      if not is_missing {
        manager.save([1, 2, 5, 9, 3 + n].map(it => if n == 6 { it } else { 9 * it }), quarter)
      }
    }

    if quarter != q4 { group.close(quarter) }
  }

  group
}

test "twelve chains over twelve quarters fit a phone in every tab" {
  set_time_limit(3m)
  play(() => {
    group = group_of_twelve()
    tab = group.ida.open_tab(translate_link(group, quarter_of("2024-Q1"), q4))
    tab.resize(390, 800)
    for title in tabs {
      tab.click(title)
      expect in_panel(tab, ".gaps").size == 3 and in_panel(tab, ".status") == ["Only 78 guests"]
      expect not tab.overflows_horizontally(css("html, .coverage"))
    }

    // The whole span's marks can be seen without scrolling past the quarters.
    expect tab.bounding_boxes(css(".chosen")).count(it => it.x + it.width <= 390.0) == 11
  })
}
