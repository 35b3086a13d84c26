// A manager's form, through the page.
import calls
import test_tabs { BrowserTab, css }
import server/scenarios { becomes_true, wait }
import ./helpers/accounts { signed_in }
import ./helpers/group { manager_of, scale_of, small_group }
import ./helpers/screens { open_counts }
import ./main { play }
import ./people

with scenarios, test_tabs

fn column(tab: BrowserTab, number: Int) -> List<Text> {
  tab.texts(css(".shares tbody tr > :nth-child({number})"))
}

test "the shares follow what a manager types, and a blank is saved as nobody" {
  play(() => {
    ann = small_group().ann
    tab = open_counts(ann)
    expect column(tab, 4) == ["–", "–", "–", "–", "–"]
    for (mark, guests) in [(1, 100), (3, 300), (4, 1000), (5, 600)] {
      tab.type("Guests who gave {mark}", "{guests}")
    }

    expect column(tab, 3) == ["0.0%", "5.0%", "5.0%", "20.0%", "70.0%"]
    expect column(tab, 4) == ["5.0%", "0.0%", "15.0%", "50.0%", "30.0%"]
    expect column(tab, 5) == ["95.0%", "95.0%", "80.0%", "30.0%", "0.0%"]
    expect tab.is_visible("2,000 guests, average 4.00 of 5") and tab.is_visible("Not saved yet")
    expect tab.attribute(css(".column:nth-child(5) .bar"), "style")?.contains("60") == true

    tab.click("Save counts")
    expect ann.saved() == [100, 0, 300, 1000, 600] and tab.is_visible("Saved")
  })
}

test "a mistake is explained, and nothing is saved" {
  play(() => {
    ann = small_group().ann
    tab = open_counts(ann)
    tab.click("Save counts")
    expect tab.is_visible("Enter at least one guest.")
    tab.type("Guests who gave 1", "5")
    tab.type("Guests who gave 2", each("-3", "2.5", "many", "100000000"))
    tab.click("Save counts")
    expect tab.count(css(".field-error")) == 1 and column(tab, 4)[0] == "–"
    expect ann.saved().is_empty()
  })
}

test "the history says what each save changed" {
  play(() => {
    ann = small_group().ann
    ann.save([1, 2, 3, 4, 5])
    tab = open_counts(ann)
    tab.type("Guests who gave 2", "20")
    tab.type("Guests who gave 5", "")
    tab.click("Save counts")
    tab.click("Withdraw")
    tab.click("Withdraw them")
    expect tab.texts(css(".history span")) == [
      "Withdrew the counts",
      "Changed mark 2 from 2 to 20; mark 5 from 5 to 0",
      "Entered 15 guests",
    ]
    expect ann.saved().is_empty() and tab.value("Guests who gave 2") == ""
  })
}

test "an admin can tell a manager's saves from those of a second account with their name" {
  play(() => {
    group = small_group()
    group.ann.save([1, 2, 3, 4, 5])
    manager_of(group.ann.chain_id, "ida-at-home", by: group.ida, called: "ann")
      .save([9, 2, 3, 4, 5])
    tab = open_counts(group.ann, signed_in("admin"))
    expect tab.has_text(css(".history li:nth-child(1)"), "ida-at-home@example.com")
    expect tab.has_text(css(".history li:nth-child(2)"), "ann@example.com")
  })
}

type Account = first | second | third

test "the history shows an analyst each saver's address, whatever their name, and a manager none" (
  savers: [Account; 4],
  has_left: Bool,
) {
  play(() => {
    group = small_group()
    managers = Account.all.map(
      account => manager_of(group.ann.chain_id, account.name, by: group.ida, called: "ann")
    )
    for i, saver in savers { managers[Int(saver)].save([i, 1, 1, 1, 1]) }
    if has_left {
      group.ida.send(Server.people.set_disabled(managers[Int(savers[0])].id, true))
    }

    lines = open_counts(group.ann, group.ida).texts(css(".history li"))
    expect lines.map(line => Account.all.filter(it => line.contains("{it.name}@example.com")))
      == savers.reversed().map(saver => List.filled(1, saver))
    expect not open_counts(group.ann).received_text().contains("@example.com")
  })
}

test "a long history is sent fifty saves at a time, and all of it can be read" {
  set_time_limit(2m)
  play(() => {
    ann = small_group().ann
    for guests in 1..=100 { ann.save([guests, 0, 0, 0, 0]) }
    wait(1h)  // for the limit on saves
    ann.save([101, 0, 0, 0, 0])
    expect ann.sheet().history.size == 50

    tab = open_counts(ann)
    tab.type("Guests who gave 2", "7")
    var listed = tab.texts(css(".history span"))
    for _ in 0..2 {
      tab.click("Older saves")
      listed.append(tab.texts(css(".history span")))
    }

    changes = List.filled_by(100, i => "Changed mark 1 from {100 - i} to {101 - i}")
    expect listed == changes + ["Entered 1 guest"] and not tab.is_visible("Older saves")

    // The form has the newest counts, and what was typed, whichever saves are beside it.
    tab.click("Save counts")
    expect ann.saved() == [101, 7, 0, 0, 0]
    tab.click("Withdraw")
    tab.click("Withdraw them")
    tab.click("Newest saves")
    expect tab.texts(css(".history span"))[0] == "Withdrew the counts"
  })
}

test "two managers' corrections to different marks are both kept" {
  play(() => {
    ann = small_group().ann
    ann.save([1, 2, 3, 4, 5])
    (first, second) = (open_counts(ann), open_counts(manager_of(ann.chain_id, "cy")))
    first.type("Guests who gave 1", "10")
    second.type("Guests who gave 5", "50")
    first.click("Save counts")
    second.click("Save counts")
    expect ann.saved() == [10, 2, 3, 4, 5]
    expect becomes_true(5s, () => second.value("Guests who gave 1") == "10")
    second.click("Save counts")
    expect ann.saved() == [10, 2, 3, 4, 50]
  })
}

test "counts are saved once, whatever the network does" {
  play(() => {
    ann = small_group().ann
    tab = open_counts(ann)
    tab.type("Guests who gave 4", "12")
    tab.set_network(each(:lost_request(1), :lost_reply(1), :repeat(5s)))
    tab.click("Save counts")
    wait(45s)
    expect ann.saved() == [0, 0, 0, 12, 0] and ann.sheet().history.size == 1
    expect tab.is_visible("Saved")
  })
}

test "an analyst reads the counts but has no form, and another manager sees nothing" {
  play(() => {
    group = small_group()
    group.ann.save([1, 2, 3, 4, 5000])
    tab = open_counts(group.ann, group.ida)
    expect column(tab, 2) == ["1", "2", "3", "4", "5,000"] and tab.count(css("input")) == 0
    expect tab.is_visible("Only a chain's own manager can change its counts.")
    expect open_counts(group.ann, group.bo.client).is_visible("You don't manage that chain.")
  })
}

test "a column from a spreadsheet fills the form, unless it's too long" {
  play(() => {
    ann = small_group().ann
    tab = open_counts(ann)
    tab.paste("Guests who gave 2", "1\n2\n3\n4\n5\n")
    expect tab.has_text(css(".toast"), "Paste one row or column")
    expect tab.value("Guests who gave 2") == ""
    tab.paste("Guests who gave 2", "20\n\n1,400\n500\n")
    tab.click("Save counts")
    expect ann.saved() == [0, 20, 0, 1400, 500]
  })
}

test "a paste that has no text, such as a picture, leaves the count alone" {
  play(() => {
    ann = small_group().ann
    ann.save([1, 2, 3, 4, 5])
    tab = open_counts(ann)
    tab.paste("Guests who gave 2", "")
    expect tab.value("Guests who gave 2") == "2"
    expect tab.has_text(css(".toast"), "Paste one row or column")
  })
}

test "a form starts over if the scale changes while it's being filled in" {
  play(() => {
    group = small_group()
    tab = open_counts(group.ann)
    tab.type("Guests who gave {each(2, 5)}", "7")
    group.edit_chain(group.ann, scale: scale_of(0, 4))
    expect becomes_true(10s, () => column(tab, 1) == ["0", "1", "2", "3", "4"])
    expect column(tab, 4) == ["–", "–", "–", "–", "–"]
    expect tab.has_text(css(".draft"), "hasn't been saved") and tab.texts(css(".draft dd")) == ["7"]

    // For a second or two after a field is replaced under someone's typing, the page drops keys.
    wait(3s)
    tab.type("Guests who gave 0", "3")
    tab.click("Save counts")
    expect group.ann.saved() == [3, 0, 0, 0, 0]
  })
}
