// Counts that a manager has entered but not saved, when they leave the form and come back.
import calls
import test_tabs { BrowserTab, css }
import server/scenarios
import ../share/quarter { q3, q4 }
import ../share/scale { Scale }
import ../share/tally { Count }
import ./chains
import ./counts
import ./helpers/accounts { sign_in_by_form }
import ./helpers/group { chain_named, manager_of, scale_of, small_group }
import ./helpers/screens { open_counts }
import ./main { play }
import ./people
import ./quarters

with scenarios, test_tabs

const column = "10\n20\n40\n70\n60\n"
const not_saved = "You typed this earlier, and it hasn't been saved."

fn fields(tab: BrowserTab, lowest: Int = 1, highest: Int = 5) -> List<Text> {
  List.filled_by(highest - lowest + 1, i => tab.value("Guests who gave {lowest + i}"))
}

test "pasted counts come back after Back and a reload, with what was typed over them" {
  play(() => {
    group = small_group()
    group.ann.save([1, 2, 3, 4, 5])
    tab = open_counts(group.ann)
    tab.paste("Guests who gave 1", column)
    tab.click("My chain")
    tab.back()
    expect fields(tab) == ["10", "20", "40", "70", "60"]
    expect tab.is_visible("200 guests, average 3.75 of 5") and tab.is_visible("Not saved yet")
    expect group.ida.send(Server.counts.sheet(q4, group.ann.chain_id)).counts?.counts
      == [1, 2, 3, 4, 5]

    tab.type("Guests who gave 3", "41")
    tab.reload()
    expect fields(tab) == ["10", "20", "41", "70", "60"] and tab.is_visible("Not saved yet")
    tab.click("Save counts")
    expect group.ann.saved() == [10, 20, 41, 70, 60] and tab.is_visible("Saved")
  })
}

test "pasted counts don't come back on a new scale, and the page says that they weren't saved" {
  play(() => {
    group = small_group()
    tab = open_counts(group.ann)
    tab.paste("Guests who gave 1", column)
    tab.click("My chain")
    group.edit_chain(group.ann, scale: scale_of(0, 4))
    tab.back()
    expect fields(tab, 0, 4) == ["", "", "", "", ""]
    expect tab.has_text(css("body"), not_saved) and group.ann.saved().is_empty()
  })
}

test "counts that come back don't undo a colleague's correction without asking" {
  play(() => {
    ann = small_group().ann
    ann.save([1, 2, 3, 4, 5])
    tab = open_counts(ann)
    tab.paste("Guests who gave 1", column)
    tab.click("My chain")
    manager_of(ann.chain_id, "al").save([1, 2, 9, 4, 5])
    tab.back()
    tab.click("Save counts")
    expect ann.saved() == [1, 2, 9, 4, 5] and tab.has_text(css("form"), "changed")
  })
}

test "a count that comes back joins a colleague's correction to another mark, without asking" {
  play(() => {
    ann = small_group().ann
    ann.save([1, 2, 3, 4, 5])
    tab = open_counts(ann)
    tab.type("Guests who gave 1", "10")
    tab.click("My chain")
    manager_of(ann.chain_id, "al").save([1, 2, 3, 4, 50])
    tab.back()
    expect fields(tab) == ["10", "2", "3", "4", "50"] and tab.is_visible("Not saved yet")
    tab.click("Save counts")
    expect ann.saved() == [10, 2, 3, 4, 50] and tab.is_visible("Saved")
  })
}

test "counts that have been saved or discarded don't come back" {
  play(() => {
    ann = small_group().ann
    tab = open_counts(ann)
    tab.paste("Guests who gave 1", column)
    tab.reload()
    tab.click(each("Save counts", "Discard"))
    manager_of(ann.chain_id, "al").save([1, 2, 3, 4, 5])
    tab.reload()
    expect fields(tab) == ["1", "2", "3", "4", "5"] and not tab.is_visible(not_saved)
  })
}

type Row = Int where 0 <= it <= 4

// What a manager enters, from that row down. A paste is cut to fit.
type Entering = typed(Row, Count) | pasted(Row, [Count; 5])

fn Entering.enter(self, tab: BrowserTab, edit expected: List<Text>) {
  match self {
    :typed(row, count) => {
      tab.type("Guests who gave {row + 1}", "{count}")
      expected[row] = "{count}"
    }
    :pasted(row, counts) => {
      tab.paste("Guests who gave {row + 1}", counts[row..].map(it => "{it}\n").join(""))
      for i in row..5 { expected[i] = "{counts[i]}" }
    }
  }
}

type Return = back | link | reload | new_tab

test "however counts are entered and the form is left, they come back, and aren't saved" (
  rounds: [(Entering, Return?); 4],
) {
  set_time_limit(2m)
  play(() => {
    ann = small_group().ann
    ann.save([1, 2, 3, 4, 5])
    var tab = open_counts(ann), expected = fields(tab)
    for (entering, way) in rounds {
      entering.enter(tab, edit expected)
      match way {
        none => {}
        some(:back) => {
          tab.click("My chain")
          tab.back()
        }
        some(:link) => {
          tab.click("My chain")
          tab.click("Correct the counts for Q4 2026")
        }
        some(:reload) => tab.reload()
        some(:new_tab) => {
          tab.close()
          tab = open_counts(ann)
        }
      }

      expect fields(tab) == expected and ann.sheet().chain_save_count == 1
      expect tab.is_visible(
        if expected == ["1", "2", "3", "4", "5"] { "Saved" } else { "Not saved yet" }
      )
    }
  })
}

// What can keep Ann's counts from going back in their form.
type Change = rescaled(Scale) | closed | retired | moved

test "counts that can't come back are said to be unsaved, and aren't put in any other form" (
  row: Row,
  is_pasted: Bool,
  change: Change,
  is_away: Bool,
) {
  set_time_limit(2m)
  if change == :rescaled(scale_of(1, 5)) { return }
  play(() => {
    group = small_group()
    group.bo.save(List.filled(11, 1))
    cedar = group.ida.send(Server.chains.add(chain_named("Cedar")))
    tab = open_counts(group.ann)
    field: Text = "Guests who gave {row + 1}"
    if is_pasted { tab.paste(field, "7654321\n") } else { tab.type(field, "7654321") }
    if is_away { tab.click("My chain") }
    match change {
      :rescaled(scale) => group.edit_chain(group.ann, scale: scale)
      :closed => group.close()
      :retired => group.edit_chain(group.ann, is_retired: true)
      :moved => group.move(group.ann, cedar)
    }

    if is_away { tab.back() }
    expect scenarios.becomes_true(10s, () => tab.has_text(css("body"), not_saved))
    expect tab.has_text(css("body"), "7654321")
    if change is :rescaled(scale) {
      expect fields(tab, scale.lowest, scale.highest).all(it => it.is_empty())
    }

    if change is :moved {
      tab.visit("/counts/{cedar}/{q4}")
      expect not tab.screen().contains("7654321") and tab.is_visible("Save counts")
    }

    expect group.ida.send(Server.counts.sheet(q4, group.ann.chain_id)).chain_save_count == 0
  })
}

test "unsaved counts don't show in another quarter's form" {
  play(() => {
    group = small_group()
    group.ida.send(Server.quarters.open(q3))
    tab = open_counts(group.ann)
    tab.paste("Guests who gave 1", column)
    tab.click("My chain")
    tab.click("Enter the counts for Q3 2026")
    expect fields(tab) == ["", "", "", "", ""] and not tab.screen().contains("saved")
  })
}

test "signing out erases unsaved counts, and only their owner is told of them" {
  play(() => {
    ann = small_group().ann
    _ = manager_of(ann.chain_id, "al")
    tab = open_counts(ann)
    tab.paste("Guests who gave 1", column)
    tab.click("Sign out")
    tab.visit("/counts/{ann.chain_id}/{q4}")
    name = each("al", "ann")
    sign_in_by_form(tab, name, "a-password")
    expect fields(tab) == ["", "", "", "", ""] and tab.count(css(".draft dd")) == 0
    expect tab.screen().contains("may not have been saved") == (name == "ann")
  })
}

test "someone who signs in where a session has ended isn't shown its unsaved counts" {
  play(() => {
    group = small_group()
    _ = manager_of(group.ann.chain_id, "al")
    tab = open_counts(group.ann)
    tab.click("Guests who gave 1")  // A page that nobody has touched may just reload.
    tab.paste("Guests who gave 1", "7654321\n")
    group.ida.send(Server.people.set_disabled(group.ann.id, true))
    expect scenarios.becomes_true(1m, () => tab.is_visible("Your session has ended."))
    if each(false, true) { tab.reload() }
    sign_in_by_form(tab, "al", "a-password")
    expect fields(tab) == ["", "", "", "", ""] and not tab.screen().contains("7654321")
  })
}
