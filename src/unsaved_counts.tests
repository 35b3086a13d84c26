// Counts that a manager has entered but not saved, when they leave the form and come back.
import test_tabs { BrowserTab, css }
import server/scenarios
import ../share/quarter { autumn }
import ./counts
import ./counts_page { open_form }
import ./group { small_group }
import ./main { play }

with scenarios, test_tabs

const column = "10\n20\n40\n70\n60\n"
const not_saved = "You typed this earlier, and it hasn't been saved."

fn fields(tab: BrowserTab, lowest: Int = 1, highest: Int = 5) -> List<Text> {
  List.filled_by(highest - lowest + 1, i => tab.value("Guests who gave {lowest + i}"))
}

test "pasted counts come back after Back and a reload, with what was typed over them" {
  play(() => {
    group = small_group()
    group.ann.save([1, 2, 3, 4, 5])
    tab = open_form(group.ann)
    tab.paste("Guests who gave 1", column)
    tab.click("My chain")
    tab.back()
    expect fields(tab) == ["10", "20", "40", "70", "60"]
    expect tab.is_visible("200 guests, average 3.75 of 5") and tab.is_visible("Not saved yet")
    expect group.ida.send(Server.counts.sheet(autumn, group.ann.chain_id)).counts?.counts
      == [1, 2, 3, 4, 5]

    tab.type("Guests who gave 3", "41")
    tab.reload()
    expect fields(tab) == ["10", "20", "41", "70", "60"] and tab.is_visible("Not saved yet")
    tab.click("Save counts")
    expect group.ann.saved() == [10, 20, 41, 70, 60] and tab.is_visible("Saved")
  })
}

test "pasted counts don't come back on a new scale, and the page says that they weren't saved" {
  play(() => {
    group = small_group()
    tab = open_form(group.ann)
    tab.paste("Guests who gave 1", column)
    tab.click("My chain")
    group.rescale(group.ann, 0, 4)
    tab.back()
    expect fields(tab, 0, 4) == ["", "", "", "", ""]
    expect tab.has_text(css("body"), not_saved) and group.ann.saved().is_empty()
  })
}
