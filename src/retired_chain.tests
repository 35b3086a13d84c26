// What a retired chain's managers see, and what everyone else still does.
import calls
import test_tabs { BrowserTab, css }
import server/scenarios { becomes_true, wait }
import ../share/quarter { q3, q4 }
import ./comparison
import ./counts
import ./helpers/group { Group, manager_of, small_group }
import ./helpers/screens { translate_link }
import ./main { play }
import ./quarters

with scenarios, test_tabs

const retired = "You can't compare the chains, because yours has been retired."

// Q3 is closed, with both chains' counts, and Q4 is open.
fn group_with_closed_quarter() -> Group {
  group = small_group()
  group.ida.send(Server.quarters.open(q3))
  group.ann.save([1, 2, 3, 4, 5], q3)
  group.bo.save([0, 0, 0, 0, 0, 10, 10, 20, 30, 20, 10], q3)
  group.close(quarter: q3)
  group
}

fn shows_translation(tab: BrowserTab) -> Bool {
  tab.texts(css(".equivalent")) == ["4 of 5", "8 of 10"]
}

fn shows_only_retirement(tab: BrowserTab) -> Bool {
  tab.is_visible(retired)
    and not tab.screen().contains("Birch")
    and not tab.is_visible("Download CSV")
}

test "an open translation goes when its manager's chain is retired, and comes back with it" {
  play(() => {
    group = group_with_closed_quarter()
    tab = group.ann.client.open_tab(translate_link(group, q3))
    expect shows_translation(tab)
    tab.click(each("Side by side", "Every mark"))

    group.edit_chain(group.ann, is_retired: true)
    expect becomes_true(10s, () => shows_only_retirement(tab))

    group.edit_chain(group.ann, is_retired: false)
    expect becomes_true(10s, () => tab.is_visible("4 of 5 at Alder"))
    wait(1s)  // The page drops a click on a control that has just moved.
    tab.click("Side by side")
    expect shows_translation(tab)
  })
}

test "going back to a translation says that the chain has been retired since" {
  play(() => {
    group = group_with_closed_quarter()
    tab = group.ann.client.open_tab(translate_link(group, q3))
    tab.click("My chain")
    group.edit_chain(group.ann, is_retired: true)
    tab.back()
    expect becomes_true(10s, () => shows_only_retirement(tab))
  })
}

test "a saved link says that the chain is retired, and its open screen is sent nothing more" {
  play(() => {
    group = group_with_closed_quarter()
    group.edit_chain(group.ann, is_retired: true)
    tab = group.ann.client.open_tab(
      each(translate_link(group, q3), "/translate?quarter={q4}", "/translate")
    )
    expect shows_only_retirement(tab) and not tab.received_text().contains("Birch")

    wait(2s)
    received = tab.received_text()
    group.bo.save(List.filled(11, 7))
    group.close()
    wait(2s)
    expect tab.received_text() == received and shows_only_retirement(tab)
  })
}

test "a retired chain's manager gets no other chain's counts, whenever the quarter closed" {
  play(() => {
    group = group_with_closed_quarter()
    group.edit_chain(group.ann, is_retired: true)
    group.bo.save(List.filled(11, 7))
    group.close()
    for quarter in [q3, q4] {
      asking = Server.comparison.of_span(quarter, each(none, some(q4)))
      expect group.ann.client.send(asking) is :own_chain_retired
      expect group.ann.client.send(Server.counts.sheet(quarter, group.bo.chain_id)) fails e
        and e.message == "You don't manage that chain."
    }
  })
}

test "a retired chain's manager still has their own counts and history, and the example" {
  play(() => {
    group = group_with_closed_quarter()
    group.edit_chain(group.ann, is_retired: true)
    group.bo.save(List.filled(11, 7))
    group.close()
    tab = group.ann.client.open_tab("/")
    expect tab.texts(css(".card h2")) == ["Q3 2026"]
    expect tab.texts(css(".totals-line")) == ["15 guests, average 3.67 of 5"]
    tab.click("See the counts for Q3 2026")
    expect tab.texts(css(".history span")) == ["Entered 15 guests"]

    tab.click("Translate")
    tab.click("Try it on an example")
    expect tab.count(css(".equivalent")) == 12
  })
}

test "everyone else still sees a retired chain's counts, as does a manager who is moved from it" {
  play(() => {
    group = group_with_closed_quarter()
    al = manager_of(group.ann.chain_id, "al")
    group.edit_chain(group.ann, is_retired: true)
    expect shows_translation(group.bo.client.open_tab(translate_link(group, q3), browser: "bo's"))
    expect shows_translation(group.ida.open_tab(translate_link(group, q3), browser: "ida's"))

    tab = al.client.open_tab(translate_link(group, q3), browser: "al's")
    expect shows_only_retirement(tab)
    group.move(al, group.bo.chain_id)
    expect becomes_true(10s, () => shows_translation(tab))
    expect shows_only_retirement(
      group.ann.client.open_tab(translate_link(group, q3), browser: "ann's")
    )
  })
}
