// The history on a screen of any width. Only a browser can tell whether text is cut off.
import test_tabs { BrowserTab, css }
import server/scenarios
import ./helpers/accounts { invited }
import ./helpers/group { manager_of, small_group }
import ./helpers/screens { open_counts }
import ./main { play }

with scenarios, test_tabs

fn expect_nothing_cut_off(tab: BrowserTab, width: Int) {
  tab.resize(width, 800)
  expect not tab.overflows_horizontally(css("html, .history, .history *"))
  expect tab.bounding_boxes(css(".history small")).all(it => it.x + it.width <= F64(width))
}

test "long names and addresses are shown in full, with each save's date and time" {
  set_time_limit(2m)
  play(() => {
    group = small_group()
    (annemarie, maria) =
      ("Annemarie van den Berghe", "Maria de los Ángeles Fernández-Villaverde y Castellanos")
    mailbox = "annemarie.vandenberghe.alder-hotels-and-resorts.amsterdam"
    manager_of(group.ann.chain_id, mailbox, by: group.ida, called: annemarie).save([1, 2, 3, 4, 5])
    manager_of(group.ann.chain_id, "{mailbox}.ida", by: group.ida, called: maria)
      .save([10, 20, 40, 70, 60])

    (analysts, managers) = (open_counts(group.ann, group.ida), open_counts(group.ann))
    for width in [320, 390, 1280] {
      expect_nothing_cut_off(analysts, width)
      expect_nothing_cut_off(managers, width)
    }

    saves: List<Text> = ["{maria}, Mar 1, 2027, 9:00 AM", "{annemarie}, Mar 1, 2027, 9:00 AM"]
    expect managers.texts(css(".history small")) == saves
    expect analysts.texts(css(".history small"))
      == [saves[0], "{mailbox}.ida@example.com", saves[1], "{mailbox}@example.com"]
  })
}

// As many of the widest letter as may be typed, in words of that length.
fn widest(size: Int, word: Int) -> Text { "{"W".repeat(word)} ".repeat(size).first_bytes(size) }

test "nothing in the history is cut off at any width, however long its names and addresses are" {
  set_time_limit(3m)
  play(() => {
    (group, word) = (small_group(), each(1, 12, 40, 100))
    group.edit_chain(group.ann, name: widest(60, word))
    saver = manager_of(group.ann.chain_id, "w".repeat(64), by: group.ida, called: widest(100, word))
    saver.save(List.filled(5, 99_999_999))
    saver.save(List.filled(5, 88_888_888))
    for client in [invited("m".repeat(64), :analyst).0, saver.client] {
      tab = open_counts(group.ann, client)
      for width in 320..=2000 by 40 { expect_nothing_cut_off(tab, width) }
    }
  })
}
