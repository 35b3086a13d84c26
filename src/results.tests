// The figures and the wording, from tables that are filled in by hand.
import ../share/quarter { moment, q4 }
import ../share/tally { Count, tally_of }
import ./state { Chain, Closing, empty_state, Save }

const now = moment("2027-01-09T09:00:00Z")

// Adds a chain with its counts for Q4 2026. Its manager has the same id.
fn report(edit db: State, id: Str, name: Str, counts: List<Count>, lowest: Int = 1) {
  tally = tally_of(counts, lowest)
  db.chains.put(id, Chain { typed_name: name, scale: tally.scale })
  db.managers.put(id, id)
  db.add_save(q4, id, Save { tally, by: id, at: now })
}

// The ids aren't in the order of the names.
fn closed_quarter() -> State {
  var db = empty_state()
  report(edit db, "3", "Alder", [10, 20, 40, 70, 60])
  report(edit db, "2", "birch", [0, 0, 0, 0, 0, 10, 10, 20, 30, 20, 10], lowest: 0)
  report(edit db, "1", "Cedar", [10, 35, 35])
  db.quarters.put(q4, :closed(Closing { by: "ida", at: now }))
  db
}

fn results_of(db: State, id: Str) -> Results {
  for_manager(db, id, q4, id) else panic("there are no results")
}

fn text_for(db: State, id: Str) -> Text { results_of(db, id).text("https://app.example") }

test "the results have a chain's figures, a line for each other chain by name, and a link" {
  expect results_of(closed_quarter(), "3").subject() == "Alder's results for Q4 2026"
  expect text_for(closed_quarter(), "3") == """
    Q4 2026 has been closed, so its counts are final.

    Alder had 200 guests, with an average of 3.75 on 1 to 5.
    Its commonest mark was 4, with 35.0% below, 35.0% at and 30.0% above.

    At the other chains, that mark translates to:
    birch: 8 on 0 to 10
    Cedar: 2 on 1 to 3 (only 80 guests)

    Open Translate at this mark:
    https://app.example/translate?quarter=2026-Q4&chain=3&mark=4

    """
}

test "there are no results for an open quarter, or for another manager's chain" {
  var db = closed_quarter()
  expect for_manager(db, "1", q4, "3") is none
  expect for_manager(db, "nobody", q4, "3") is none
  db.quarters.put(q4, :open)
  expect for_manager(db, "3", q4, "3") is none
}

test "a retired chain's results are the same whichever other chains reported" {
  var db = closed_quarter()
  _ = db.chains.update("3", chain => { chain.is_retired = true })
  text = text_for(db, "3")
  expect text.contains("200 guests") and text.contains("because yours has been retired")
  expect text_for(db, "1").contains("\nAlder: 3 on 1 to 5\n")
  for id in ["1", "2"] { db.add_save(q4, id, Save { tally: none, by: id, at: now }) }

  expect text_for(db, "3") == text
}

test "the smallest and the largest counts read as they do on the site" {
  var db = closed_quarter()
  report(edit db, "1", "Cedar", [0, 0, 1])
  report(edit db, "3", "Alder", [1, 99_999_999, 0, 0, 0])
  expect text_for(db, "1").contains("Cedar had only 1 guest, with an average of 3.00 on 1 to 3.")
  expect text_for(db, "3").contains("Alder had 100,000,000 guests")
  expect text_for(db, "3").contains("2, with <0.1% below, >99.9% at and 0.0% above.")
}

test "a chain's name can't break the subject or add a line" {
  var db = closed_quarter()
  report(edit db, "1", "Cedar\tInns\r\nBcc: x", [10, 35, 35])
  expect results_of(db, "1").subject() == "Cedar Inns Bcc: x's results for Q4 2026"
  expect text_for(db, "3").contains("\nCedar Inns Bcc: x: 2 on 1 to 3")
}

test "a character that can't be mailed leaves no stray space in a name" {
  var db = closed_quarter()
  report(edit db, "1", each("Ce\u{200e}dar Inns\u{200f}", "Cedar\u{1} Inns \u{1}"), [10, 35, 35])
  expect results_of(db, "1").subject() == "Cedar Inns's results for Q4 2026"
}

test "stray spaces don't change the order of the lines" {
  var db = closed_quarter()
  report(edit db, "1", "Cedar   Court", [10, 35, 35])
  report(edit db, "2", "Cedar Bay", [10, 35, 35])
  expect results_of(db, "3").others?.map(it => it.id) == ["2", "1"]
}
