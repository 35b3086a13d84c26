import test_tabs { css }
import server/scenarios
import ../share/quarter { q3, q4, Quarter }
import ./helpers/accounts { invited }
import ./helpers/group { Group, small_group }
import ./main { play }
import ./quarters

with scenarios, test_tabs

test "a manager starts at their own chain's quarters" {
  play(() => {
    group = small_group()
    for quarter in [q3, Quarter { year: 2027, number: 1 }] {
      group.ida.send(Server.quarters.open(quarter))
    }

    group.ann.save([1, 0, 0, 0, 3], q3)
    group.close(quarter: q3)
    group.ann.save([0, 0, 1, 0, 0])
    group.bo.save(List.filled(11, 7))

    tab = group.ann.client.open_tab("/")
    expect tab.texts(css("h1")) == ["Alder"]
    expect tab.texts(css(".card h2")) == ["Q1 2027", "Q4 2026", "Q3 2026"]
    expect tab.texts(css(".card a")) == ["Enter the counts", "Correct the counts", "See the counts"]
    expect tab.texts(css(".totals-line"))
      == ["1 guest, average 3.00 of 5", "4 guests, average 4.00 of 5"]
    tab.click("Correct the counts for Q4 2026")
    expect tab.value("Guests who gave 3") == "1"
  })
}

test "a manager who has no chain is told who can give them one" {
  play(() => {
    tab = invited("new").0.open_tab("/")
    expect tab.is_visible("You haven't been given a chain. An analyst can give you one.")
  })
}

test "a retired chain's manager is told that it's retired" {
  play(() => {
    group = small_group()
    group.edit_chain(group.ann, is_retired: true)
    tab = group.ann.client.open_tab("/")
    expect tab.has_text(css("main"), "This chain has been retired")
    expect not tab.has_text(css("main"), "until an analyst opens a quarter")
  })
}

type Stage = unopened | opened | reported | closed

test "what My chain says that a manager can do is what the server lets them do" {
  play(() => {
    (group, stage, is_retired) = (small_group(), each(Stage.all), each(false, true))
    if stage is :unopened { group.ida.send(Server.quarters.remove(q4)) }
    if stage is :reported | :closed { group.ann.save([1, 2, 3, 4, 5]) }
    if stage is :closed { group.close() }
    if is_retired { group.edit_chain(group.ann, is_retired: true) }
    said = group.ann.client.open_tab("/").texts(css("main"))[0]

    is_offered = said.contains("Enter the counts") or said.contains("Correct the counts")
    expect is_offered == is_saved(group, q4)

    // These two are promises about the next quarter that's opened.
    group.ida.send(Server.quarters.open(q3))
    can_report = is_saved(group, q3)
    expect said.contains("You can change a quarter's counts") == can_report
    expect said.contains("until an analyst opens") == (can_report and stage is :unopened)
  })
}

fn is_saved(group: Group, quarter: Quarter) -> Bool {
  group.ann.save([5, 4, 3, 2, 1], quarter) catch _ { return false }
  true
}
