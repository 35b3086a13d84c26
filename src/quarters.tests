import tasks
import test_tabs { css }
import server/scenarios { becomes_true, checkpoint, kill, start }
import ../share/quarter { q3, q4 }
import ./counts
import ./helpers/accounts { invited, signed_in }
import ./helpers/group { chain_named, closing, small_group }
import ./helpers/inbox { mailed }
import ./helpers/screens { open_counts }
import ./main { play }

// A scene takes place on 2027-03-01.
test "an analyst opens quarters, which are listed from the newest" with scenarios, test_tabs {
  play(() => {
    tab = signed_in("admin").open_tab("/quarters")
    expect tab.has_text(css("main"), "No quarter has been opened yet.")
    for (quarter, number) in [("Q4 2026", 1), ("Q1 2027", 2), ("Q3 2026", 3)] {
      tab.click("Open a quarter")
      tab.type("Quarter", quarter)
      tab.click("Open")
      expect tab.count(css(".quarter-name")) == number
    }

    expect tab.texts(css(".quarter-name")) == ["Q1 2027", "Q4 2026", "Q3 2026"]
  })
}

test "a quarter is opened once, by an analyst, and not before it begins" with scenarios {
  play(() => {
    analyst = signed_in("admin")
    expect invited("ann").0.send(Server.quarters.open(q4)) fails e
      and e.message == "Only an analyst can open a quarter."
    analyst.send(Server.quarters.open(q4))
    expect analyst.send(Server.quarters.open(q4)) fails e
      and e.message == "Q4 2026 is already open."
    expect analyst.send(Server.quarters.open(Quarter { year: 2027, number: 2 })) fails e
      and e.message == "Q2 2027 hasn't begun yet."
  })
}

test "an analyst sees who has reported, and is warned of the rest on closing"
    with scenarios, test_tabs {
  play(() => {
    group = small_group()
    group.ann.save([100, 0, 300, 1000, 600])
    tab = group.ida.open_tab("/quarters")
    expect tab.is_visible("1 of 2 chains reported")
    tab.click("Q4 2026")
    expect tab.texts(css(".stats dd")) == ["1", "1", "2,000"]
    expect tab.texts(css("td small")) == ["ann", "bo"]
    expect tab.has_text(css("tbody tr:nth-child(1)"), "4.00 of 5")
    expect tab.has_text(css("tbody tr:nth-child(2)"), "No counts yet")

    tab.click("Close the quarter")
    expect tab.has_text(css("dialog"), "It will have no counts from Birch.")
    tab.click("Close it for good")
    expect tab.is_visible("Closed by ida on Mar 1, 2027. Its counts are final.")
    expect tab.texts(css("td .chain-name")) == ["Alder"]
  })
}

test "a closed quarter's counts can't be changed, even after a restart" with scenarios {
  play(() => {
    group = small_group()
    (ann, bo) = (group.ann, group.bo)
    ann.save([1, 2, 3, 4, 5])
    group.close()
    kill()
    start([])
    refusal = "Q4 2026 has been closed, so its counts are final."
    expect ann.save([5, 4, 3, 2, 1]) fails e and e.message == refusal
    expect bo.save(List.filled(11, 1)) fails e and e.message == refusal
    expect ann.client.send(Server.counts.withdraw(q4, ann.chain_id, Seen.of(1))) fails e
      and e.message == refusal
    expect group.ida.send(Server.quarters.open(q4)) fails e
      and e.message == "Q4 2026 is closed, and can't be reopened."
    expect group.ida.send(Server.quarters.remove(q4)) fails e
      and e.message == "Q4 2026 has already been closed."
    expect ann.saved() == [1, 2, 3, 4, 5]
  })
}

test "only an analyst closes a quarter, and not one with no saves" with scenarios {
  play(() => {
    group = small_group()
    expect group.close() fails e and e.message == "No chain has entered its counts yet."
    group.ann.save([1, 2, 3, 4, 5])
    expect group.ann.client.send(closing(group.ida)) fails e
      and e.message == "Only an analyst can close a quarter."
  })
}

test "if a save and a closing race, exactly one of them succeeds" with scenarios {
  play(() => {
    group = small_group()
    group.ann.save([1, 2, 3, 4, 5])
    racers = [
      group.ann.client.new_call(group.ann.saving([5, 4, 3, 2, 1])),
      group.ida.new_call(closing(group.ida)),
    ]
    first = each(0, 1)
    simulate(only: [], () => {
      replies = tasks.map_index(2, i => racers[(first + i) % 2].send())
      expect replies.count(reply => reply.status() < 300) == 1
      expect group.ann.saved()
        == if group.ann.sheet().is_open { [5, 4, 3, 2, 1] } else { [1, 2, 3, 4, 5] }
    })
  })
}

test "a manager whose save arrives after the closing is told so" with scenarios, test_tabs {
  play(() => {
    group = small_group()
    group.ann.save([1, 2, 3, 4, 5])
    tab = open_counts(group.ann)
    tab.type("Guests who gave 1", "100")
    tab.set_network(:late_request(2s))
    tab.click("Save counts")
    group.close()
    expect becomes_true(10s, () => not tab.is_visible("Save counts"))
    expect tab.is_visible("Q4 2026 has been closed, so its counts are final.")
    expect not tab.is_visible("Your counts have been saved.")
    expect group.ann.saved() == [1, 2, 3, 4, 5]
  })
}

test "a quarter that was opened by mistake is removed, unless it has saves"
    with scenarios, test_tabs {
  play(() => {
    group = small_group()
    group.ann.save([1, 2, 3, 4, 5])
    group.ida.send(Server.quarters.open(q3))
    expect group.ida.send(Server.quarters.remove(q4)) fails e
      and e.message == "Counts have been saved for Q4 2026, so it can't be removed."
    expect group.ann.client.send(Server.quarters.remove(q3)) fails e and e.kind is :forbidden
    tab = group.ida.open_tab("/quarters/{q3}")
    tab.click("Remove the quarter")
    expect tab.texts(css(".quarter-name")) == ["Q4 2026"]
  })
}

test "closing is stopped once if counts change while the analyst is deciding"
    with scenarios, test_tabs {
  play(() => {
    group = small_group()
    group.ann.save([1, 2, 3, 4, 5])
    tab = group.ida.open_tab("/quarters/{q4}")
    tab.click("Close the quarter")
    group.ann.save([1, 2, 3, 4, 5000])
    expect becomes_true(10s, () => tab.has_text(css(".stats"), "5,010"))
    tab.click("Close it for good")
    expect group.ann.sheet().is_open and tab.has_text(css("body"), "changed")
    tab.click("Close the quarter")
    tab.click("Close it for good")
    expect not group.ann.sheet().is_open
  })
}

test "closing is stopped once if a chain goes missing while the analyst is deciding"
    with scenarios, test_tabs {
  play(() => {
    group = small_group()
    group.ann.save([1, 2, 3, 4, 5])
    group.bo.save(List.filled(11, 7))
    tab = group.ida.open_tab("/quarters/{q4}")
    tab.click("Close the quarter")
    _ = signed_in("admin").send(Server.chains.add(chain_named("Cedar")))
    expect becomes_true(10s, () => tab.has_text(css("tbody"), "Cedar"))
    tab.click("Close it for good")
    expect group.ann.sheet().is_open and tab.has_text(css("body"), "changed")
    tab.click("Close the quarter")
    expect tab.has_text(css("dialog"), "It will have no counts from Cedar.")
    tab.click("Close it for good")
    expect not group.ann.sheet().is_open
  })
}

test "an analyst is warned before closing a quarter that isn't over" with scenarios, test_tabs {
  play(() => {
    (group, current) = (small_group(), Quarter { year: 2027, number: 1 })
    group.ida.send(Server.quarters.open(current))
    group.ann.save([1, 2, 3, 4, 5], current)
    tab = group.ida.open_tab("/quarters/{current}")
    tab.click("Close the quarter")
    expect tab.has_text(css("dialog"), "This quarter isn't over yet.")
  })
}

const mistake = Quarter { year: 2025, number: 4 }

test "a quarter whose counts were all withdrawn is closed, with no mail, and keeps its history"
    with scenarios, test_tabs {
  play(() => {
    group = small_group()
    group.ida.send(Server.quarters.open(mistake))
    tab = group.ida.open_tab("/quarters/{mistake}")
    expect tab.is_disabled("Close the quarter") and tab.is_visible("Remove the quarter")
    expect group.close(quarter: mistake) fails e and e.kind is :invalid

    group.ann.save([10, 20, 40, 70, 60], mistake)
    group.ann.client.send(group.ann.withdrawing(mistake))
    expect group.ida.send(Server.quarters.remove(mistake)) fails e and e.kind is :invalid
    tab.reload()
    expect tab.is_enabled("Close the quarter") and not tab.is_visible("Remove the quarter")

    since = checkpoint()
    tab.click("Close the quarter")
    expect tab.has_text(css("dialog"), "No chain has counts in it.")
    expect tab.has_text(css("dialog"), "can't be reopened") and not tab.screen().contains("mail")
    tab.click("Close it for good")
    expect tab.is_visible("Closed by ida on Mar 1, 2027. Its counts are final.")
    expect tab.is_visible("No chain has counts in this quarter.") and mailed(since).is_empty()

    for manager in [group.ann, group.bo] {
      expect manager.client.open_tab("/my-chain").texts(css(".card h2")) == ["Q4 2026"]
    }

    expect group.ann.save([1, 2, 3, 4, 5], mistake) fails e
      and e.message == "Q4 2025 has been closed, so its counts are final."
    expect group.ida.send(Server.quarters.open(mistake)) fails e and e.kind is :invalid
    for client in [group.ida, group.ann.client] {
      reader = open_counts(group.ann, client, mistake)
      expect reader.texts(css(".history span")) == ["Withdrew the counts", "Entered 200 guests"]
      reader.visit("/translate?quarter={mistake}")
      expect reader.is_visible(
        "It takes two chains' counts to translate a mark, and Q4 2025 has 0."
      )
    }
  })
}

test "a quarter isn't closed as having no counts if some are saved while the analyst is deciding"
    with scenarios, test_tabs {
  play(() => {
    group = small_group()
    group.ida.send(Server.quarters.open(mistake))
    group.ann.save([10, 20, 40, 70, 60], mistake)
    group.ann.client.send(group.ann.withdrawing(mistake))
    (tab, since) = (group.ida.open_tab("/quarters/{mistake}"), checkpoint())
    tab.click("Close the quarter")
    group.bo.save(List.filled(11, 1), mistake)

    // Her screen may or may not have heard of that.
    scenarios.wait(each(0s, 5s))
    tab.click("Close it for good")
    expect group.bo.sheet(mistake).is_open and tab.has_text(css("body"), "changed")
    expect mailed(since).is_empty()
  })
}
