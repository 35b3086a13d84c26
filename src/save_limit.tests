import calls { Edit }
import tasks
import test_tabs { css }
import server/scenarios { checkpoint, kill, move_clock, start, wait }
import ../share/quarter { moment, q3, q4 }
import ../share/typed_counts
import ../share/typed_counts { MarkCount }
import ./counts
import ./helpers/group { Manager, manager_of, small_group }
import ./helpers/screens { open_counts }
import ./main { play }
import ./quarters

with scenarios, test_tabs

test "the wait is rounded up, and is over when a save is exactly 60 minutes old" {
  saved = moment("2027-03-01T10:00:00Z")
  cases: List<(Duration, Int)> = [
    (0s, 60),
    (1ms, 60),
    (45m - 1ms, 16),
    (45m, 15),
    (60m - 1ms, 1),
    (60m, 0),
    (900h, 0),
    (-5m, 65),
  ]
  for (age, minutes) in cases {
    expect minutes_to_wait([saved + 1h, saved, saved + 1ms], saved + age) == minutes
  }
}

fn refusal(wait: Str) -> Text {
  "Your chain has reached its limit of 100 saves an hour for Q4 2026. Try again in {wait}."
}

// Adds that many saves to Alder's history for Q4, each different from the last.
fn save_often(manager: Manager, times: Int) {
  sheet = manager.sheet()
  var was = typed_counts.of(sheet.scale, sheet.counts)
  for i in 1..=times {
    typed = was.map(row => MarkCount { ..row, guests: 1000 + sheet.chain_save_count + i })
    was = manager.client.send(Server.counts.save(q4, manager.chain_id, Edit.of(was, typed)))
  }
}

// A scene starts just after 09:00.
fn wait_until(time: Str) {
  wait(moment("2027-03-01T{time}:00Z") - Moment.from_ms(checkpoint().at))
}

test "a chain's managers share 100 saves in any 60 minutes, through a restart" {
  set_time_limit(2m)
  play(() => {
    group = small_group()
    (ann, al) = (group.ann, manager_of(group.ann.chain_id, "al"))
    group.ida.send(Server.quarters.open(q3))
    wait_until("10:00")
    save_often(ann, 1)
    wait_until("10:30")
    save_often(ann, 59)
    save_often(al, 39)
    al.client.send(al.withdrawing())

    // Each call takes a few ms, so the saves were made just after their minute.
    wait_until("10:45")
    wait(1s)
    tab = open_counts(ann)
    for mark in 1..=5 { tab.type("Guests who gave {mark}", "{mark}") }
    tab.click("Save counts")
    expect tab.is_visible(refusal("15 minutes")) and tab.is_visible("Not saved yet")
    expect [1, 2, 3, 4, 5].all(mark => tab.value("Guests who gave {mark}") == "{mark}")
    expect ann.sheet().chain_save_count == 100 and ann.saved().is_empty()

    // There's nothing to withdraw, so this adds nothing to the history.
    ann.client.send(ann.withdrawing())

    wait_until("10:46")
    ann.save([1, 2, 3, 4, 5], q3)
    group.bo.save(List.filled(11, 7))
    kill()
    start([])
    wait_until("10:50")
    wait(1s)
    expect ann.save([1, 2, 3, 4, 5]) fails e and e.message == refusal("10 minutes")

    wait_until("11:01")
    wait(1s)
    tab.click("Save counts")
    expect tab.is_visible("Saved") and not tab.is_visible(refusal("15 minutes"))
    ann.save([1, 2, 3, 4, 5])
    expect ann.sheet().chain_save_count == 101
    expect ann.save([1, 2, 3, 4, 6]) fails e and e.message == refusal("29 minutes")
    tab.click("Withdraw")
    tab.click("Withdraw them")
    expect tab.has_text(css("body"), refusal("29 minutes"))

    group.close()
    expect ann.saved() == [1, 2, 3, 4, 5] and ann.sheet().chain_save_count == 101
  })
}

test "of three managers who race for the last save, one gets it" {
  set_time_limit(2m)
  play(() => {
    ann = small_group().ann
    managers = [copy ann, manager_of(ann.chain_id, "cy"), manager_of(ann.chain_id, "di")]
    save_often(ann, 99)
    simulate(only: [], () => {
      // Each tries again from the newest counts, so it's the limit that stops the other two.
      replies = tasks.map_index(3, i => {
        first = managers[i].client.post_call(managers[i].saving([i, 1, 1, 1, 1]))
        if not first.contains("changed_elsewhere") { return first }
        managers[i].client.post_call(managers[i].saving([i, 1, 1, 1, 1]))
      })

      expect replies.count(reply => reply.contains("Try again in")) == 2
      winner = replies.find_where(reply => reply.status() == 200) else panic("nobody succeeded")
      expect ann.saved()[0] == winner and ann.sheet().chain_save_count == 100
    })
  })
}

test "the last save isn't refused when its reply is lost and it's sent again" {
  set_time_limit(2m)
  play(() => {
    ann = small_group().ann
    save_often(ann, 99)
    tab = open_counts(ann)
    tab.type("Guests who gave 1", "7")
    tab.set_network(:lost_reply(1))
    tab.click("Save counts")
    wait(45s)
    expect tab.is_visible("Saved") and not tab.has_text(css("body"), "Try again")
    expect ann.saved()[0] == 7 and ann.sheet().chain_save_count == 100
  })
}

test "setting the clock back frees no saves" {
  set_time_limit(2m)
  play(() => {
    ann = small_group().ann
    save_often(ann, 100)
    wait(30s)
    move_clock(-2h)
    expect ann.save([1, 2, 3, 4, 5]) fails e and e.message == refusal("180 minutes")
  })
}

test "a save that was made while the clock was fast doesn't hold up the rest" {
  set_time_limit(2m)
  play(() => {
    ann = small_group().ann
    move_clock(48h)
    save_often(ann, 1)
    move_clock(-48h)
    save_often(ann, 99)
    wait(59m + 30s)
    expect ann.save([1, 2, 3, 4, 5]) fails e and e.message == refusal("1 minute")
    wait(30s)
    ann.save([1, 2, 3, 4, 5])
    expect ann.sheet().chain_save_count == 101
  })
}
