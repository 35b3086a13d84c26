import tasks
import server/scenarios { anonymous, kill, start }
import ../share/quarter { q3, q4 }
import ./helpers/accounts { invited }
import ./helpers/group { manager_of, small_group }
import ./main { play }

with scenarios

test "a correction replaces the counts, and the history keeps who saved what" {
  play(() => {
    group = small_group()
    deputy = manager_of(group.ann.chain_id, "cy")
    group.ann.save([1, 2, 3, 4, 5])
    group.ann.save([1, 2, 3, 4, 5])
    deputy.save([1, 2, 3, 4, 50])
    kill()
    start([])
    history = group.ida.send(Server.counts.sheet(q4, deputy.chain_id)).history
    expect history.map(it => "{it.number} {it.by} {it.tally?.guests() else 0}")
      == ["2 cy 60", "1 ann 15"]
  })
}

test "a history begins at the save that's asked for, or the nearest that there is" {
  play(() => {
    ann = small_group().ann
    for guests in 1..=3 { ann.save([guests, 0, 0, 0, 0]) }
    cases: List<(Int, List<Int>)> = [(2, [2, 1]), (1 << 50, [3, 2, 1]), (0, []), (-(1 << 50), [])]
    for (up_to, numbers) in cases {
      shown = ann.client.send(Server.counts.sheet(q4, ann.chain_id, up_to))
      expect shown.history.map(it => it.number) == numbers and shown.counts?.guests() == 3
    }
  })
}

test "nobody but a chain's own manager can change its counts" {
  play(() => {
    group = small_group()
    group.ann.save([1, 2, 3, 4, 5])
    saving = group.ann.saving([9, 9, 9, 9, 9])
    withdrawing = Server.counts.withdraw(q4, group.ann.chain_id, Seen.of(1))
    refusal = "Only a chain's own manager can change its counts."
    for other in [group.bo.client, group.ida, invited("al", :admin).0, invited("new").0] {
      expect other.send(saving) fails e and e.message == refusal
      expect other.send(withdrawing) fails e and e.message == refusal
    }

    expect anonymous().send(saving) fails e and e.kind is :signed_out
    expect group.ann.saved() == [1, 2, 3, 4, 5]
  })
}

test "a manager who has been moved can't read or change their old chain's counts" {
  play(() => {
    group = small_group()
    (ann, saving) = (group.ann, group.ann.saving([1, 2, 3, 4, 5]))
    group.move(ann, group.bo.chain_id)
    expect ann.client.send(saving) fails e and e.kind is :forbidden
    expect ann.sheet() fails e and e.message == "You don't manage that chain."
  })
}

test "counts need a guest, the chain's own marks, and a quarter that's been opened" {
  play(() => {
    ann = small_group().ann
    expect ann.save([0, 0, 0, 0, 0]) fails e and e.message == "Enter at least one guest."
    wrong_marks = "Enter one count for each mark from 1 to 5."
    expect ann.save([1, 2, 3, 4]) fails e and e.message == wrong_marks
    expect ann.save([1, 2, 3, 4, 5, 6]) fails e and e.message == wrong_marks

    blank = typed_counts.of(ann.sheet().scale, none)
    backward = blank.reversed().map(row => MarkCount { ..row, guests: 1 })
    expect ann.client.send(Server.counts.save(q4, ann.chain_id, Edit.of(blank, backward))) fails e
      and e.message == wrong_marks
    expect ann.client.send(Server.counts.save(q3, ann.chain_id, Edit.of(blank, blank))) fails e
      and e.message == "Q3 2026 hasn't been opened."
    expect ann.sheet().history.is_empty()
  })
}

test "counts aren't withdrawn if they've been corrected since they were seen" {
  play(() => {
    ann = small_group().ann
    ann.save([1, 2, 3, 4, 5])
    ann.save([5, 4, 3, 2, 1])
    expect ann.client.send(Server.counts.withdraw(q4, ann.chain_id, Seen.of(1))) fails e
      and e.code == "changed_elsewhere"
    ann.client.send(Server.counts.withdraw(q4, ann.chain_id, Seen.of(2)))
    expect ann.saved().is_empty() and ann.sheet().history.size == 3
  })
}

test "of three managers who save at once, one succeeds and the others are told" {
  play(() => {
    ann = small_group().ann
    managers = [copy ann, manager_of(ann.chain_id, "cy"), manager_of(ann.chain_id, "di")]
    saves = List.filled_by(3, i => ann.saving([i, 1, 1, 1, 1]))
    simulate(only: [], () => {
      replies = tasks.map_index(3, i => managers[i].client.post_call(saves[i]))
      expect replies.count(reply => reply.contains("changed_elsewhere")) == 2
      winner = replies.find_where(reply => reply.status() == 200) else panic("nobody succeeded")
      expect ann.saved()[0] == winner and ann.sheet().history.size == 1
    })
  })
}

test "counts are saved once, even if the server crashes or its disk fails" {
  play(() => {
    ann = small_group().ann
    (same_call, saving) =
      (ann.client.with_header("idempotency-key", "k1"), ann.saving([1, 2, 3, 4, 5]))
    _ = simulate(() => same_call.post_call(saving))
    _ = same_call.send(saving)
    expect ann.saved() == [1, 2, 3, 4, 5] and ann.sheet().history.size == 1
  })
}
