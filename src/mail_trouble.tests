// The results' mail, when the relay or the server has trouble.
import calls
import server/scenarios {
  Behavior, PeerResponse, checkpoint, day, kill, listen_at, now, set_peer, set_peer_behavior, start,
  wait, write_bytes,
}
import ../share/quarter { q3, q4, Quarter }
import ./helpers/group { closing, four_chains, Group, manager_of, scale_of, small_group }
import ./helpers/inbox { mail_to, mailed, translations }
import ./main { play }
import ./people
import ./quarters

with scenarios

fn answer_for_al(response: PeerResponse) {
  set_peer_behavior("smtp", Behavior { response, path: "al@example.com" })
}

test "a quarter closes at once while the relay is out, and its mail goes later, with its scales" {
  play(() => {
    (group, since) = (four_chains().group, checkpoint())
    set_peer("smtp", :down)
    asked_at = now()
    group.close()
    expect now() - asked_at < 1000 and not group.ann.sheet().is_open
    group.edit_chain(group.bo, scale: scale_of(1, 5))
    kill()
    start([])
    expect mailed(since, after: 1h).is_empty()

    set_peer("smtp", :ok)
    answer_for_al(:status(550))
    expect mailed(since, after: 12m) == ["ann", "bo", "cy"]
    expect translations(mail_to("ann", since))[0] == "Birch: 8 on 0 to 10"

    // Al's isn't tried again after seven days.
    wait(7 * day)
    answer_for_al(:ok)
    expect mailed(since, after: 24h) == ["ann", "bo", "cy"]
  })
}

test "a quarter closes at once while the relay hangs" {
  play(() => {
    (group, since) = (four_chains().group, checkpoint())
    set_peer("smtp", :stall)
    asked_at = now()
    group.close()
    expect now() - asked_at < 1000 and not group.ann.sheet().is_open

    // It takes each mail, and never confirms one.
    expect mailed(since) == ["al", "ann", "bo", "cy"]
  })
}

test "the mail outlasts an outage of two weeks" {
  play(() => {
    (group, since) = (four_chains().group, checkpoint())
    set_peer("smtp", :down)
    group.close()
    wait(336h)
    set_peer("smtp", :ok)
    expect mailed(since, after: 12m) == ["al", "ann", "bo", "cy"]
  })
}

test "however the relay treats one address, and however much mail it has, the others' isn't held up" {
  play(() => {
    group = four_chains().group
    answer_for_al(:status(each(550, 554, 530, 450, 421)))
    for i in 0..10 {
      quarter = Quarter { year: 2020 + i / 4, number: i % 4 + 1 }
      group.ida.send(Server.quarters.open(quarter))
      group.ann.save([1, 2, 3, 4, 5], quarter)
      group.close(quarter)
    }

    wait(2s)
    since = checkpoint()
    group.close()
    expect mailed(since, after: 2s).filter(it => it != "al") == ["ann", "bo", "cy"]
  })
}

// Ann and Al manage Alder, and Bo manages Birch. Both chains have counts.
fn three_managers() -> Group {
  group = small_group()
  _ = manager_of(group.ann.chain_id, "al")
  group.ann.save([10, 20, 40, 70, 60])
  group.bo.save(List.filled(11, 10))
  group
}

// The simulated relay chooses its own words, so this plays one by hand, for one mail.
fn refuse_a_recipient(reply: Str) {
  listen_at("relay", 2525)
  for (said, heard) in [("220 Ready", "EHLO"), ("250 Hello", "MAIL"), ("250 OK", "RCPT")] {
    expect write_bytes("relay", "{said}\r\n", 5s).bytes().starts_with(heard)
  }

  _ = write_bytes("relay", "{reply}\r\n", 5s)
}

test "the mail goes once a relay that refused everyone is put right, six days later" {
  play(() => {
    reply = each(
      "550 relay not permitted",
      "550 Sender verify failed",
      "550 SMTP AUTH is required for message submission",
      "553 sorry, that domain isn't in my list of allowed rcpthosts (#5.7.1)",
      "552 5.2.2 Mailbox full",
    )
    (group, since) = (three_managers(), checkpoint())
    start(["SMTP=127.0.0.1:2525"])
    listen_at("relay", 2525)
    group.close()
    for _ in 0..3 { refuse_a_recipient(reply) }

    code = reply.cut(' ').0.to_int() else panic("a reply begins with its code")
    set_peer("smtp", :status(code), optional: true)
    start(["SMTP={scenarios.mail_relay_address("smtp")}"])
    expect mailed(since, after: 6 * day).is_empty()
    set_peer("smtp", :ok)
    expect mailed(since, after: 15m) == ["al", "ann", "bo"]
  })
}

test "an address that's refused holds up no other, and has its mail if it's taken six days later" {
  play(() => {
    (group, since) = (three_managers(), checkpoint())
    answer_for_al(:status(550))
    group.close()
    expect mailed(since, after: 2s) == ["ann", "bo"]
    wait(6 * day)
    answer_for_al(:ok)
    expect mailed(since, after: 15m) == ["al", "ann", "bo"]
  })
}

test "an address that's still refused after seven days is logged and given up" {
  play(() => {
    (group, since) = (three_managers(), checkpoint())
    answer_for_al(:status(550))
    group.close()
    wait(7 * day - 1m)
    expect not since.was_logged("gave up")
    wait(day)
    expect since.was_logged("gave up")
    answer_for_al(:ok)
    expect mailed(since, after: day) == ["ann", "bo"]
  })
}

type Refusal = Int where 400 <= it <= 599
type Trouble = outage | refuses_everyone(Refusal) | refuses_al(Refusal)

// Three of these end just within seven days.
type Minutes = Int where 1 <= it <= 3350
data Spell { trouble: Trouble, minutes: Minutes, ends_in_crash: Bool }

fn Trouble.begin(self) {
  behavior = match self {
    :outage => Behavior { response: :down }
    :refuses_everyone(code) => Behavior { response: :status(code) }
    :refuses_al(code) => Behavior { response: :status(code), path: "al@example.com" }
  }

  set_peer_behavior("smtp", behavior, optional: true)
}

test "whatever the relay answers for seven days, each mail goes once, soon after it's put right" (
  spells: [Spell; 3],
) {
  set_time_limit(2m)
  play(() => {
    group = three_managers()
    group.ida.send(Server.quarters.open(q3))
    group.ann.save([1, 2, 3, 4, 5], q3)
    since = checkpoint()
    spells[0].trouble.begin()
    for quarter in [q3, q4] { group.close(quarter) }
    for spell in spells {
      spell.trouble.begin()
      wait(spell.minutes * 1m)
      if spell.ends_in_crash {
        kill()
        start([])
      }
    }

    set_peer("smtp", :ok)
    expect mailed(since, after: 15m) == ["al", "al", "ann", "ann", "bo"]
  })
}

test "after seven days, a mail that's only put off is still kept" {
  play(() => {
    (group, since) = (three_managers(), checkpoint())
    answer_for_al(:status(550))
    group.close()
    wait(6 * day)
    answer_for_al(:status(450))
    wait(2 * day)
    answer_for_al(:ok)
    expect mailed(since, after: 15m) == ["al", "ann", "bo"]
  })
}

test "a mail that's put off for one address goes once the relay takes it" {
  play(() => {
    (group, since) = (four_chains().group, checkpoint())
    answer_for_al(:status(450))
    group.close()
    expect mailed(since) == ["ann", "bo", "cy"]
    answer_for_al(:ok)
    expect mailed(since, after: 12m) == ["al", "ann", "bo", "cy"]
  })
}

test "a late mail goes by who manages the chain by then, and whether it has been retired" {
  play(() => {
    hotels = four_chains()
    (group, since) = (hotels.group, checkpoint())
    set_peer("smtp", :down)
    group.close()
    group.edit_chain(group.ann, is_retired: true)
    group.ida.send(Server.people.set_disabled(hotels.al.id, true))
    group.move(hotels.cy, group.bo.chain_id)
    wait(1m)
    set_peer("smtp", :ok)
    expect mailed(since, after: 12m) == ["ann", "bo"]
    expect translations(mail_to("ann", since)).is_empty()
    expect translations(mail_to("bo", since)).size == 2
  })
}

test "whatever fails, everyone is mailed if the quarter closed, and nobody if it didn't" {
  set_time_limit(3m)
  play(() => {
    (group, since) = (four_chains().group, checkpoint())
    close = group.ida.new_call(closing(group.ida))
    simulate(() => {
      _ = close.send()
      wait(1s)
    })

    wait(1h)
    for name in ["al", "ann", "bo", "cy"] {
      // A second copy has the same id, so that a mailbox can hide it.
      copies = since.outgoing_calls("MAIL {name}@example.com")
      ids = Set.of(copies.map(it => it.header("message-id")))
      expect ids.size == if group.ann.sheet().is_open { 0 } else { 1 }
    }
  })
}
