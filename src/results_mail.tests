// The mail that closing a quarter sends. The expected figures were worked out by hand.
import tasks
import test_tabs { css }
import server/scenarios { OutgoingCall, checkpoint, kill, start, wait }
import ../share/quarter { q3, q4 }
import ../share/tally { Count }
import ./helpers/accounts { invited }
import ./helpers/group { closing, four_chains, small_group }
import ./helpers/inbox { mail_to, mailed, translations }
import ./main { play }
import ./quarters

with scenarios, test_tabs

fn links(sent: OutgoingCall) -> List<Text> {
  sent.body.lines().filter_map(it => Text(try it.strip_prefix("https://app.example")))
}

test "each manager of a chain that has counts gets a mail of their own, which links to Translate" {
  play(() => {
    (group, since) = (four_chains().group, checkpoint())
    office = group.ida.open_tab("/quarters/{q4}")
    office.click("Close the quarter")
    expect office.has_text(css("dialog"), "Managers will be emailed their results.")
    office.click("Close it for good")
    expect mailed(since) == ["al", "ann", "bo", "cy"]
    for name in ["al", "ann", "bo", "cy"] {
      sent = mail_to(name, since)
      for other in ["al", "ann", "bea", "bo", "cy", "di", "ida"] {
        expect sent.contains("{other}@example.com") == (other == name)
      }
    }

    sent = mail_to("ann", since)
    expect sent.header("subject") == "Alder's results for Q4 2026"
    expect sent.header("content-type").starts_with("text/plain")
    expect sent.contains("Alder had 200 guests, with an average of 3.75 on 1 to 5.")
    expect sent.contains("mark was 4, with 35.0% below, 35.0% at and 30.0% above.")
    expect translations(sent) == ["Birch: 8 on 0 to 10", "Cedar: 2 on 1 to 3 (only 80 guests)"]
    expect not sent.contains("Dogwood") and mail_to("al", since).body == sent.body

    link = links(sent)
    expect link == ["/translate?quarter=2026-Q4&chain={group.ann.chain_id}&mark=4"]

    // Bo's Translate would otherwise begin at Birch.
    tab = each(group.ann.client, group.bo.client).open_tab(link[0])
    expect tab.is_visible("4 of 5 at Alder") and tab.value("First quarter") == "2026-Q4"
    expect tab.texts(css(".picker dd")) == ["35.0%", "35.0%", "30.0%"]
    expect tab.texts(css(".equivalent")) == ["4 of 5", "8 of 10", "2 of 3"]
  })
}

test "a mail has the figures that its link shows, whatever the counts" (
  alder: [Count; 5],
  birch: [Count; 11],
) {
  set_time_limit(2m)
  if alder.sum() == 0 or birch.sum() == 0 { return }
  play(() => {
    (group, since) = (small_group(), checkpoint())
    group.ann.save(alder.map(it => Int(it)))
    group.bo.save(birch.map(it => Int(it)))
    group.close()
    expect mailed(since) == ["ann", "bo"]
    sent = mail_to("bo", since)
    tab = group.bo.client.open_tab(links(sent)[0])
    [guests, _, _, average, ..] =
      tab.texts(css(".totals-line"))[0].words().list() else panic("no average")
    [below, at, above] = tab.texts(css(".picker dd")) else panic("no shares")
    [at_alder, at_birch] = tab.texts(css(".equivalent b")) else panic("no marks")
    expect sent.contains(" {guests} guest") and sent.contains("an average of {average} on")
    expect sent.contains("was {at_birch}, with {below} below, {at} at and {above} above.")
    expect translations(sent)[0].starts_with("Alder: {at_alder} on 1 to 5")
    expect sent.body.split_text("only ").list().size - 1 == tab.count(css(".equivalents .status"))
  })
}

test "a tie goes to the lower mark, and a chain is flagged with 80 guests but not with 100" {
  play(() => {
    (group, since) = (four_chains().group, checkpoint())
    group.close()
    wait(1m)
    sent = mail_to("cy", since)
    expect sent.contains("Cedar had only 80 guests, with an average of 2.31 on 1 to 3.")
    expect sent.contains("mark was 2, with 12.5% below, 43.8% at and 43.8% above.")
    expect translations(sent) == ["Alder: 3 on 1 to 5", "Birch: 7 on 0 to 10"]
    expect mail_to("bo", since).contains("Birch had 100 guests")
  })
}

test "only the close that succeeds sends mail, and that has the corrected counts" {
  play(() => {
    (group, since) = (four_chains().group, checkpoint())
    from_old_screen = closing(group.ida)
    group.bo.save([0, 0, 0, 0, 0, 0, 0, 10, 10, 20, 60])
    expect group.ida.send(from_old_screen) fails e and e.message.contains("have just changed")
    expect mailed(since).is_empty()

    // The page sends this close twice, since its reply is lost.
    tab = group.ida.open_tab("/quarters/{q4}")
    tab.click("Close the quarter")
    tab.set_network(:lost_reply(1))
    tab.click("Close it for good")
    expect mailed(since) == ["al", "ann", "bo", "cy"]
    expect translations(mail_to("ann", since))[0] == "Birch: 10 on 0 to 10"
    sent = mail_to("bo", since)
    expect sent.contains("an average of 9.30 on") and sent.contains("commonest mark was 10,")
    expect translations(sent) == ["Alder: 4 on 1 to 5", "Cedar: 3 on 1 to 3 (only 80 guests)"]

    expect group.close() fails e and e.message == "Q4 2026 has already been closed."
    kill()
    start([])
    expect mailed(since, after: 1h) == ["al", "ann", "bo", "cy"]
  })
}

test "if two analysts close a quarter at once, each manager gets one mail" {
  play(() => {
    group = four_chains().group
    analysts = [group.ida, invited("ivo", :analyst).0]
    (racers, since) = (analysts.map(it => it.new_call(closing(it))), checkpoint())
    simulate(only: [], () => {
      expect tasks.map_index(2, i => racers[i].send()).count(it => it.status() < 300) == 1
    })

    expect mailed(since) == ["al", "ann", "bo", "cy"]
  })
}

test "a chain that reported alone is told that no other has counts" {
  play(() => {
    (group, since) = (four_chains().group, checkpoint())
    group.ida.send(Server.quarters.open(q3))
    group.ann.save([0, 0, 10, 20, 10], q3)
    group.close(quarter: q3)
    expect mailed(since) == ["al", "ann"]
    sent = mail_to("ann", since)
    expect sent.header("subject") == "Alder's results for Q3 2026"
    expect sent.contains("Alder had only 40 guests, with an average of 4.00 on 1 to 5.")
    expect sent.contains("mark was 4, with 25.0% below, 50.0% at and 25.0% above.")
    expect sent.contains("No other chain has counts for Q3 2026.") and translations(sent).is_empty()
  })
}

test "a retired chain's managers are mailed nothing of another chain's" {
  play(() => {
    (group, since) = (four_chains().group, checkpoint())
    group.edit_chain(group.ann, is_retired: true)
    group.close()
    expect mailed(since) == ["al", "ann", "bo", "cy"]
    sent = mail_to("ann", since)
    expect sent.contains("Alder had 200 guests")
    expect sent.contains("You can't compare the chains, because yours has been retired.")
    expect not sent.contains("Birch") and not sent.contains("Cedar")
    expect translations(mail_to("cy", since))[0] == "Alder: 3 on 1 to 5"
  })
}

test "a site that isn't set up for mail promises none, and sends none once it has been" {
  play(() => {
    group = four_chains().group
    working: List<Text> = [
      "SMTP={scenarios.mail_relay_address("smtp")}",
      "MAIL_FROM=app@example.com",
      "SITE_URL=https://app.example",
    ]

    start([each("SMTP=", "MAIL_FROM=", "SITE_URL=")])
    (tab, since) = (group.ida.open_tab("/quarters/{q4}"), checkpoint())
    tab.click("Close the quarter")
    expect tab.has_text(css("dialog"), "can't be reopened") and not tab.screen().contains("mail")
    tab.click("Close it for good")
    expect not group.ann.sheet().is_open

    // Only the quarter that's closed afterward is mailed.
    start(working)
    group.ida.send(Server.quarters.open(q3))
    group.bo.save(List.filled(11, 1), q3)
    group.close(quarter: q3)
    expect mailed(since, after: 1h) == ["bo"]
    expect mail_to("bo", since).header("subject") == "Birch's results for Q3 2026"
  })
}
