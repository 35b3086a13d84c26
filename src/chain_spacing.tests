// A chain's name in mails and downloads, which don't hide stray spaces as a page does.
import test_tabs
import unicode
import server/scenarios { checkpoint }
import ../share/quarter { q3, q4 }
import ./helpers/blanks { Blank }
import ./helpers/group { add_chain, chain_named, Group, Manager, small_group }
import ./helpers/inbox { mail_to, mailed, translations }
import ./helpers/screens { download, translate_link }
import ./main { play }
import ./quarters

with scenarios, test_tabs

// Cy manages the chain, and it and Alder have counts.
fn report_with_name(group: Group, name: Str) -> Manager {
  cy = add_chain(group.ida, chain_named(name), "cy")
  cy.save([0, 0, 10, 35, 35])
  group.ann.save([10, 20, 40, 70, 60])
  cy
}

test "mails and downloads give a name with no stray spaces" {
  play(() => {
    group = small_group()
    _ = report_with_name(group, " Cedar   Court ")
    since = checkpoint()
    group.close()
    expect mailed(since) == ["ann", "cy"]
    expect mail_to("cy", since).header("subject") == "Cedar Court's results for Q4 2026"
    expect mail_to("cy", since).body
      .lines()
      .any(it => it.starts_with("Cedar Court had only 80 guests"))
    expect translations(mail_to("ann", since)) == ["Cedar Court: 4 on 1 to 5 (only 80 guests)"]

    tab = group.ida.open_tab(translate_link(group, q4))
    expect download(tab, "Every mark")[2..] == ["Cedar Court|1 to 5|3|3|4|4|5"]
  })
}

test "a download keeps a name's invisible characters, and a mail only those that it can send" {
  play(() => {
    (group, name) = (small_group(), "Ce\u{200d}dar\u{200e} Inns\u{1}")
    _ = report_with_name(group, name)
    since = checkpoint()
    group.close()
    expect mailed(since) == ["ann", "cy"]
    expect translations(mail_to("ann", since))
      == ["Ce\u{200d}dar Inns: 4 on 1 to 5 (only 80 guests)"]
    tab = group.ida.open_tab(translate_link(group, q4))
    expect download(tab, "Every mark")[2..] == ["{name}|1 to 5|3|3|4|4|5"]
  })
}

type Padding = List<Blank> where it.size <= 3

fn spelled(padding: Padding) -> Text { padding.map(it => it.text()).join("") }

// What a reader sees of a text.
fn seen(text: Str) -> Text {
  var shown = ""
  for char in text.chars {
    if not unicode.is_default_ignorable(char) { shown.push_char(char) }
  }

  shown
}

// Every mail for Q4, a span's download from Cy's chain, and one quarter's from Alder.
fn all_that_is_sent(name: Str) -> List<Text> {
  var sent = List<Text>()
  play(() => {
    group = small_group()
    (cy, since) = (report_with_name(group, name), checkpoint())
    group.ida.send(Server.quarters.open(q3))
    group.close()
    for to in mailed(since) {
      mail = mail_to(to, since)
      sent.append([mail.header("subject"), mail.body.cut_text("https:").0])
    }

    tab = group.ida.open_tab("/account")
    for (first, manager) in [(q3, cy), (q4, group.ann)] {
      tab.visit("/translate?quarter={first}&last={q4}&chain={manager.chain_id}")
      sent.append(download(tab, "Over time"))
    }
  })

  sent.map(seen)
}

test "however a name is spaced, mails and downloads read as they do for the plain name" (
  before: Padding,
  within: Padding,
  after: Padding,
) {
  set_time_limit(2m)
  name: Text = "{spelled(before)}Cedar{spelled(within)} Court{spelled(after)}"
  expect all_that_is_sent(name) == all_that_is_sent("Cedar Court")
}
