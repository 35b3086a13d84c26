// A chain's name in mails and downloads, which don't hide stray spaces as a page does.
import test_tabs
import server/scenarios { checkpoint }
import ../share/quarter { autumn }
import ./chains { chain_named }
import ./group { Group, Manager, manager_of, small_group }
import ./main { play }
import ./results_mail { mail_to, mailed, translations }
import ./span_page { download }

with scenarios, test_tabs

// Cy manages the chain, and it and Alder have counts. Its name is saved as it's typed, as it always
// has been.
fn add_chain(group: Group, name: Str) -> Manager {
  cy = manager_of(group.ida.send(Server.chains.add(chain_named(name))), "cy")
  cy.save([0, 0, 10, 35, 35])
  group.ann.save([10, 20, 40, 70, 60])
  cy
}

test "mails and downloads give a name with no stray spaces" {
  play(() => {
    group = small_group()
    _ = add_chain(group, " Cedar   Court ")
    since = checkpoint()
    group.close()
    expect mailed(since) == ["ann", "cy"]
    expect mail_to("cy", since).header("subject") == "Cedar Court's results for Q4 2026"
    expect mail_to("cy", since).body
      .lines()
      .any(it => it.starts_with("Cedar Court had only 80 guests"))
    expect translations(mail_to("ann", since)) == ["Cedar Court: 4 on 1 to 5 (only 80 guests)"]

    tab = group.ida.open_tab("/translate?quarter={autumn}&chain={group.ann.chain_id}")
    expect download(tab, "Every mark")[2..] == ["Cedar Court|1 to 5|3|3|4|4|5"]
  })
}
