// Mails the managers their results. Closing a quarter only queues a job for each, in the same
// change, so it never waits for the relay, and a restart loses nothing.
import error
import json { Json }
import smtp
import server/backend { Tx }
import server/jobs
import server/mail
import ../share/quarter { Quarter }
import ./mail_settings
import ./mail_settings { Mailer }
import ./results
import ./results { Results }
import ./state { database, State }

// A job holds no counts. They're read at each try, since what its manager may see can change.
data Wanted { manager_id: Text, quarter: Quarter, chain_id: Text }

Wanted is Json { is_saved = true }

data ResultMails {}

ResultMails is jobs.Queue {
  name = "result mails"
  Value = Wanted
}

// Queues a mail for each manager of these chains who has accepted their invitation.
pub fn queue(db: State, edit tx: Tx, quarter: Quarter, chain_ids: Set<Text>) {
  if not mail_settings.can_send() { return }
  for row in db.managers.all() {
    (manager_id, chain_id) = (row.key(), row.value())
    if chain_ids.has(chain_id) and tx.members.get(manager_id)?.invited == false {
      ResultMails {}.add(edit tx, manager_id, Wanted { manager_id, quarter, chain_id })
    }
  }
}

// Each manager is a peer with one try at a time, so an address that the relay hangs on, or answers
// as if it were busy, holds up no other.
const retrying = jobs.Options { give_up: :not_ever, max_concurrent: 8, max_concurrent_per_owner: 1 }

// Runs until the server stops. `account_mail.send_links` logs what's wrong with the settings.
pub fn send_queued() {
  (mailer, site_url) = mail_settings.read() catch _ { return }
  ResultMails {}.run_calls(
    database,
    :peer_per_owner,
    job => send(mailer, site_url, job),
    options: retrying,
  )
}

// If this fails, it's called again later.
fn send(mailer: Mailer, site_url: Href, job: jobs.Job<Wanted>) {
  found = results_now(job.value) else return
  member = database.members().get(job.value.manager_id) else return
  address = smtp.Address.parse_international(member.name)
    else fail refusal(job, error.other("a manager's address can't be mailed"))

  message = smtp.Mail {
    sender: smtp.Mailbox { name: "", address: mailer.sender },
    to: [smtp.Mailbox { name: "", address }],
    subject: found.subject(),
    text: found.text(site_url),
  }

  verdict = mail.try_send_smtp(mailer.relay, job.idempotency_key, message)
  if verdict is :give_up(reason, _) { fail refusal(job, reason) }
  jobs.require_sent(verdict)
}

// A relay that's wrongly set up can answer just as it would for a bad address.
const grace_period = 7 * 24h

// The queue waits out an outage of any length, but a refusal only until the grace period is over.
// That runs from the closing, which is when the job was added.
fn refusal(job: jobs.Job<Wanted>, take reason: error.Error) -> error.Error {
  if Clock.now() - job.added_at < grace_period { reason } else { jobs.give_up(reason) }
}

fn results_now(wanted: Wanted) -> Results? {
  results.for_manager(database.state(), wanted.manager_id, wanted.quarter, wanted.chain_id)
}
