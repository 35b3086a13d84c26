// Reading the results that were mailed since a checkpoint.
import server/scenarios { Checkpoint, OutgoingCall, wait }

// Waits, and then names everyone who has been mailed, once for each mail.
pub fn mailed(since: Checkpoint, after: Duration = 1m) -> List<Text> {
  wait(after)
  since.outgoing_calls("MAIL").map(it => Text(it.header("to").cut('@').0.trim_prefix("<"))).sorted()
}

pub fn mail_to(name: Str, since: Checkpoint) -> OutgoingCall {
  [only] = since.outgoing_calls("MAIL {name}@example.com") else panic("{name} hasn't one mail")
  only
}

// The lines for the other chains.
pub fn translations(sent: OutgoingCall) -> List<Text> {
  sent.body.lines().filter(it => it.contains(": ")).map(it => Text(it))
}
