// Reading the mail that a scene has sent.
import server/scenarios { Checkpoint, last_as_reply, wait }

// The lines of the newest mail to someone, if they've had one.
pub fn mail_to(name: Str, since: Checkpoint) -> List<Text> {
  wait(1m)
  sent = since.outgoing_calls("MAIL {name}@example.com")
  if sent.is_empty() { return [] }
  last_as_reply(sent).body.lines().filter(line => not line.is_blank()).map(line => Text(line))
}

pub fn count_mails(name: Str, headline: Str, since: Checkpoint) -> Int {
  since.outgoing_calls("MAIL {name}@example.com").count(it => it.contains(headline))
}
