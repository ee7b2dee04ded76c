// Reads the board's mail in a scene. The subjects are typed out again, and not taken from
// notices.stet, so that a slip there is noticed.
import server/scenarios { Checkpoint, OutgoingCall, wait }

pub table Email    | subject: Str {
  accepted         | "Your answer was accepted"
  addition_unsafe  | "An addition of yours was taken down"
  another_reply    | "Your question has another reply"
  call_for_help    | "A question is open to everyone"
  dont_follow      | "Don't follow a reply that you were given"
  has_reply        | "Your question has a reply"
  needs_check      | "A reply needs a safety check"
  pause            | "We've paused your turns"
  question_changed | "A question has changed since its reply was checked"
  reminder         | "One day left on your turn"
  sent_back        | "Your reply was sent back"
  your_turn        | "It's your turn to answer"
  yours_unsafe     | "A reply of yours was taken down"
}

// Returns none for an account's mail, such as a code to join.
pub fn kind_of(sent: OutgoingCall) -> Email? {
  email = try Email.all.first_where(it => it.subject == sent.header("subject"))
  expect sent.body.lines()[0] == "{email.subject}:"
  email
}

pub fn recipient(sent: OutgoingCall) -> Text { sent.text.cut('@').0.words().list()[1] }

// Returns who was sent this email with a link to the question, in alphabetical order. With no
// question, any will do.
pub fn told(email: Email, since: Checkpoint, question_id: Text? = none) -> List<Text> {
  wait(1m)
  link = "https://app.example/questions/{question_id else ""}"
  sent = since.outgoing_calls("MAIL").filter(it => kind_of(it) == email and it.body.contains(link))
  sent.map(recipient).sorted()
}

// Returns every email that they were sent, in the table's order.
pub fn mail_to(name: Str, since: Checkpoint) -> List<Email> {
  wait(1m)
  sent = since.outgoing_calls("MAIL {name}@example.com")
  sent.map(it => kind_of(it) else panic("it isn't the board's mail")).sorted_by(it => Int(it))
}
