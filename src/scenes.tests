// The steps that many scenes share. They call the server as the page would.
import calls { Edit, ExportCall, Seen }
import server/scenarios { TestClient, wait }
import ./account { Preferences, UserName, joined, signed_in }
import ./board { Filter, Search, Shelf }
import ./breaks
import ./follow_ups
import ./people { invited }
import ./saved/question { Title }
import ./saved/reply { Note, ReplyText, Verdict }
import ./saved/turn_break { Days }
import ./subjects
import ./questions
import ./replies
import ./reviews
import ./threads

pub data Cast {
  admin: TestClient,
  sam: TestClient,
  sam_id: Text,
  ann: TestClient,
  bo: TestClient,
  cy: TestClient,
}

// Gives a new board the stewards Admin and Sam, and the members Ann, Bo and Cy.
pub fn full_cast() -> Cast {
  (admin, (sam, sam_id)) = (signed_in("admin"), invited("Sam", :steward))
  Cast { admin, sam, sam_id, ann: joined("Ann"), bo: joined("Bo"), cy: joined("Cy") }
}

pub fn subject_id(member: TestClient, name: Str) -> Text {
  found = member.send(Server.subjects.list()).filter(subject => subject.name == name)
  found[0].id
}

// Returns the question's id.
pub fn ask(asker: TestClient, title: Title = "How do I focus?", on: Str = "Focusing") -> Text {
  asker.send(Server.questions.ask(subject_id(asker, on), title, ""))
}

// Returns the reply's id.
pub fn reply_to(author: TestClient, question_id: Str, text: ReplyText = "Like this") -> Text {
  author.send(Server.replies.send(question_id, text))
}

pub fn deciding(
  reply_id: Str,
  verdict: Verdict,
  note: Note = "",
  additions_seen: Int = 0,
) -> ExportCall<()> {
  Server.reviews.decide(reply_id, Seen.of(additions_seen), verdict, note)
}

// Returns the call that takes down the question's first addition.
pub fn taking_down(reader: TestClient, question_id: Str, reason: Note) -> ExportCall<()> {
  added = reader.send(Server.threads.one(question_id)).follow_ups
  Server.follow_ups.take_down(question_id, added[0].id, reason)
}

// Has the helper reply, the admin approve that, and the asker accept it.
pub fn answer(helper: TestClient, asker: TestClient, question_id: Str) {
  reply_id = reply_to(helper, question_id)
  signed_in("admin").send(deciding(reply_id, :approved))
  asker.send(Server.questions.accept(reply_id))
}

// Puts the member at the front of a line, by having the admin answer a question of theirs.
pub fn get_help(member: TestClient, on: Str = "Focusing") {
  answer(signed_in("admin"), member, ask(member, "Where do I start?", on))
}

// Returns Ann, Bo and Cy, on a board whose Focusing line is Ann and then Cy, and that has no mail
// left to send.
pub fn ann_then_cy() -> (TestClient, TestClient, TestClient) {
  (ann, bo, cy) = (joined("ann"), joined("bo"), joined("cy"))
  get_help(cy)
  get_help(ann)
  wait(1m)
  (ann, bo, cy)
}

// Returns the name of the member who was offered the question, or "everyone".
pub fn offered_to(reader: TestClient, question_id: Str) -> Text {
  reader.send(Server.threads.one(question_id)).turn?.member.name else "everyone"
}

pub fn goes_to(asker: TestClient, on: Str = "Focusing") -> Text {
  offered_to(asker, ask(asker, on: on))
}

pub fn take_break(member: TestClient, days: Days? = none) {
  expect member.send(Server.breaks.begin(days, true)) == :started
}

// Returns the text of each reply that the member can read.
pub fn readable(member: TestClient, question_id: Str) -> List<Text> {
  member.send(Server.threads.one(question_id)).replies.filter_map(shown => shown.text)
}

// Returns what the member is told when the call is refused, or "" if it works.
pub fn refusal<T: Owned>(member: TestClient, call: ExportCall<T>) -> Text {
  _ = member.send(call) catch error { return "{error.message}" }
  ""
}

// Returns the call that saves their account's form, with whatever isn't given left as it is.
pub fn saving_account(
  member: TestClient,
  name: UserName? = none,
  wants_mail: Bool? = none,
) -> ExportCall<Preferences> {
  me = member.send(Server.account.me())
  was = Preferences { name: me.name, wants_mail: me.wants_mail }
  edited = Preferences { name: name else was.name, wants_mail: wants_mail else was.wants_mail }
  Server.account.update(Edit.of(was, edited))
}

pub fn turn_mail_off(member: TestClient) {
  _ = member.send(saving_account(member, wants_mail: false))
}

// Returns the title of each question that the board lists, and whose reply it was found in if it
// says so.
pub fn found(reader: TestClient, search: Search = "", shelf: Shelf = :latest) -> List<Text> {
  reader.send(Server.board.list(Filter { shelf, search }, "")).questions.map(it => {
    if it.found_in_reply_by is some(author) { "{it.title}, by {author.name}" } else { it.title }
  })
}
