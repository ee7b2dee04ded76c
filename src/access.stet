// Who may see and do what. Each `…_refusal` says why the caller may not do something, or gives none
// if they may. Queries ask them too, so the page offers just what the server would allow.
import calls
import server/backend { Staff, Tx, User }
import server/private_rows
import ./roles
import ./saved/question { Addition, Question }
import ./saved/reply { Reply, Verdict }
import ./saved/subject { Subject }
import ./showing
import ./state { State }

// Who is calling, and when. Only this module can make one.
pub check Caller { pub readonly id: Text, pub readonly is_steward: Bool, pub readonly now: Moment }

pub fn reader(user: User, now: Moment) -> Caller {
  Caller { id: user.id, is_steward: roles.is_steward(user.role), now }
}

pub fn staff_reader(staff: Staff, now: Moment) -> Caller {
  Caller { id: staff.id, is_steward: roles.is_steward(staff.role), now }
}

pub fn writer(tx: Tx) -> Caller {
  Caller { id: tx.user_id, is_steward: roles.is_steward(tx.role), now: tx.now }
}

pub fn enforce(refusal: Literal?) {
  if refusal is some(reason) { fail calls.forbidden(reason) }
}

// Whether the daily limits apply to the caller, and count what they post.
pub fn is_limited(caller: Caller) -> Bool { not caller.is_steward }

// ## Subjects and questions
// Every member may read all of these.

pub fn find_subject(db: State, id: Str) -> Subject {
  db.subjects.get(id) else fail calls.not_found("There's no such subject.")
}

pub fn find_question(db: State, id: Str) -> Question {
  db.questions.get(id) else fail calls.not_found("There's no such question.")
}

fn closed_refusal(question: Question) -> Literal? {
  match question.status {
    :unanswered => none
    :answered(_) => "This question has already been answered."
    :withdrawn => "This question has been withdrawn."
  }
}

pub fn withdraw_refusal(caller: Caller, question: Question) -> Literal? {
  if caller.id != question.asker_id and not caller.is_steward {
    return "Only the asker or a steward can withdraw a question."
  }

  closed_refusal(question)
}

pub fn pass_refusal(caller: Caller, question: Question) -> Literal? {
  if question.turn?.member_id != caller.id { return "It isn't your turn on this question." }
  if question.holder_by_clock(caller.now) is not none { return none }
  closed_refusal(question) else "Your turn is over, so this question is already open to everyone."
}

// ## Additions

pub fn addition_refusal(db: State, caller: Caller, question_id: Str) -> Literal? {
  question = find_question(db, question_id)
  if caller.id != question.asker_id { return "Only the asker can add to a question." }
  if closed_refusal(question) is some(reason) { return reason }
  if db.additions.count_under(question_id) >= 10 {
    return "You've added to this question ten times. It may be time to ask a new one."
  }

  none
}

// Returns the addition's words, if the caller may read them.
pub fn read_addition(caller: Caller, question: Question, added: Addition) -> Text? {
  claim result == showing.added_words(caller.id, caller.is_steward, question, added)

  is_asker_or_steward = caller.is_steward or caller.id == question.asker_id
  if is_asker_or_steward or added.take_down is none { added.words() } else { none }
}

pub fn addition_take_down_refusal(caller: Caller, added: Addition) -> Literal? {
  if not caller.is_steward { return "Only a steward can take an addition down." }
  if added.take_down is not none { return "This addition has already been taken down." }
  none
}

// ## Replies

// Its words can only be read by `read_reply`.
pub fn find_reply(db: State, id: Str) -> Reply {
  db.replies.get(id) else fail calls.not_found("Its author has taken that reply back.")
}

// `note` is the steward's.
pub data Words { text: Text?, note: Text }

// Returns as much of a reply as the caller may read.
pub fn read_reply(db: State, caller: Caller, reply: Reply) -> Words? {
  spec verdict = reply.review?.verdict
  spec needs_approval = db.questions.row(reply.question_id)?.asker_id == caller.id
    or (caller.id != reply.author_id and not caller.is_steward)

  // The asker and other members only ever get the text of a reply that stands approved.
  claim if needs_approval and result is some(words) and words.text is not none {
    verdict == :approved
  }

  claim if needs_approval and (verdict is none or verdict == :sent_back) { result is none }

  // These fix the whole result, so it can't depend on words that the caller may not read.
  claim if showing.is_well_formed(db, reply) {
    (result is not none) == showing.may_know_of(db, caller.id, caller.is_steward, reply)
  }

  claim if result is some(words) {
    showing.are_right_words(db, caller.id, caller.is_steward, reply, words.text, words.note)
  }

  question = try db.questions.get(reply.question_id)
  key = private_rows.read_as(reply.author_id)
  text: Text = try reply.text.read(key)
  note: Text = if reply.review is some(review) { try review.note.read(key) } else { "" }
  reads_unapproved =
    caller.id != question.asker_id and (caller.is_steward or caller.id == reply.author_id)
  if reads_unapproved or reply.is_approved() { return Words { text, note } }
  if reply.review?.verdict == :taken_down { Words { text: none, note } } else { none }
}

pub fn reply_refusal(db: State, caller: Caller, question_id: Str) -> Literal? {
  question = find_question(db, question_id)
  if closed_refusal(question) is some(reason) { return reason }
  if caller.id == question.asker_id { return "You can't reply to your own question." }
  if question.holder_by_clock(caller.now) is some(holder)
      and holder != caller.id
      and not caller.is_steward {
    return "It's someone else's turn. You can reply if they pass, or once their two days are up."
  }

  unchecked = db.replies.all_with_key(it => it.unchecked, question_id).values()
  if unchecked.any(reply => reply.author_id == caller.id) {
    return "Your reply is with a steward. You can write another once it's been checked."
  }

  none
}

pub fn take_back_refusal(caller: Caller, reply: Reply) -> Literal? {
  if caller.id != reply.author_id { return "That isn't your reply." }
  if reply.review is not none { return "A steward has already checked this reply." }
  none
}

pub fn accept_refusal(caller: Caller, question: Question, reply: Reply) -> Literal? {
  if caller.id != question.asker_id { return "Only the asker can accept an answer." }
  if not reply.is_approved() { return "That reply doesn't have a steward's approval." }
  closed_refusal(question)
}

pub fn verdict_refusal(
  caller: Caller,
  question: Question,
  reply: Reply,
  verdict: Verdict,
) -> Literal? {
  if not caller.is_steward { return "Only a steward can check a reply." }
  if caller.id == question.asker_id {
    return "This is your own question, so another steward has to check its replies."
  }

  if question.status is :withdrawn and reply.review is none { return closed_refusal(question) }
  step_refusal(reply.review?.verdict, verdict)
}

table step_refusal(earlier: Verdict?, next: Verdict) -> Literal? {
  none            | :approved or :sent_back => none
  some(:approved) | :taken_down             => none
  _               | :taken_down             => "This reply isn't on the board, so it can't be taken down."
  _               | _                       => "A steward has already checked this reply."
}
