// Who may see and do what. Each `…_refusal` says why the caller may not do something, or gives none
// if they may. Queries ask them too, so the page offers just what the server would allow.
import calls
import server/backend { Tx, User }
import ./roles
import ./saved/question { Question }
import ./saved/subject { Subject }
import ./state { State }

// Who is calling, and when. Only this module can make one.
pub check Caller { pub readonly id: Text, pub readonly is_steward: Bool, pub readonly now: Moment }

pub fn reader(user: User, now: Moment) -> Caller {
  Caller { id: user.id, is_steward: roles.is_steward(user.role), now }
}

pub fn writer(tx: Tx) -> Caller {
  Caller { id: tx.user_id, is_steward: roles.is_steward(tx.role), now: tx.now }
}

pub fn enforce(refusal: Str?) {
  if refusal is some(reason) { fail calls.forbidden(reason) }
}

// ## Subjects and questions
// Every member may read all of these.

pub fn find_subject(db: State, id: Str) -> Subject {
  db.subjects.get(id) else fail calls.not_found("There's no such subject.")
}

pub fn find_question(db: State, id: Str) -> Question {
  db.questions.get(id) else fail calls.not_found("There's no such question.")
}

fn closed_refusal(question: Question) -> Str? {
  match question.status {
    :unanswered => none
    :withdrawn => "This question has been withdrawn."
  }
}

pub fn withdraw_refusal(caller: Caller, question: Question) -> Str? {
  if caller.id != question.asker_id and not caller.is_steward {
    return "Only the asker or a steward can withdraw a question."
  }

  closed_refusal(question)
}
