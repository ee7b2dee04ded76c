// Whether a question needs help, and who is called to give it once it's open to everyone.
import server/backend { Tx }
import ./breaks
import ./lines
import ./notices
import ./saved/question { Question }
import ./state { State }

const called_from_line = 5

pub fn is_needed(db: State, id: Str) -> Bool {
  db.questions.get(id)?.status == :unanswered
    and db.replies.all_with_key(it => it.approved, id).keys().is_empty()
}

// Whether its turn's member has no reply on a question that needs help. A reply that's taken back
// leaves no row.
pub fn is_idle(db: State, id: Str) -> Bool {
  member_id = db.questions.get(id)?.awaited() else return false
  replies = db.replies.all_with_key(it => it.question, id).values()
  is_needed(db, id) and not replies.any(reply => reply.author_id == member_id)
}

// Call this once, in the change that opens the question.
pub fn call_if_needed(db: State, edit tx: Tx, id: Str, question: Question) {
  if not is_needed(db, id) { return }
  for member_id in to_call(db, question, notices.steward_ids(tx), tx.now) {
    notices.tell(edit tx, member_id, :open_to_all, id)
  }
}

// A steward who's near the front of the line is one of its five.
fn to_call(db: State, question: Question, stewards: [Text], now: Moment) -> Set<Text> {
  in_line = lines.line(db, question.subject_id).filter(id => may_call(db, question, id, now))
  var called = Set.of(in_line[..min(called_from_line, in_line.size)])
  for id in stewards {
    if may_call(db, question, id, now) { called.add(id) }
  }

  called
}

fn may_call(db: State, question: Question, member_id: Str, now: Moment) -> Bool {
  profile = db.profiles.get(member_id) else return false
  member_id != question.asker_id
    and question.turn?.member_id != member_id
    and profile.wants_mail
    and not profile.is_disabled
    and not breaks.is_on_one(db, member_id, now)
}
