// Whether a question needs help, and who is called to give it once it's open to everyone.
import server/backend { Tx }
import ./breaks
import ./lines
import ./notices
import ./saved/question { Question }
import ./state { State }

const called_from_line = 5

pub fn is_needed(db: State, id: Str) -> Bool {
  claim result == needs_help(db, id)

  db.questions.get(id)?.status == :unanswered
    and db.replies.all_with_key(it => it.approved, id).keys().is_empty()
}

// Whether its turn's member has no reply on a question that needs help. A reply that's taken back
// leaves no row.
pub fn is_idle(db: State, id: Str) -> Bool {
  claim result == has_idle_turn(db, id)

  member_id = db.questions.get(id)?.awaited_as_saved() else return false
  replies = db.replies.all_with_key(it => it.question, id).values()
  is_needed(db, id) and not replies.any(reply => reply.author_id == member_id)
}

pub spec fn needs_help(db: State, id: Str) -> Bool {
  db.questions.row(id)?.status == :unanswered
    and not (any reply_id: Text {
      db.replies.row(reply_id) is some(reply)
        and reply.question_id == id
        and reply.review?.verdict == :approved
    })
}

pub spec fn has_idle_turn(db: State, id: Str) -> Bool {
  needs_help(db, id)
    and db.questions.row(id)?.turn is some(turn)
    and turn.ending is none
    and not turn.has_answered
    and not (any reply_id: Text {
      db.replies.row(reply_id) is some(reply)
        and reply.question_id == id
        and reply.author_id == turn.member_id
    })
}

// Call this once, in the change that opens the question.
pub fn call_if_needed(db: State, edit tx: Tx, id: Str, question: Question) {
  if not is_needed(db, id) { return }
  for member_id in to_call(db, question, notices.steward_ids(tx), tx.now) {
    notices.tell(edit tx, member_id, :open_to_all, id)
  }
}

// A steward who's near the front of the line is one of its five.
fn to_call(db: State, question: Question, stewards: [Text], now: Moment) -> Set<Text> {
  spec free = lines.line(db, question.subject_id).filter(id => may_call(db, question, id, now))
  claim every id: Text {
    result.has(id)
      == ((stewards.has(id) and may_call(db, question, id, now))
        or (any place in 0..free.size { place < 5 and free[place] == id }))
  }

  // Nobody is called to their own question or their own turn, or who should be left alone.
  claim every id in result {
    db.profiles.row(id) is some(profile)
      and id != question.asker_id
      and question.turn?.member_id != id
      and profile.wants_mail
      and not profile.is_disabled
      and breaks.in_force(db, id, now) is none
  }

  in_line = lines.line(db, question.subject_id).filter(id => may_call(db, question, id, now))
  var called = Set.of(in_line[..min(called_from_line, in_line.size)])
  for id in stewards {
    if may_call(db, question, id, now) { called.add(id) }
  }

  called
}

fn may_call(db: State, question: Question, member_id: Str, now: Moment) -> Bool {
  profile = db.profiles.get(member_id) else return false
  member_id != question.asker_id
    and question.turn?.member_id != member_id
    and profile.wants_mail
    and not profile.is_disabled
    and not breaks.is_on_one(db, member_id, now)
}
