// What can happen to a turn. Each way that it ends opens the question to everyone.
import server/backend { Tx }
import server/jobs
import ./access
import ./saved/question { Question }
import ./saved/turn { Ending }
import ./state { database, State }

export mutation pass(edit db: State, edit tx: Tx, id: Text) {
  question = access.find_question(db, id)
  access.enforce(access.pass_refusal(access.writer(tx), question))
  db.questions.put(id, with_ending(question, :passed))
}

// Once a member's reply to the question that they were offered is approved, they're free for
// another.
pub fn note_answer(edit db: State, question_id: Str, author_id: Str) {
  _ = db.questions.update(question_id, question => {
    if edit question.turn is some(turn) and turn.member_id == author_id { turn.has_answered = true }
  })
}

// Someone whose account has been disabled can't answer, so the asker needn't wait for them.
// No more than one question is ever waiting for a member.
pub fn release(edit db: State, member_id: Str, now: Moment) {
  held = db.questions.all_with_key(it => it.holder, member_id).to_list()
  (id, question) = held.first_where(((_, it)) => it.waits_for(member_id, now)) else return
  db.questions.put(id, with_ending(question, :member_left))
}

// A turn is over at its time even if this is late, since every check reads the clock. Saving the
// ending is what refreshes the screens that are open.
pub fn time_out_when_due() {
  jobs.when_due(database, db => db.questions.times(it => it.turn_ends), time_out)
}

fn time_out(edit db: State, edit tx: Tx, id: Str) {
  question = db.questions.get(id) else panic("a row that's due is there")
  if question.turn is some(turn) and turn.ending is none and turn.ends_at <= tx.now {
    db.questions.put(id, with_ending(question, :timed_out))
  }
}

fn with_ending(take question: Question, ending: Ending) -> Question {
  if edit question.turn is some(turn) { turn.ending = ending }
  question
}
