// The email to a member who has done nothing with the first day of their turn.
import server/backend { Tx }
import server/jobs
import ./help
import ./notices
import ./saved/turn { Turn, last_day }
import ./state { database, State }

pub fn send_when_due() {
  jobs.when_due(database, db => db.questions.times(it => it.reminders), remind)
}

fn remind(edit db: State, edit tx: Tx, id: Str) {
  spec offered = (old db).questions.row(id)?.turn
  claim if offered is some(was) {
    (notices.tell(_, was.member_id, :one_day_left, id) called)
      == (not was.is_past_reminding
        and was.ends_at - 24h <= old tx.now < was.ends_at
        and help.has_idle_turn(old db, id))
  }

  claim if notices.tell called { db.questions.row(id)?.turn?.is_past_reminding == true }

  var question = db.questions.get(id) else panic("a row that's due is there")
  turn = question.turn else panic("only a turn has a reminder")
  if turn.is_past_reminding or tx.now < turn.ends_at - last_day { return }
  if is_wanted(db, id, tx.now) { notices.tell(edit tx, turn.member_id, :one_day_left, id) }
  question.turn = Turn { ..turn, is_past_reminding: true }
  db.questions.put(id, question)
}

// This is asked again as the mail is sent, since that may be long after it was queued.
pub fn is_wanted(db: State, id: Str, now: Moment) -> Bool {
  db.questions.get(id)?.holder_by_clock(now) is not none and help.is_idle(db, id)
}
