// A turn that's idle when it runs out is missed, and a member's second miss starts a break.
import server/backend { Tx }
import ./breaks
import ./help
import ./notices
import ./state { State }
import ./turns

// Whether the question's turn has been missed, and that has yet to be saved.
pub fn is_unsaved(db: State, question_id: Str, now: Moment) -> Bool {
  claim result == has_run_out_idle(db, question_id, now)

  db.questions.get(question_id)?.is_overdue(now) == true and help.is_idle(db, question_id)
}

// Such a member's break has already begun, however late the job that saves it is.
pub fn has_unsaved_second(db: State, member_id: Str, now: Moment) -> Bool {
  claim result == has_missed_again(db, member_id, now)

  db.first_misses.has(member_id)
    and db.questions
      .all_with_key(it => it.holder, member_id)
      .keys()
      .any(id => is_unsaved(db, id, now))
}

pub spec fn has_run_out_idle(db: State, id: Str, now: Moment) -> Bool {
  db.questions.row(id)?.turn is some(turn) and turn.ends_at <= now and help.has_idle_turn(db, id)
}

pub spec fn has_missed_again(db: State, member_id: Str, now: Moment) -> Bool {
  db.first_misses.row(member_id) is not none
    and (any id: Text {
      db.questions.row(id)?.turn?.member_id == member_id and has_run_out_idle(db, id, now)
    })
}

pub fn count(edit db: State, edit tx: Tx, member_id: Str, question_id: Str) {
  if not db.first_misses.has(member_id) { return db.first_misses.put(member_id, question_id) }
  breaks.start_for(edit db, edit tx, member_id, :after_misses)
  notices.tell(edit tx, member_id, :paused, question_id)
}

// Sets the caller's count to zero, which is too late for a turn that has already run out.
pub fn clear(edit db: State, edit tx: Tx) {
  member_id = copy tx.user_id
  turns.end_overdue(edit db, edit tx, member_id)
  db.first_misses.remove(member_id)
}
