// A turn that's idle when it runs out is missed, and a member's second miss starts a break.
// turns.stet saves both.
import ./help
import ./state { State }

// Whether the question's turn has been missed, and that has yet to be saved.
pub fn is_unsaved(db: State, question_id: Str, now: Moment) -> Bool {
  claim result == has_run_out_idle(db, question_id, now)

  db.questions.get(question_id)?.is_overdue(now) == true and help.is_idle(db, question_id)
}

// Such a member's break has already begun, however late the job that saves it is.
pub fn has_unsaved_second(db: State, member_id: Str, now: Moment) -> Bool {
  claim result == has_missed_again(db, member_id, now)

  db.first_misses.has(member_id)
    and db.questions
      .all_with_key(it => it.holder_as_saved, member_id)
      .keys()
      .any(id => is_unsaved(db, id, now))
}

pub spec fn has_run_out_idle(db: State, id: Str, now: Moment) -> Bool {
  db.questions.row(id)?.turn is some(turn) and turn.ends_at <= now and help.has_idle_turn(db, id)
}

pub spec fn has_missed_again(db: State, member_id: Str, now: Moment) -> Bool {
  db.first_misses.row(member_id) is not none
    and (any id: Text {
      db.questions.row(id)?.turn?.member_id == member_id and has_run_out_idle(db, id, now)
    })
}

// Sets a member's count to zero. That's too late for a turn that has already run out, so call
// `turns.catch_up_member` first.
pub fn clear(edit db: State, member_id: Str) { db.first_misses.remove(member_id) }
