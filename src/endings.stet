// What ending a member's turns has to do to the saved data. Only the claims in turns.stet use this,
// and it calls none of that code, so that one mistake can't change both.
import ./misses
import ./saved/question { Question }
import ./saved/turn { Ending, Turn }
import ./state { State }

// The question as it is once any turn of this member's on it has ended.
pub spec fn released(question: Question, member_id: Str, why: Ending, now: Moment) -> Question {
  turn = question.turn else return question
  if turn.member_id != member_id or turn.ending is not none or question.status is not :unanswered {
    return question
  }

  Question {
    ..question,
    turn: Turn { ..turn, ending: if now < turn.ends_at { why } else { :timed_out } },
  }
}

// All of their turns have ended, and no other question has changed.
pub spec fn are_released(
  before: State,
  after: State,
  member_id: Str,
  why: Ending,
  now: Moment,
) -> Bool {
  every id: Text {
    after.questions.row(id) == before.questions.row(id).map(it => released(it, member_id, why, now))
  }
}

// No break has changed, and a question has only changed if their turn on it has timed out.
pub spec fn only_time_out(before: State, after: State, member_id: Str, now: Moment) -> Bool {
  identical(after.breaks, before.breaks)
    and after.questions.size() == before.questions.size()
    and (every id: Text {
      after.questions.row(id) == before.questions.row(id)
        or after.questions.row(id)
          == before.questions.row(id).map(it => released(it, member_id, :timed_out, now))
    })
}

// Their second miss has begun a break, and nothing is held for them.
pub spec fn is_paused(before: State, after: State, member_id: Str, now: Moment) -> Bool {
  are_released(before, after, member_id, :passed, now)
    and after.breaks.row(member_id) == :after_misses
    and after.first_misses.row(member_id) is none
}

// ## When a member is disabled

pub spec fn spare_other_members(before: State, after: State, member_id: Str) -> Bool {
  after.breaks.differs_only_at(before.breaks, member_id)
    and after.first_misses.differs_only_at(before.first_misses, member_id)
}

// Their turns end because they've left, unless a second miss has already passed them.
pub spec fn has_left_or_is_paused(
  before: State,
  after: State,
  member_id: Str,
  now: Moment,
) -> Bool {
  has_left_turns(before, after, member_id, now)
    or (misses.has_missed_again(before, member_id, now)
      and is_paused(before, after, member_id, now))
}

spec fn has_left_turns(before: State, after: State, member_id: Str, now: Moment) -> Bool {
  are_released(before, after, member_id, :member_left, now)
    and after.breaks.row(member_id) == before.breaks.row(member_id)
    and (after.first_misses.row(member_id) == before.first_misses.row(member_id)
      or (after.first_misses.row(member_id) is some(id)
        and before.questions.row(id)?.turn?.member_id == member_id
        and misses.has_run_out_idle(before, id, now)))
}

// A second miss pauses them, and a first is counted.
pub spec fn count_any_miss(before: State, after: State, member_id: Str, now: Moment) -> Bool {
  (if misses.has_missed_again(before, member_id, now) { is_paused(before, after, member_id, now) })
    and (if before.first_misses.row(member_id) is none {
      every id: Text {
        if before.questions.row(id)?.turn?.member_id == member_id
            and misses.has_run_out_idle(before, id, now) {
          after.first_misses.row(member_id) == id
        }
      }
    })
}
