// The rules that every change to the saved data has to follow. Each compares the State before a
// change with the State after it. `State.rules` names them, and has them proved.
import server/saved_state { Tx }
import ./lines
import ./misses
import ./roles { Role }
import ./saved/post_times { PostTimes }
import ./saved/profile { name_key }
import ./saved/question { Addition, Question }
import ./saved/reply { Reply }
import ./saved/turn { Turn }
import ./state { State }

// ## Members and subjects

pub fn own_profile_only(before: State, after: State, tx: Tx) -> Bool {
  roles.is_steward(tx.role)
    or after.profiles.all_changes(before.profiles, (id, _, _) => id == tx.user_id)
}

pub fn stewards_disable(before: State, after: State, tx: Tx) -> Bool {
  roles.is_steward(tx.role)
    or after.profiles.all_changes(
      before.profiles,
      (id, _, _) => after.has_left(id) == before.has_left(id),
    )
}

// Accounts that already share a name keep it. An admin whom the server's settings add is the only
// one to make their own profile, and is "Admin" whoever else is.
pub fn names_are_not_taken(before: State, after: State, tx: Tx) -> Bool {
  after.profiles.all_changes(before.profiles, (id, old_row, new_row) => {
    name = new_row?.name else return true
    if old_row is some(was) and name_key(was.name) == name_key(name) { return true }
    if old_row is none and id == tx.user_id and tx.role == Role.admin.rank() and name == "Admin" {
      return true
    }

    after.profiles.all_with_key(it => it.name, name_key(name)).keys().all(other => other == id)
  })
}

// The server adds the first subjects itself, before it takes any requests.
pub fn stewards_keep_subjects(before: State, after: State, tx: Tx) -> Bool {
  may_edit = roles.is_steward(tx.role) or before.subjects.size() == 0
  after.subjects.all_changes(before.subjects, (_, _, subject) => may_edit and subject is not none)
}

// ## Questions

pub fn questions_stay_as_asked(before: State, after: State, tx: Tx) -> Bool {
  after.questions.all_changes(before.questions, (_, old_row, new_row) => {
    question = new_row else return false
    match old_row {
      none => question.asker_id == tx.user_id
        and question.asked_at == tx.now
        and before.subjects.get(question.subject_id)?.is_retired == false
      some(was) => question == Question { ..was, turn: question.turn, status: question.status }
    }
  })
}

pub fn askers_add_to_questions(before: State, after: State, tx: Tx) -> Bool {
  after.additions.all_changes(before.additions, (key, old_row, new_row) => {
    added = new_row else return false
    if old_row is some(was) { return as_written(added) == as_written(was) }
    question = before.questions.get(key.0) else return false
    question.asker_id == tx.user_id
      and question.status is :unanswered
      and after.additions.count_under(key.0) <= 10
  })
}

// All of an addition but its take-down, which is the next rule's business. Its words are private,
// so they can only be compared as part of the whole.
fn as_written(take added: Addition) -> Addition {
  added.take_down = none
  added
}

pub fn stewards_take_down_additions(before: State, after: State, tx: Tx) -> Bool {
  after.additions.all_changes(before.additions, (_, old_row, new_row) => {
    if new_row?.take_down == old_row?.take_down { return true }
    taken = new_row?.take_down else return false
    old_row is some(was)
      and was.take_down is none
      and roles.is_steward(tx.role)
      and taken.steward_id == tx.user_id
      and taken.at == tx.now
      and not taken.reason.is_blank()
  })
}

pub fn closed_properly(before: State, after: State, tx: Tx) -> Bool {
  after.questions.all_changes(before.questions, (id, old_row, new_row) => {
    question = new_row else return true
    was = old_row else return question.status is :unanswered
    if was.status is not :unanswered { return question.status == was.status }
    match question.status {
      :unanswered => true
      :answered(answer) => tx.user_id == was.asker_id
        and before.replies.get(answer.reply_id) is some(reply)
        and reply.question_id == id
        and reply.author_id == answer.helper_id
        and reply.review?.verdict == :approved
      :withdrawn => tx.user_id == was.asker_id or roles.is_steward(tx.role)
    }
  })
}

// ## Replies

pub fn replies_are_allowed(before: State, after: State, tx: Tx) -> Bool {
  after.replies.all_changes(before.replies, (_, old_row, new_row) => {
    if old_row is not none { return true }
    reply = new_row else return true
    question = before.questions.get(reply.question_id) else return false
    is_anothers_turn = question.turn is some(turn)
      and turn.member_id != tx.user_id
      and turn.ending is none
      and tx.now < turn.ends_at
    reply.author_id == tx.user_id
      and reply.text.owner == reply.author_id
      and question.status is :unanswered
      and question.asker_id != tx.user_id
      and (roles.is_steward(tx.role) or not is_anothers_turn)
  })
}

pub fn one_unchecked_reply_each(before: State, after: State) -> Bool {
  after.replies.all_changes(before.replies, (id, old_row, new_row) => {
    if old_row is not none { return true }
    reply = new_row else return true
    unchecked = after.replies.all_with_key(it => it.unchecked, reply.question_id).keys()
    unchecked.all(other => other == id or after.replies.get(other)?.author_id != reply.author_id)
  })
}

pub fn replies_stay_as_written(before: State, after: State, tx: Tx) -> Bool {
  after.replies.all_changes(before.replies, (_, old_row, new_row) => {
    was = old_row else return true
    reply = new_row else return was.author_id == tx.user_id and was.review is none
    reply == Reply { ..was, review: reply.review }
  })
}

pub fn stewards_check_replies(before: State, after: State, tx: Tx) -> Bool {
  after.replies.all_changes(before.replies, (_, old_row, new_row) => {
    reply = new_row else return true
    was = old_row else return reply.review is none
    review = reply.review else return was.review is none
    roles.is_steward(tx.role)
      and review.steward_id == tx.user_id
      and review.note.owner == reply.author_id
      and before.questions.get(reply.question_id)?.asker_id != tx.user_id
  })
}

// So a reply that was sent back or taken down never reaches the asker, and a steward's caution or
// warning is never reworded.
pub fn verdicts_are_final(before: State, after: State) -> Bool {
  after.replies.all_changes(before.replies, (_, old_row, new_row) => {
    was = old_row else return true
    match (was.review?.verdict, new_row?.review?.verdict) {
      (none, none) | (some(:approved), some(:taken_down)) => true
      (none, some(:approved)) | (none, some(:sent_back)) =>
        before.questions.get(was.question_id)?.status != :withdrawn
      else => new_row?.review == was.review
    }
  })
}

// The warning that a question has grown since a reply was approved comes from this number.
pub fn verdicts_count_additions(before: State, after: State) -> Bool {
  after.replies.all_changes(before.replies, (_, old_row, new_row) => {
    reply = new_row else return true
    review = reply.review else return true
    old_row?.review == review
      or review.additions_seen == before.additions.count_under(reply.question_id)
  })
}

// ## Lines

pub fn helped_go_first(before: State, after: State) -> Bool {
  after.questions.all_changes(before.questions, (_, old_row, new_row) => {
    question = new_row else return true
    if question.status is not :answered(_) or old_row?.status == question.status { return true }
    lines.line(after, question.subject_id).first() == question.asker_id
  })
}

pub fn only_help_moves_lines(before: State, after: State, tx: Tx) -> Bool {
  after.lines.all_changes(before.lines, (subject_id, old_line, new_line) => {
    answered = after.questions.all_with_key(it => it.answered, subject_id).keys()
    was_helped = answered.any(id => before.questions.get(id)?.status == :unanswered)
    was_helped and new_line == lines.with_first(old_line else [], tx.user_id)
  })
}

// ## Turns

pub fn offered_to_next_in_line(before: State, after: State, tx: Tx) -> Bool {
  after.questions.all_changes(before.questions, (_, old_row, new_row) => {
    if old_row is not none { return true }
    question = new_row else return true
    match lines.next_in_line(before, question.subject_id, question.asker_id, tx.now) {
      none => question.turn is none
      some(member_id) => question.turn == Turn { member_id, ends_at: tx.now + 48h }
    }
  })
}

pub fn turns_run_their_course(before: State, after: State, tx: Tx) -> Bool {
  after.questions.all_changes(before.questions, (_, old_row, new_row) => {
    if old_row is none { return true }
    was = old_row?.turn else return new_row?.turn is none
    turn = new_row?.turn else return false
    may_end = was.ending is none and match turn.ending {
      none => false
      some(:passed) =>
        tx.user_id == was.member_id or after.breaks.get(was.member_id) == :after_misses
      some(:member_left) => after.has_left(was.member_id)
      some(:timed_out) => tx.now >= was.ends_at
    }

    turn.member_id == was.member_id
      and turn.ends_at == was.ends_at
      and (turn.ending == was.ending or may_end)
      and (turn.has_answered == was.has_answered
        or (turn.has_answered and roles.is_steward(tx.role)))
  })
}

pub fn reminded_once(before: State, after: State, tx: Tx) -> Bool {
  after.questions.all_changes(before.questions, (_, old_row, new_row) => {
    was = old_row?.turn else return true
    turn = new_row?.turn else return true
    turn.is_past_reminding == was.is_past_reminding
      or (turn.is_past_reminding and tx.now >= was.ends_at - 24h)
  })
}

// Other rules keep them from being offered a question while they're disabled, or getting a turn
// back.
pub fn disabling_ends_turns(before: State, after: State) -> Bool {
  after.profiles.all_changes(before.profiles, (id, _, _) => {
    before.has_left(id) or not after.has_left(id) or not holds_a_question(after, id)
  })
}

// A turn that has run out counts until its ending is saved, since the clock may be set back.
fn holds_a_question(db: State, member_id: Str) -> Bool {
  claim result == (any id: Text {
    db.questions.row(id) is some(question)
      and question.status is :unanswered
      and question.turn is some(turn)
      and turn.member_id == member_id
      and turn.ending is none
  })

  not db.questions.all_with_key(it => it.holder_as_saved, member_id).keys().is_empty()
}

// `has_answered` is what frees a member for another question before their turn is over.
pub fn only_approval_frees_a_member(before: State, after: State) -> Bool {
  after.questions.all_changes(before.questions, (id, old_row, new_row) => {
    turn = new_row?.turn else return true
    if not turn.has_answered or old_row?.turn?.has_answered == true { return true }
    after.replies.all_with_key(it => it.question, id).keys().any(reply_id => {
      after.replies.get(reply_id) is some(reply)
        and reply.question_id == id
        and reply.author_id == turn.member_id
        and reply.review?.verdict == :approved
    })
  })
}

pub fn approval_frees_a_member(before: State, after: State) -> Bool {
  after.replies.all_changes(before.replies, (_, _, new_row) => {
    reply = new_row else return true
    turn = after.questions.get(reply.question_id)?.turn else return true
    turn.has_answered or turn.member_id != reply.author_id or reply.review?.verdict != :approved
  })
}

pub fn one_question_at_a_time(before: State, after: State) -> Bool {
  claim if before.questions.size() == 0 { result == after.is_valid() }

  // A release starts with an empty `before`, and the proof needs a plain walk of its rows.
  if before.questions.size() == 0 { return nobody_is_awaited_twice(after) }
  after.questions.all_changes(before.questions, (id, _, new_row) => {
    question = new_row else return true
    member_id = question.awaited_as_saved() else return true
    not is_awaited_elsewhere(after, member_id, id)
  })
}

fn nobody_is_awaited_twice(db: State) -> Bool {
  claim result == db.is_valid()

  db.questions.all().keys().all(id => {
    question = db.questions.get(id) else return true
    member_id = question.awaited_as_saved() else return true
    not is_awaited_elsewhere(db, member_id, id)
  })
}

fn is_awaited_elsewhere(db: State, member_id: Str, question_id: Str) -> Bool {
  claim result == (any id: Text {
    id != question_id
      and db.questions.row(id) is some(other)
      and other.awaited_as_saved() == member_id
  })

  db.questions.all_with_key(it => it.holder_as_saved, member_id).keys().any(id => {
    id != question_id
      and db.questions.get(id) is some(other)
      and other.awaited_as_saved() == member_id
  })
}

// ## Breaks

pub fn own_breaks_only(before: State, after: State, tx: Tx) -> Bool {
  after.breaks.all_changes(before.breaks, (id, old_row, new_row) => match new_row {
    none => id == tx.user_id or (old_row is some(:until(ends_at)) and ends_at <= tx.now)
    some(:until(ends_at)) => id == tx.user_id and tx.now + 24h <= ends_at <= tx.now + 24h * 90
    some(:until_back) => id == tx.user_id
    some(:after_misses) => misses.has_unsaved_second(before, id, tx.now)
  })
}

// A break counts until it's removed, since the clock may be set back. Other rules keep a turn that
// has ended from coming back.
pub fn no_turns_on_a_break(before: State, after: State) -> Bool {
  after.breaks.all_changes(
    before.breaks,
    (id, _, new_row) => new_row is none or not holds_a_question(after, id),
  )
    and after.questions.all_changes(before.questions, (_, old_row, new_row) => {
      turn = new_row?.turn else return true
      old_row is not none or not after.breaks.has(turn.member_id)
    })
}

// ## Missed turns

// The member's own change may go on to clear their count, or to end or replace the break.
pub fn misses_are_counted(before: State, after: State, tx: Tx) -> Bool {
  after.questions.all_changes(before.questions, (id, old_row, _) => {
    member_id = old_row?.turn?.member_id else return true
    if not misses.is_unsaved(before, id, tx.now) or misses.is_unsaved(after, id, tx.now) {
      return true
    }

    member_id == tx.user_id
      or if before.first_misses.has(member_id) {
        after.breaks.get(member_id) == :after_misses
      } else {
        after.first_misses.has(member_id)
      }
  })
}

pub fn only_misses_are_counted(before: State, after: State, tx: Tx) -> Bool {
  after.first_misses.all_changes(before.first_misses, (id, _, new_row) => {
    question_id = new_row else return id == tx.user_id or after.breaks.has(id)
    misses.is_unsaved(before, question_id, tx.now)
      and before.questions.get(question_id)?.turn?.member_id == id
      and after.questions.get(question_id)?.turn?.ending == :timed_out
  })
}

pub fn taking_part_clears_misses(before: State, after: State) -> Bool {
  after.replies.all_changes(before.replies, (_, old_row, new_row) => {
    reply = new_row else return true
    old_row is not none or not after.first_misses.has(reply.author_id)
  })
    and after.questions.all_changes(before.questions, (_, old_row, new_row) => {
      turn = new_row?.turn else return true
      turn.ending != :passed
        or old_row?.turn?.ending == :passed
        or not after.first_misses.has(turn.member_id)
    })
    and after.breaks.all_changes(
      before.breaks,
      (id, _, new_row) => new_row is none or not after.first_misses.has(id),
    )
}

// ## Times

// The diagram's order and its chains come from these times. Other rules keep them from changing
// afterward.
pub fn times_come_from_the_clock(before: State, after: State, tx: Tx) -> Bool {
  after.replies.all_new_values(before.replies, reply => reply.written_at, at => at == tx.now)
    and after.additions.all_new_values(before.additions, added => added.at, at => at == tx.now)
    and after.replies.all_changes(before.replies, (_, old_row, new_row) => {
      review = new_row?.review else return true
      old_row?.review == review or review.at == tx.now
    })
    and after.questions.all_changes(before.questions, (_, old_row, new_row) => {
      some(:answered(answer)) = new_row?.status else return true
      old_row?.status == new_row?.status or answer.accepted_at == tx.now
    })
}

// ## Daily limits

// A change adds one time to the count, so it may add only one row, and then remove none.
pub fn posts_are_counted(before: State, after: State, tx: Tx) -> Bool {
  if roles.is_steward(tx.role) { return true }
  after.questions.all_changes(before.questions, (_, old_row, _) => {
    old_row is not none
      or (after.questions.size() == before.questions.size() + 1
        and has_one_more(before.asked, after.asked, tx))
  })
    and after.replies.all_changes(before.replies, (_, old_row, new_row) => {
      if new_row is none { return after.replies.size() < before.replies.size() }
      old_row is not none
        or (after.replies.size() == before.replies.size() + 1
          and has_one_more(before.replied, after.replied, tx))
    })
}

pub fn only_posts_are_counted(before: State, after: State, tx: Tx) -> Bool {
  is_member = not roles.is_steward(tx.role)
  after.asked.all_changes(before.asked, (id, _, _) => {
    is_member
      and id == tx.user_id
      and after.questions.size() > before.questions.size()
      and has_one_more(before.asked, after.asked, tx)
  })
    and after.replied.all_changes(before.replied, (id, _, _) => {
      is_member
        and id == tx.user_id
        and after.replies.size() > before.replies.size()
        and has_one_more(before.replied, after.replied, tx)
    })
}

fn has_one_more(before: PostTimes, after: PostTimes, tx: Tx) -> Bool {
  var times = before.get(tx.user_id) else []
  times.push(tx.now)
  after.get(tx.user_id) == times
}

pub fn within_daily_limits(before: State, after: State, tx: Tx) -> Bool {
  after.asked.all_changes(before.asked, (_, _, times) => is_within(times else [], tx.now, 10))
    and after.replied.all_changes(
      before.replied,
      (_, _, times) => is_within(times else [], tx.now, 30),
    )
}

fn is_within(times: [Moment], now: Moment, most: Int) -> Bool {
  // No 24 hours that this post falls in have too many, wherever they begin, and whatever the clock
  // has done.
  claim every from: Moment {
    if result and from <= now < from + 24h { times.count(at => from <= at < from + 24h) <= most }
  }

  times.count(at => now < at + 24h) <= most
}
