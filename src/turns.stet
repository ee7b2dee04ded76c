// What can happen to a turn. Each way that it ends opens the question to everyone.
import server/backend { Tx }
import server/jobs
import ./access
import ./help
import ./lines
import ./misses
import ./saved/question { Question }
import ./saved/turn { Ending, Turn }
import ./state { database, State }

export mutation pass(edit db: State, edit tx: Tx, id: Text) {
  claim succeeds
    == ((old db).questions.row(id) is some(asked)
      and asked.status is :unanswered
      and asked.turn is some(turn)
      and turn.member_id == old tx.user_id
      and turn.ending is none
      and old tx.now < turn.ends_at)
  claim if succeeds { db.questions.row(id)?.turn?.ending == :passed }

  question = access.find_question(db, id)
  access.enforce(access.pass_refusal(access.writer(tx), question))
  open(edit db, edit tx, id, question, :passed)
  misses.clear(edit db, edit tx)
}

// Once a member's reply to the question that they were offered is approved, they're free for
// another.
pub fn note_answer(edit db: State, question_id: Str, author_id: Str) {
  _ = db.questions.update(question_id, question => {
    if edit question.turn is some(turn) and turn.member_id == author_id { turn.has_answered = true }
  })
}

pub fn has_one_running(db: State, member_id: Str, now: Moment) -> Bool {
  held = db.questions.all_with_key(it => it.holder, member_id).values()
  held.any(question => question.holder(now) is not none)
}

// Ends every turn of a member who's been disabled or is starting a break, so nobody waits for them.
// A turn that has just run out is ended too, or it would come back if the clock were set back.
pub fn release(edit db: State, edit tx: Tx, member_id: Str, why: Ending) {
  claim every id: Text {
    db.questions.row(id)
      == (old db).questions.row(id).map(it => released(it, member_id, why, old tx.now))
  }

  held = db.questions.all_with_key(it => it.holder, member_id).to_list()
  for done, (id, question) in held {
    invariant every other: Text {
      db.questions.row(other)
        == if (any i in 0..done { held[i].0 == other }) {
          (old db).questions.row(other).map(it => released(it, member_id, why, old tx.now))
        } else {
          (old db).questions.row(other)
        }
    }

    ending: Ending = if question.holder(tx.now) is none { :timed_out } else { why }
    open(edit db, edit tx, id, question, ending)
  }
}

spec fn released(question: Question, member_id: Str, why: Ending, now: Moment) -> Question {
  turn = question.turn else return question
  if turn.member_id != member_id or turn.ending is not none or question.status is not :unanswered {
    return question
  }

  Question {
    ..question,
    turn: Turn { ..turn, ending: if now < turn.ends_at { why } else { :timed_out } },
  }
}

// Saves the end of the turn that waited for this member, if the job below is late with it. Their
// count of misses and their break may depend on that. And if they were offered another question and
// the clock were set back, both would be waiting for them.
pub fn end_overdue(edit db: State, edit tx: Tx, member_id: Str) {
  // Unless that's their second miss, it changes one question and their count, and nothing else.
  claim if not misses.has_missed_again(old db, member_id, old tx.now) {
    identical(db.breaks, (old db).breaks)
      and db.questions.size() == (old db).questions.size()
      and (every id: Text {
        db.questions.row(id) == (old db).questions.row(id)
          or db.questions.row(id)
            == (old db).questions.row(id).map(it => released(it, member_id, :timed_out, old tx.now))
      })
  }

  // If it is, their break has begun, and nothing is held for them.
  claim if (old db).is_valid() and misses.has_missed_again(old db, member_id, old tx.now) {
    db.breaks.row(member_id) == :after_misses
      and db.first_misses.row(member_id) is none
      and (every id: Text {
        db.questions.row(id)
          == (old db).questions.row(id).map(it => released(it, member_id, :passed, old tx.now))
      })
  }

  claim if (old db).is_valid() { db.is_valid() }
  claim if (old db).is_valid() and not lines.has_question_waiting(old db, member_id, old tx.now) {
    every id: Text {
      if db.questions.row(id) is some(question) { question.awaited() != member_id }
    }
  }

  held = db.questions.all_with_key(it => it.holder, member_id).to_list()
  (id, _) = held.first_where(((_, it)) => it.awaited() == member_id) else {
    prove every id: Text {
      if db.questions.row(id) is some(question) { question.awaited() != member_id }
    }

    return
  }

  time_out_if_due(edit db, edit tx, id)
}

// Ends the turns of a member who's being disabled. Its claims are all that the rules' proofs need.
pub fn end_for_leaver(edit db: State, edit tx: Tx, member_id: Str) {
  spec has_missed_again = misses.has_missed_again(old db, member_id, old tx.now)
  claim db.breaks.differs_only_at((old db).breaks, member_id)
  claim db.first_misses.differs_only_at((old db).first_misses, member_id)

  // Their turns end because they've left, unless a second miss has already passed them.
  claim has_left_turns(old db, db, member_id, old tx.now)
    or (has_missed_again and is_paused(old db, db, member_id, old tx.now))
  claim if (old db).is_valid() and has_missed_again { is_paused(old db, db, member_id, old tx.now) }

  // A first miss is counted.
  claim if (old db).is_valid() and (old db).first_misses.row(member_id) is none {
    every id: Text {
      if (old db).questions.row(id)?.turn?.member_id == member_id
          and misses.has_run_out_idle(old db, id, old tx.now) {
        db.first_misses.row(member_id) == id
      }
    }
  }

  end_overdue(edit db, edit tx, member_id)
  release(edit db, edit tx, member_id, :member_left)
}

spec fn has_left_turns(before: State, after: State, member_id: Str, now: Moment) -> Bool {
  are_released(before, after, member_id, :member_left, now)
    and after.breaks.row(member_id) == before.breaks.row(member_id)
    and (after.first_misses.row(member_id) == before.first_misses.row(member_id)
      or (after.first_misses.row(member_id) is some(id)
        and before.questions.row(id)?.turn?.member_id == member_id
        and misses.has_run_out_idle(before, id, now)))
}

spec fn is_paused(before: State, after: State, member_id: Str, now: Moment) -> Bool {
  are_released(before, after, member_id, :passed, now)
    and after.breaks.row(member_id) == :after_misses
    and after.first_misses.row(member_id) is none
}

spec fn are_released(
  before: State,
  after: State,
  member_id: Str,
  why: Ending,
  now: Moment,
) -> Bool {
  every id: Text {
    after.questions.row(id) == before.questions.row(id).map(it => released(it, member_id, why, now))
  }
}

// A turn is over at its time even if this is late, since every check reads the clock. Saving the
// ending is what calls for help, counts a miss and refreshes the screens that are open.
pub fn time_out_when_due() {
  jobs.when_due(database, db => db.questions.times(it => it.turn_ends), time_out_if_due)
}

// What follows from a turn's end depends on how things stood at that instant. The job may be late,
// so a mutation that could change them calls this first.
pub fn time_out_if_due(edit db: State, edit tx: Tx, id: Str) {
  question = db.questions.get(id) else return
  if not question.is_overdue(tx.now) { return }
  missed_by = if help.is_idle(db, id) { question.awaited() } else { none }
  open(edit db, edit tx, id, question, :timed_out)
  if missed_by is some(member_id) { misses.count(edit db, edit tx, member_id, id) }
}

fn open(edit db: State, edit tx: Tx, id: Str, take question: Question, ending: Ending) {
  if edit question.turn is some(turn) { turn.ending = ending }
  help.call_if_needed(db, edit tx, id, question)
  db.questions.put(id, question)
}
