// What can happen to a turn. Every way that one ends is in this file, and comes down to `open`:
//
//   Its member passes           pass
//   Its member takes a break    start_break > release
//   Its member is disabled      end_for_leaver > release
//   It runs out                 catch_up_question, and if it was idle, count_miss
//
// A second miss goes on to `start_break`, which passes the member's other turns. `release` counts
// no miss, so the path ends there.
import server/backend { Tx }
import server/jobs
import ./access
import ./endings
import ./help
import ./lines
import ./misses
import ./notices
import ./saved/question { Question }
import ./saved/turn { Ending }
import ./saved/turn_break { Break }
import ./state { database, State }

// ## While a turn runs

export mutation pass(edit db: State, edit tx: Tx, id: Text) {
  claim succeeds
    == ((old db).questions.row(id) is some(asked)
      and asked.status is :unanswered
      and asked.turn is some(turn)
      and turn.member_id == old tx.user_id
      and turn.ending is none
      and old tx.now < turn.ends_at)
  claim if succeeds { db.questions.row(id)?.turn?.ending == :passed }

  question = access.find_question(db, id)
  access.enforce(access.pass_refusal(access.writer(tx), question))
  open(edit db, edit tx, id, question, :passed)
  member_id = copy tx.user_id
  catch_up_member(edit db, edit tx, member_id)
  misses.clear(edit db, member_id)
}

// Once a member's reply to the question that they were offered is approved, they're free for
// another.
pub fn note_answer(edit db: State, question_id: Str, author_id: Str) {
  _ = db.questions.update(question_id, question => {
    if edit question.turn is some(turn) and turn.member_id == author_id { turn.has_answered = true }
  })
}

pub fn has_one_running(db: State, member_id: Str, now: Moment) -> Bool {
  held = db.questions.all_with_key(it => it.holder_as_saved, member_id).values()
  held.any(question => question.holder_by_clock(now) is not none)
}

// ## A turn that runs out
// It's over at its time, since every check reads the clock. Saving that is what calls for help,
// counts a miss and refreshes the screens that are open. Those depend on how things stood at that
// instant, and the job may be late, so a mutation catches up before it changes them.

pub fn time_out_when_due() {
  jobs.when_due(database, db => db.questions.times(it => it.turn_ends), catch_up_question)
}

// Call this before changing a member's misses or break, disabling them or offering them a turn.
// Without it, setting the clock back could also leave two questions waiting for them.
pub fn catch_up_member(edit db: State, edit tx: Tx, member_id: Str) {
  spec has_missed_again = misses.has_missed_again(old db, member_id, old tx.now)
  claim if not has_missed_again { endings.only_time_out(old db, db, member_id, old tx.now) }
  claim if (old db).is_valid() and has_missed_again {
    endings.is_paused(old db, db, member_id, old tx.now)
  }

  claim if (old db).is_valid() { db.is_valid() }
  claim if (old db).is_valid() and not lines.has_question_waiting(old db, member_id, old tx.now) {
    every id: Text {
      if db.questions.row(id) is some(question) { question.awaited_as_saved() != member_id }
    }
  }

  held = db.questions.all_with_key(it => it.holder_as_saved, member_id).to_list()
  (id, _) = held.first_where(((_, it)) => it.awaited_as_saved() == member_id) else {
    prove every id: Text {
      if db.questions.row(id) is some(question) { question.awaited_as_saved() != member_id }
    }

    return
  }

  catch_up_question(edit db, edit tx, id)
}

// Call this before a change that could decide whether the question's turn was idle, such as
// withdrawing it, or checking or taking back a reply.
pub fn catch_up_question(edit db: State, edit tx: Tx, id: Str) {
  question = db.questions.get(id) else return
  if not question.is_overdue(tx.now) { return }
  missed_by = if help.is_idle(db, id) { question.awaited_as_saved() } else { none }
  open(edit db, edit tx, id, question, :timed_out)
  if missed_by is some(member_id) { count_miss(edit db, edit tx, member_id, id) }
}

fn count_miss(edit db: State, edit tx: Tx, member_id: Str, question_id: Str) {
  if not db.first_misses.has(member_id) { return db.first_misses.put(member_id, question_id) }
  start_break(edit db, edit tx, member_id, :after_misses)
  notices.tell(edit tx, member_id, :paused, question_id)
}

// ## A member who's away

pub fn start_break(edit db: State, edit tx: Tx, member_id: Str, taken: Break) {
  release(edit db, edit tx, member_id, :passed)
  db.breaks.put(member_id, taken)
  misses.clear(edit db, member_id)
}

// Ends the turns of a member who's being disabled. Its claims are all that the rules' proofs need.
pub fn end_for_leaver(edit db: State, edit tx: Tx, member_id: Str) {
  claim endings.spare_other_members(old db, db, member_id)
  claim endings.has_left_or_is_paused(old db, db, member_id, old tx.now)
  claim if (old db).is_valid() { endings.count_any_miss(old db, db, member_id, old tx.now) }

  catch_up_member(edit db, edit tx, member_id)
  release(edit db, edit tx, member_id, :member_left)
}

// Ends every turn of a member's, so that nobody waits for them. A turn that has just run out is
// ended too, or it would come back if the clock were set back.
fn release(edit db: State, edit tx: Tx, member_id: Str, why: Ending) {
  claim endings.are_released(old db, db, member_id, why, old tx.now)

  held = db.questions.all_with_key(it => it.holder_as_saved, member_id).to_list()
  for done, (id, question) in held {
    invariant every other: Text {
      db.questions.row(other)
        == if (any i in 0..done { held[i].0 == other }) {
          (old db).questions.row(other).map(it => endings.released(it, member_id, why, old tx.now))
        } else {
          (old db).questions.row(other)
        }
    }

    ending: Ending = if question.holder_by_clock(tx.now) is none { :timed_out } else { why }
    open(edit db, edit tx, id, question, ending)
  }
}

// ## Opening the question to everyone

fn open(edit db: State, edit tx: Tx, id: Str, take question: Question, ending: Ending) {
  if edit question.turn is some(turn) { turn.ending = ending }
  help.call_if_needed(db, edit tx, id, question)
  db.questions.put(id, question)
}
