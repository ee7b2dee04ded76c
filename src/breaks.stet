// Breaks from turns. A member on one is skipped in every line, and keeps their places.
import server/backend { Now, Tx, User }
import server/jobs
import ./misses
import ./saved/turn_break { Break, Days }
import ./state { database, State }
import ./turns

// Returns the break that the member is on, if they're on one.
pub fn current(db: State, member_id: Str, now: Moment) -> Break? {
  // The rules and the code both call this, so only this claim would notice a mistake in it.
  claim result == in_force(db, member_id, now)

  if misses.has_unsaved_second(db, member_id, now) { return :after_misses }
  saved = try db.breaks.get(member_id)
  if saved.is_over(now) { none } else { saved }
}

pub spec fn in_force(db: State, member_id: Str, now: Moment) -> Break? {
  if misses.has_missed_again(db, member_id, now) { return :after_misses }
  if db.breaks.row(member_id) is some(:until(ends_at)) and now >= ends_at { return none }
  db.breaks.row(member_id)
}

pub fn is_on_one(db: State, member_id: Str, now: Moment) -> Bool {
  current(db, member_id, now) is not none
}

// Other members only learn that someone is on a break, and not when it ends or why it began.
export query mine(user: User, now: Now, db: State) -> Break? { current(db, user.id, now) }

pub type Outcome = started | needs_confirming

// With no `days`, it lasts until they come back. Nothing is saved if a turn would be passed without
// `may_pass`. The server decides that, since the turn may be newer than their screen.
export mutation begin(edit db: State, edit tx: Tx, days: Days?, may_pass: Bool) -> Outcome {
  spec would_pass = any id: Text {
    (old db).questions.row(id)?.holder_by_clock(old tx.now) == old tx.user_id
  }

  claim succeeds and (result == :started) == (may_pass or not would_pass)
  claim if succeeds and result == :needs_confirming { identical(db, old db) }
  claim if succeeds and result == :started {
    match days {
      none => db.breaks.row(tx.user_id) == :until_back
      some(count) =>
        db.breaks.row(tx.user_id) is some(:until(ends_at)) and ends_at == tx.now + 24h * count
    }
  }

  member_id = copy tx.user_id
  if not may_pass and turns.has_one_running(db, member_id, tx.now) { return :needs_confirming }
  taken: Break = if days is some(count) { :until(tx.now + 24h * count) } else { :until_back }
  turns.catch_up_member(edit db, edit tx, member_id)
  turns.start_break(edit db, edit tx, member_id, taken)
  :started
}

export mutation end(edit db: State, edit tx: Tx) {
  claim succeeds and (if (old db).is_valid() { in_force(db, tx.user_id, tx.now) is none })

  member_id = copy tx.user_id
  turns.catch_up_member(edit db, edit tx, member_id)
  db.breaks.remove(member_id)
}

// A break is over at its time even if this is late. Removing it refreshes the screens that are
// open.
pub fn remove_when_over() {
  jobs.when_due(database, db => db.breaks.times(it => it.ends), remove_if_over)
}

// Ask calls this too, or setting the clock back could bring a break back during a turn.
pub fn remove_if_over(edit db: State, edit tx: Tx, member_id: Str) {
  if db.breaks.get(member_id) is some(saved) and saved.is_over(tx.now) {
    db.breaks.remove(member_id)
  }
}
