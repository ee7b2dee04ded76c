// Each subject has a line of the members who have been helped with it, most recently helped first.
import ./breaks
import ./state { State }

pub fn line(db: State, subject_id: Str) -> List<Text> {
  // The rules and the code both call this, so only this claim would notice a mistake in it.
  claim if db.lines.row(subject_id) is some(saved) { result == saved } else { result.is_empty() }

  db.lines.get(subject_id) else []
}

pub fn with_first(line: [Text], member_id: Str) -> List<Text> {
  claim result.first() == member_id
  claim result[1..] == line.filter(other => other != member_id)

  // Nobody drops out of line because someone else was helped.
  claim every other in line { result.has(other) }

  var moved: List<Text> = [member_id]
  moved.append(line.filter(other => other != member_id))
  moved
}

expect with_first([], "ann") == ["ann"]
expect with_first(["cy", "bo", "ann"], "bo") == ["bo", "cy", "ann"]

pub fn has_question_waiting(db: State, member_id: Str, now: Moment) -> Bool {
  // The index that this searches misses no question.
  claim result == (any id: Text {
    db.questions.row(id) is some(question)
      and question.status is :unanswered
      and question.turn is some(turn)
      and turn.member_id == member_id
      and turn.ending is none
      and now < turn.ends_at
      and not turn.has_answered
  })

  held = db.questions.all_with_key(it => it.holder_as_saved, member_id).keys()
  held.any(
    id => db.questions.get(id) is some(question) and question.awaited_by_clock(now) == member_id
  )
}

// Returns the member who would be offered this asker's question, or none if it would open to
// everyone at once. With no asker, it's the first who is free.
pub fn next_in_line(db: State, subject_id: Str, asker_id: Str?, now: Moment) -> Text? {
  spec members = line(db, subject_id)
  claim match result {
    none => every member in members { is_skipped(db, member, asker_id, now) }
    some(chosen) => not is_skipped(db, chosen, asker_id, now)
      and (any place in 0..members.size {
        members[place] == chosen
          and (every ahead in 0..place { is_skipped(db, members[ahead], asker_id, now) })
      })
  }

  line(db, subject_id).first_where(id => {
    asker_id != id
      and not db.has_left(id)
      and not breaks.is_on_one(db, id, now)
      and not has_question_waiting(db, id, now)
  })
}

spec fn is_skipped(db: State, member_id: Str, asker_id: Str?, now: Moment) -> Bool {
  asker_id == member_id
    or db.has_left(member_id)
    or breaks.is_on_one(db, member_id, now)
    or has_question_waiting(db, member_id, now)
}

// Whatever order a line is in, no question is held for someone who can't answer it, and nobody has
// questions piled on them.
pub proof fn offers_do_no_harm(
  db: State,
  subject_id: Str,
  asker_id: Str,
  other_id: Str,
  now: Moment,
) {
  claim if next_in_line(db, subject_id, asker_id, now) is some(chosen) {
    chosen != asker_id
      and db.profiles.row(chosen)?.is_disabled != true
      and (if db.breaks.row(chosen) is some(taken) { taken is :until(ends_at) and ends_at <= now })
      and not (db.questions.row(other_id) is some(other) and other.awaited_by_clock(now) == chosen)
  }
}
