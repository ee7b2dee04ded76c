// Each subject has a line of the members who have been helped with it, most recently helped first.
import ./state { State }

pub fn line(db: State, subject_id: Str) -> List<Text> { db.lines.get(subject_id) else [] }

pub fn with_first(line: [Text], member_id: Str) -> List<Text> {
  claim result.first() == member_id
  claim result[1..] == line.filter(other => other != member_id)

  // Nobody drops out of line because someone else was helped.
  claim every other in line { result.has(other) }

  var moved: List<Text> = [member_id]
  moved.append(line.filter(other => other != member_id))
  moved
}

expect with_first([], "ann") == ["ann"]
expect with_first(["cy", "bo", "ann"], "bo") == ["bo", "cy", "ann"]
