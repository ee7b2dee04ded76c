// The subjects that members ask under.
import calls { Edit }
import server/backend { Now, Staff, Tx, User }
import server/rules
import ./access { Caller }
import ./board { Member }
import ./lines
import ./saved/subject { Subject, SubjectName, Summary }
import ./state { database, State }

const first_subjects: List<Subject> = [
  Subject { name: "Focusing", summary: "Setting the lens height, ramp tests and uneven stock" },
  Subject { name: "Engraving glass", summary: "Frosting, masking, chipping and the rotary" },
  Subject { name: "Cutting plywood", summary: "Getting through cleanly, without scorch marks" },
  Subject { name: "Cutting acrylic", summary: "Cast or extruded, clear edges and tight joints" },
  Subject {
    name: "Preparing files",
    summary: "Line colors, kerf, scale and getting a job to load",
  },
  Subject { name: "Choosing materials", summary: "What may go in the machine, and what never may" },
]

// Members of a new board can then ask at once, without waiting for a steward to set it up.
pub fn add_first_subjects() {
  if database.state().subjects.size() > 0 { return }
  database.change(rules.no_caller(), (db, tx) => {
    if db.subjects.size() > 0 { return }
    for first in first_subjects { db.subjects.insert(tx.new_id(), first) }
  })
}

// `next` is the first free member in line. `next_for_me` is who would get the reader's own
// question, which is never the reader.
pub data ListedSubject {
  key id: Text,
  name: SubjectName,
  summary: Summary,
  is_retired: Bool,
  next: Member?,
  next_for_me: Member?,
}

export query list(user: User, now: Now, db: State) -> List<ListedSubject> {
  caller = access.reader(user, now)
  db.subjects.all().keys().map(id => listed(db, caller, id))
}

pub fn listed(db: State, caller: Caller, id: Str) -> ListedSubject {
  Subject { name, summary, is_retired } = access.find_subject(db, id)
  next = next_member(db, caller, id, asker_id: none)
  next_for_me = next_member(db, caller, id, asker_id: caller.id)
  ListedSubject { id, name, summary, is_retired, next, next_for_me }
}

fn next_member(db: State, caller: Caller, subject_id: Str, asker_id: Str?) -> Member? {
  board.member(db, caller, try lines.next_in_line(db, subject_id, asker_id, caller.now))
}

// ## For stewards

export mutation add(_: Staff, edit db: State, edit tx: Tx, name: SubjectName, summary: Summary) {
  save(edit db, tx.new_id(), Subject { name, summary })
}

pub data SubjectDetails { name: SubjectName, summary: Summary, is_retired: Bool }

export mutation update(
  _: Staff,
  edit db: State,
  id: Text,
  change: Edit<SubjectDetails>,
) -> SubjectDetails {
  Subject { name, summary, is_retired } = access.find_subject(db, id)
  edited = change.over(SubjectDetails { name, summary, is_retired })
  save(edit db, id, Subject {
    name: edited.name,
    summary: edited.summary,
    is_retired: edited.is_retired,
  })

  edited
}

fn save(edit db: State, id: Str, subject: Subject) {
  if db.subjects.has_conflict(id, subject) {
    fail calls.invalid("There's already a subject with that name.", field: "name")
  }

  db.subjects.put(id, subject)
}
