// The subjects that members ask under.
import server/backend { User }
import server/rules
import ./saved/subject { Subject }
import ./state { database, State }

const first_subjects: List<Subject> = [
  Subject { name: "Focusing", summary: "Setting the lens height, ramp tests and uneven stock" },
  Subject { name: "Engraving glass", summary: "Frosting, masking, chipping and the rotary" },
  Subject { name: "Cutting plywood", summary: "Getting through cleanly, without scorch marks" },
  Subject { name: "Cutting acrylic", summary: "Cast or extruded, clear edges and tight joints" },
  Subject {
    name: "Preparing files",
    summary: "Line colors, kerf, scale and getting a job to load",
  },
  Subject { name: "Choosing materials", summary: "What may go in the machine, and what never may" },
]

// Members of a new board can then ask at once, without waiting for a steward to set it up.
pub fn add_first_subjects() {
  if database.state().subjects.size() > 0 { return }
  database.change(rules.no_caller(), (db, tx) => {
    if db.subjects.size() > 0 { return }
    for first in first_subjects { db.subjects.insert(tx.new_id(), first) }
  })
}

pub data ListedSubject { key id: Text, name: Text, summary: Text, is_retired: Bool }

export query list(_user: User, db: State) -> List<ListedSubject> {
  db.subjects.all().map(row => {
    Subject { name, summary, is_retired } = row.value()
    ListedSubject { id: row.key(), name, summary, is_retired }
  })
}
