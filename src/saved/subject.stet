// What members ask under, such as focusing or engraving glass.
import unicode
import server/store

// A form shows the message that follows each `where`.
pub type SubjectName = Text
  where not it.is_blank() and it.char_count() <= 40, "Enter a name of up to 40 characters."

pub type Summary = Text where it.char_count() <= 120, "Keep this to 120 characters."

// A retired subject takes no new questions, and keeps those that it has.
pub data Subject { name: SubjectName, summary: Summary, is_retired: Bool = false }

pub data SubjectIndexes { name: store.Index<Text> }

pub SubjectIndexes is store.Indexes<Text, Subject> {
  fn add_keys(edit self, _id: Text, subject: Subject) {
    @name.add_unique(unicode.name_key(subject.name))
  }
}
