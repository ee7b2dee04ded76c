// A question, and what has become of it.
import server/store

pub type Title = Text
  where not it.is_blank() and it.char_count() <= 140, "Ask in up to 140 characters."

pub type Details = Text where it.char_count() <= 4_000, "Keep this to 4,000 characters."

// The reply that the asker accepted.
pub data Answer { reply_id: Text, helper_id: Text, accepted_at: Moment }

pub type Status = unanswered | answered(Answer) | withdrawn

pub data Question {
  asker_id: Text,
  subject_id: Text,
  title: Title,
  details: Details,
  asked_at: Moment,
  status: Status = :unanswered,
}

// `answered` goes by subject id.
pub data QuestionIndexes { answered: store.Index<Text> }

pub QuestionIndexes is store.Indexes<Text, Question> {
  fn add_keys(edit self, _id: Text, question: Question) {
    if question.status is :answered(_) { @answered.add(question.subject_id) }
  }
}
