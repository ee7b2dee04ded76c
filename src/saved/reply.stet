// A reply to a question, and what a steward made of it.
import server/private_rows { Private }
import server/store

pub type ReplyText = Text
  where not it.is_blank() and it.char_count() <= 4_000, "Write a reply of up to 4,000 characters."

pub type Note = Text where it.char_count() <= 1_000, "Keep the note to 1,000 characters."

// A reply is `taken_down` if it was approved, and later found to be unsafe.
pub type Verdict = approved | sent_back | taken_down

// `additions_seen` is how many additions the question had then. The first release didn't save it.
pub data Review {
  verdict: Verdict,
  steward_id: Text,
  at: Moment,
  note: Private<Note>,
  additions_seen: Int? = none,
}

pub Review is store.Row { additions_seen as "follow_ups_seen" }

// The words are private, so that only access.stet can show them to anyone.
pub data Reply {
  question_id: Text,
  author_id: Text,
  written_at: Moment,
  text: Private<ReplyText>,
  review: Review? = none,
}

pub fn Reply.is_approved(self) -> Bool { @review is some(review) and review.verdict is :approved }

// `author` goes by member id, and the rest by question id.
pub data ReplyIndexes {
  author: store.Index<Text>,
  question: store.Index<Text>,
  approved: store.Index<Text>,
  unchecked: store.Index<Text>,
}

pub ReplyIndexes is store.Indexes<Text, Reply> {
  fn add_keys(edit self, _id: Text, reply: Reply) {
    @author.add(reply.author_id)
    @question.add(reply.question_id)
    if reply.is_approved() { @approved.add(reply.question_id) }
    if reply.review is none { @unchecked.add(reply.question_id) }
  }
}
