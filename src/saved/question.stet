// A question, and what has become of it.
import server/store
import ./reply { Note }
import ./turn { Turn, last_day }

pub type Title = Text
  where not it.is_blank() and it.char_count() <= 140, "Ask in up to 140 characters."

pub type Details = Text where it.char_count() <= 4_000, "Keep this to 4,000 characters."

// The reply that the asker accepted.
pub data Answer { reply_id: Text, helper_id: Text, accepted_at: Moment }

pub type Status = unanswered | answered(Answer) | withdrawn

pub data Question {
  asker_id: Text,
  subject_id: Text,
  title: Title,
  details: Details,
  asked_at: Moment,
  turn: Turn? = none,  // none if nobody in line was free
  status: Status = :unanswered,
} where turn?.member_id != asker_id

pub fn Question.answer(self) -> Answer? {
  if @status is :answered(answer) { answer } else { none }
}

// A question's *holder* is the member whose turn it is, and they're *awaited* until a reply of
// theirs is approved. By the clock, both end when the time is up. As saved, they last until the
// turn's ending is saved, which may be later. A rule that has to hold even if the clock is set back
// goes by what's saved.

pub fn Question.holder_by_clock(self, now: Moment) -> Text? {
  turn = try @turn
  if @status is :unanswered and turn.ending is none and now < turn.ends_at {
    turn.member_id
  } else {
    none
  }
}

pub fn Question.awaited_by_clock(self, now: Moment) -> Text? {
  if @turn?.has_answered == false { @holder_by_clock(now) } else { none }
}

pub fn Question.awaited_as_saved(self) -> Text? {
  turn = try @turn
  if @status is :unanswered and turn.ending is none and not turn.has_answered {
    turn.member_id
  } else {
    none
  }
}

// Whether its turn has run out, and that has yet to be saved.
pub fn Question.is_overdue(self, now: Moment) -> Bool {
  @status is :unanswered and @turn is some(turn) and turn.ending is none and turn.ends_at <= now
}

pub data Reminding {}

pub data QuestionIndexes {
  answered: store.Index<Text>,         // by subject id
  unanswered: store.Index<Text>,       // by asker id
  holder_as_saved: store.Index<Text>,  // by member id
  turn_ends: store.Due,
  reminders: store.Due<Reminding>,
}

pub QuestionIndexes is store.Indexes<Text, Question> {
  fn add_keys(edit self, _id: Text, question: Question) {
    if question.status is :answered(_) { @answered.add(question.subject_id) }
    if question.status is :unanswered { @unanswered.add(question.asker_id) }
    if question.status is :unanswered and question.turn is some(turn) and turn.ending is none {
      @holder_as_saved.add(turn.member_id)
      @turn_ends.add(turn.ends_at)
      if not turn.is_past_reminding { @reminders.add(turn.ends_at - last_day) }
    }
  }
}

pub type AdditionText = Text
  where not it.is_blank() and it.char_count() <= 2_000, "Write up to 2,000 characters."

// Everyone may read the reason.
pub data TakeDown { steward_id: Text, at: Moment, reason: Note }

// An asker adds to a question instead of editing it, since an edit could make an approved reply
// unsafe without anyone noticing.
pub type Addition { text: AdditionText, pub readonly at: Moment, pub take_down: TakeDown? = none }
pub Addition is store.Row

pub fn Addition.new(text: AdditionText, at: Moment) -> Addition { Addition { text, at } }

// main.stet only lets `access.read_addition` call this, since it may have been taken down.
pub fn Addition.words(self) -> Text { @text }
