// What a reader may be shown of a reply or an addition. Only claims use this, and it calls none of
// the code that decides, so that one mistake can't change both.
import text_search
import server/private_rows { Private }
import ./saved/question { Addition, Question }
import ./saved/reply { Note, Reply, ReplyText }
import ./state { State }
import ./threads { ShownAddition, ShownReply, Thread }

// Its author and the stewards read all of a reply, unless they asked the question.
spec fn reads_unapproved(db: State, reader_id: Str, is_steward: Bool, reply: Reply) -> Bool {
  db.questions.row(reply.question_id)?.asker_id != reader_id
    and (is_steward or reply.author_id == reader_id)
}

pub spec fn may_know_of(db: State, reader_id: Str, is_steward: Bool, reply: Reply) -> Bool {
  reads_unapproved(db, reader_id, is_steward, reply)
    or reply.review?.verdict == :approved
    or reply.review?.verdict == :taken_down
}

spec fn may_read(db: State, reader_id: Str, is_steward: Bool, reply: Reply) -> Bool {
  reads_unapproved(db, reader_id, is_steward, reply) or reply.review?.verdict == :approved
}

// The text is the author's own words, or none if the reader may not have them. The note is the
// steward's own words.
pub spec fn are_right_words(
  db: State,
  reader_id: Str,
  is_steward: Bool,
  reply: Reply,
  text: Text?,
  note: Text,
) -> Bool {
  may_know_of(db, reader_id, is_steward, reply)
    and (if text is some(shown) {
      may_read(db, reader_id, is_steward, reply) and holds_text(reply.text, shown)
    } else {
      not may_read(db, reader_id, is_steward, reply)
    })
    and (if reply.review is some(review) { holds_note(review.note, note) } else { note == "" })
}

spec fn holds_text(saved: Private<ReplyText>, words: Text) -> Bool {
  saved.read(private_rows.read_as(saved.owner)) == words
}

spec fn holds_note(saved: Private<Note>, words: Text) -> Bool {
  saved.read(private_rows.read_as(saved.owner)) == words
}

// Whether a search of the reader's may find the word in this reply.
pub spec fn shows_word(
  db: State,
  reader_id: Str,
  is_steward: Bool,
  reply: Reply,
  word: Str,
) -> Bool {
  is_well_formed(db, reply)
    and may_read(db, reader_id, is_steward, reply)
    and reply.text.read(private_rows.read_as(reply.text.owner)) is some(text)
    and text_search.fold(text).contains(word)
}

// `State.rules` only lets a reply be saved like this.
pub spec fn is_well_formed(db: State, reply: Reply) -> Bool {
  db.questions.row(reply.question_id) is not none
    and reply.text.owner == reply.author_id
    and (if reply.review is some(review) { review.note.owner == reply.author_id })
}

// Each reply that the reader may know of is there, with its verdict and just the words that they
// may read.
pub spec fn are_right_replies(
  db: State,
  reader_id: Str,
  is_steward: Bool,
  question_id: Str,
  replies: [ShownReply],
) -> Bool {
  (every shown in replies {
    db.replies.row(shown.id) is some(reply)
      and reply.question_id == question_id
      and are_right_words(db, reader_id, is_steward, reply, shown.text, shown.review?.note else "")
      and shown.review?.verdict == reply.review?.verdict
  })
    and (every id: Text {
      if db.replies.row(id) is some(reply)
          and reply.question_id == question_id
          and is_well_formed(db, reply)
          and may_know_of(db, reader_id, is_steward, reply) {
        any shown in replies { shown.id == id }
      }
    })
}

// Once an addition is taken down, only its asker and the stewards get its words.
pub spec fn added_words(
  reader_id: Str,
  is_steward: Bool,
  question: Question,
  added: Addition,
) -> Text? {
  if added.take_down is not none and reader_id != question.asker_id and not is_steward {
    none
  } else {
    added.words()
  }
}

// Each addition is there, with just the words that the reader may have, and the reason if it was
// taken down.
pub spec fn are_right_additions(
  db: State,
  reader_id: Str,
  is_steward: Bool,
  question_id: Text,
  additions: [ShownAddition],
) -> Bool {
  (every shown in additions {
    db.questions.row(question_id) is some(question)
      and db.additions.row((question_id, shown.id)) is some(added)
      and shown.text == added_words(reader_id, is_steward, question, added)
      and shown.take_down?.note == added.take_down?.reason
  })
    and (every key: (Text, Text) {
      if key.0 == question_id and db.additions.row(key) is not none {
        any shown in additions { shown.id == key.1 }
      }
    })
}

// These are the three places where a thread has words that not everyone may read.
pub spec fn is_fit_for(db: State, reader_id: Str, is_steward: Bool, thread: Thread) -> Bool {
  are_right_replies(db, reader_id, is_steward, thread.listing.id, thread.replies)
    and are_right_additions(db, reader_id, is_steward, thread.listing.id, thread.follow_ups)
    and (if thread.refresher is some(shown) {
      any id: Text {
        db.replies.row(id) is some(reply)
          and reply.question_id == shown.question_id
          and are_right_words(db, reader_id, is_steward, reply, shown.text, shown.note)
      }
    })
}
