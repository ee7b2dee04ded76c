// Where a question has the words that a member is searching for.
import text_search
import ./access { Caller }
import ./saved/question { Question }
import ./showing
import ./state { State }

// Returns the words to look for, in lower case and without accents.
pub fn words_of(typed: Str) -> List<Text> {
  if typed.is_blank() { return [] }
  text_search.fold(typed).words().map(word => Text(word))
}

// It's `in_reply` if the title, the details and the additions that the searcher may read all lack a
// word. The author is that of the oldest reply to have such a word.
pub type Match = in_question | in_reply(author_id: Text)

// Returns none unless each of the words is somewhere. They come from `words_of`.
pub fn find(db: State, caller: Caller, id: Str, question: Question, words: [Text]) -> Match? {
  // So a reply or an addition that the caller may not read never decides whether it matches.
  claim (result is not none) == (every word in words {
    question_has(db, caller, id, question, word)
      or any reply_id: Text { reply_has(db, caller, id, reply_id, word) }
  })

  claim (result is some(:in_question))
    == (every word in words { question_has(db, caller, id, question, word) })
  claim if result is some(:in_reply(author_id)) {
    any reply_id: Text {
      db.replies.row(reply_id)?.author_id == author_id and any word in words {
        not question_has(db, caller, id, question, word)
          and reply_has(db, caller, id, reply_id, word)
      }
    }
  }

  if words.is_empty() { return :in_question }
  texts = readable_question_texts(db, caller, id, question)
  replies = readable_replies(db, caller, id)
  if not words.all(word => has(texts, word) or replies.any(it => it.text.contains(word))) {
    return none
  }

  lacking = words.filter(word => not has(texts, word))
  oldest = replies.first_where(reply => lacking.any(word => reply.text.contains(word)))
  if oldest is some(reply) { :in_reply(reply.author_id) } else { :in_question }
}

fn has(texts: [Text], word: Str) -> Bool { texts.any(text => text.contains(word)) }

// The texts are kept apart, so that a word can't run from one into the next.
fn readable_question_texts(db: State, caller: Caller, id: Str, question: Question) -> List<Text> {
  claim every word: Text {
    has(result, word) == question_has(db, caller, id, question, word)
  }

  added = readable_additions(db, caller, id, question).map(text => text_search.fold(text))
  [text_search.fold(question.title), text_search.fold(question.details)] + added
}

fn readable_additions(db: State, caller: Caller, id: Str, question: Question) -> List<Text> {
  claim every text in result {
    any key: (Text, Text) {
      key.0 == id and readable_addition(db, caller, question, key) == text
    }
  }

  claim every key: (Text, Text) {
    if key.0 == id and readable_addition(db, caller, question, key) is some(text) {
      result.has(text)
    }
  }

  saved = db.additions.all().under(id).to_list()
  saved.filter_map(((_, added)) => access.read_addition(caller, question, added))
}

data FoldedReply { id: Text, author_id: Text, text: Text }

// Gives the oldest first. A reply that the caller may not read is left out, or they could work out
// what it says by guessing words.
fn readable_replies(db: State, caller: Caller, id: Str) -> List<FoldedReply> {
  claim every reply in result {
    db.replies.row(reply.id)?.author_id == reply.author_id and every word: Text {
      reply.text.contains(word) == reply_has(db, caller, id, reply.id, word)
    }
  }

  claim every reply_id: Text {
    every word: Text {
      if reply_has(db, caller, id, reply_id, word) {
        any reply in result { reply.id == reply_id }
      }
    }
  }

  db.replies.all_with_key(it => it.question, id).to_list().filter_map(((reply_id, reply)) => {
    text = try access.read_reply(db, caller, reply)?.text
    FoldedReply { id: reply_id, author_id: reply.author_id, text: text_search.fold(text) }
  })
}

// Whether it's in the title, the details or an addition that the caller may read.
spec fn question_has(db: State, caller: Caller, id: Str, question: Question, word: Str) -> Bool {
  text_search.fold(question.title).contains(word)
    or text_search.fold(question.details).contains(word)
    or any key: (Text, Text) {
      key.0 == id
        and readable_addition(db, caller, question, key) is some(text)
        and text_search.fold(text).contains(word)
    }
}

spec fn readable_addition(
  db: State,
  caller: Caller,
  question: Question,
  key: (Text, Text),
) -> Text? {
  showing.added_words(caller.id, caller.is_steward, question, try db.additions.row(key))
}

// Only a reply that the caller may read counts.
spec fn reply_has(db: State, caller: Caller, id: Str, reply_id: Text, word: Str) -> Bool {
  db.replies.row(reply_id) is some(reply)
    and reply.question_id == id
    and showing.shows_word(db, caller.id, caller.is_steward, reply, word)
}
