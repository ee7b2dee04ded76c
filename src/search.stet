// Where a question has the words that a member is searching for.
import text_search
import ./access { Caller }
import ./saved/question { Question }
import ./state { State }

// Returns the words to look for, in lower case and without accents.
pub fn words_of(typed: Str) -> List<Text> {
  if typed.is_blank() { return [] }
  text_search.fold(typed).words().map(word => Text(word))
}

// It's `in_reply` if the asker's own texts lack a word. The author is that of the oldest reply to
// have such a word.
pub type Match = in_question | in_reply(author_id: Text)

// Returns none unless each of the words is somewhere. They come from `words_of`.
pub fn find(db: State, caller: Caller, id: Str, question: Question, words: [Text]) -> Match? {
  if words.is_empty() { return :in_question }
  asked = askers_texts(db, id, question)
  replies = readable_replies(db, caller, id)
  var oldest: Int? = none
  for word in words {
    if asked.any(text => text.contains(word)) { continue }
    at = try replies.find_where(reply => reply.text.contains(word))
    oldest = min(at, oldest else at)
  }

  if oldest is some(at) { :in_reply(replies[at].author_id) } else { :in_question }
}

// The texts are kept apart, so that a word can't run from one into the next.
fn askers_texts(db: State, id: Str, question: Question) -> List<Text> {
  added = db.follow_ups.all().under(id).values().map(it => text_search.fold(it.text))
  [text_search.fold(question.title), text_search.fold(question.details)] + added
}

data FoldedReply { author_id: Text, text: Text }

// Gives the oldest first. A reply that the caller may not read is left out, or they could work out
// what it says by guessing words.
fn readable_replies(db: State, caller: Caller, id: Str) -> List<FoldedReply> {
  db.replies.all_with_key(it => it.question, id).values().filter_map(reply => {
    text = try access.read_reply(db, caller, reply)?.text
    FoldedReply { author_id: reply.author_id, text: text_search.fold(text) }
  })
}
