// Whether a question has the words that a member is searching for.
import text_search
import ./saved/question { Question }
import ./state { State }

// Returns the words to look for, in lower case and without accents.
pub fn words_of(typed: Str) -> List<Text> {
  if typed.is_blank() { return [] }
  text_search.fold(typed).words().map(word => Text(word))
}

// `words` come from `words_of`.
pub fn matches(db: State, id: Str, question: Question, words: [Text]) -> Bool {
  if words.is_empty() { return true }
  asked = askers_texts(db, id, question)
  words.all(word => asked.any(text => text.contains(word)))
}

// The texts are kept apart, so that a word can't run from one into the next.
fn askers_texts(db: State, id: Str, question: Question) -> List<Text> {
  added = db.follow_ups.all().under(id).values().map(it => text_search.fold(it.text))
  [text_search.fold(question.title), text_search.fold(question.details)] + added
}
