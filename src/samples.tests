// Saved data that's built by hand, for the tests that call a mutation or a rule with no server.
// No job runs there, and the clock can be set to the millisecond.
import server/private_rows { Private }
import server/saved_state { Tx, fake_tx }
import ./saved/question { Question }
import ./saved/reply { Note, Reply, ReplyText, Review, Verdict }
import ./saved/subject { Subject }
import ./state { State }

// Everything below has this date, unless it's given another time.
pub const time_zero = Moment.epoch()

// Returns a member's transaction, this long after `time_zero`.
pub fn tx_at(time: Duration, user_id: Str) -> Tx { fake_tx(user_id, time_zero + time) }

// Returns a board whose one subject is "glass".
pub fn glass_board(line: List<Text> = []) -> State {
  var db = State {}
  db.subjects.insert("glass", Subject { name: "Glass", summary: "" })
  if not line.is_empty() { db.lines.put("glass", line) }
  db
}

pub fn asked_by(asker_id: Str) -> Question {
  Question { asker_id, subject_id: "glass", title: "Why?", details: "", asked_at: time_zero }
}

// Returns an unchecked reply to the question "q".
pub fn written_by(author_id: Str, text: ReplyText = "Like this") -> Reply {
  Reply { question_id: "q", author_id, written_at: time_zero, text: Private(author_id, text) }
}

// Returns Bo's reply with Sam's verdict, if there is one.
pub fn judged(
  verdict: Verdict?,
  note: Note = "Careful",
  author_id: Str = "bo",
  steward_id: Str = "sam",
  at: Moment = time_zero,
  additions_seen: Int? = 0,
) -> Reply {
  review = verdict.map(it => Review {
    verdict: it,
    steward_id,
    at,
    note: Private(author_id, note),
    additions_seen,
  })

  Reply { ..written_by(author_id), review }
}
