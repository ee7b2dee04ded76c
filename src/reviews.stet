// The stewards' safety check, which every reply has to pass.
import calls { Seen }
import server/backend { Now, Staff, Tx }
import server/private_rows { Private }
import ./access { Caller }
import ./notices
import ./roles
import ./saved/question { Question }
import ./saved/reply { Note, Reply, Review, Verdict }
import ./showing
import ./state { State }
import ./threads { Thread }
import ./turns

// Gives the questions that have replies for this steward to check, oldest first.
export query queue(staff: Staff, now: Now, db: State) -> List<Thread> {
  claim if succeeds {
    every thread in result {
      showing.is_fit_for(db, staff.id, roles.is_steward(staff.role), thread)
    }
  }

  // No reply that this steward could approve is left waiting unseen.
  claim if succeeds and roles.is_steward(staff.role) {
    every id: Text {
      if db.replies.row(id) is some(reply) and is_due(db, staff.id, reply) {
        any thread in result { thread.listing.id == reply.question_id }
      }
    }
  }

  caller = access.staff_reader(staff, now)
  to_check(db, caller).keys().map(id => threads.thread(db, caller, id))
}

export query waiting_count(staff: Staff, now: Now, db: State) -> Int {
  to_check(db, access.staff_reader(staff, now)).values().sum()
}

// Returns how many replies the caller has to check, by question id.
fn to_check(db: State, caller: Caller) -> Map<Text, Int> {
  claim if succeeds and caller.is_steward {
    every id: Text {
      if db.replies.row(id) is some(reply) and is_due(db, caller.id, reply) {
        result.has(reply.question_id)
      }
    }
  }

  var counts = Map<Text, Int>()
  unchecked = db.replies.all_by(it => it.unchecked).values()
  for done, reply in unchecked {
    invariant every i in 0..done {
      if caller.is_steward and is_due(db, caller.id, unchecked[i]) {
        counts.has(unchecked[i].question_id)
      }
    }

    question = access.find_question(db, reply.question_id)
    if access.verdict_refusal(caller, question, reply, :approved) is none {
      counts.get_or_insert(reply.question_id, 0) += 1
    }
  }

  counts
}

spec fn is_due(db: State, steward_id: Str, reply: Reply) -> Bool {
  reply.review is none
    and db.questions.row(reply.question_id) is some(question)
    and question.asker_id != steward_id
    and question.status is not :withdrawn
}

// Whether a reply is safe depends on the question, so the steward has to have seen all of that.
// `follow_up_count` is how many additions they were shown.
export mutation decide(
  _: Staff,
  edit db: State,
  edit tx: Tx,
  id: Text,
  follow_up_count: Seen<Int>,
  verdict: Verdict,
  note: Note,
) {
  claim succeeds
    == (may_decide(old db, old tx, id, follow_up_count.value, verdict)
      and (verdict is :approved or not note.is_blank()))
  claim if succeeds {
    db.replies.row(id) is some(saved)
      and saved.review is some(review)
      and review.verdict == verdict
      and review.note == Private(saved.author_id, note)
  }

  // Nobody who may be following an unsafe reply is left untold.
  claim if succeeds and verdict is :taken_down {
    db.replies.row(id) is some(saved)
      and db.questions.row(saved.question_id) is some(asked)
      and notices.tell(_, asked.asker_id, :taken_down, saved.question_id) called
      and (saved.author_id == old tx.user_id
        or notices.tell(_, saved.author_id, :yours_unsafe, saved.question_id) called)
  }

  // So taking this reply down recalls its mail, and no other reply's.
  claim before notices.tell(_, _, _, _, named) { named is none or named == id }

  var reply = access.find_reply(db, id)
  question = access.find_question(db, reply.question_id)
  access.enforce(access.verdict_refusal(access.writer(tx), question, reply, verdict))
  follow_up_count.check_unchanged(
    db.additions.count_under(reply.question_id),
    "The asker has just added to the question. Read that, and then decide.",
  )
  if verdict is not :approved and note.is_blank() {
    fail calls.invalid("Say what's wrong with it, so that it can be put right.", field: "note")
  }

  turns.catch_up_question(edit db, edit tx, reply.question_id)
  reply.review = Review {
    verdict,
    steward_id: tx.user_id,
    at: tx.now,
    note: Private(reply.author_id, note),
    additions_seen: follow_up_count.value,
  }

  if verdict is :approved {
    turns.note_answer(edit db, reply.question_id, reply.author_id)
  }

  announce(edit tx, verdict, id, reply, question)
  db.replies.put(id, reply)
}

spec fn may_decide(db: State, tx: Tx, id: Str, additions_seen: Int, verdict: Verdict) -> Bool {
  roles.is_steward(tx.role)
    and db.replies.row(id) is some(reply)
    and db.questions.row(reply.question_id) is some(question)
    and question.asker_id != tx.user_id
    and additions_seen == db.additions.count_under(reply.question_id)
    and (if verdict is :taken_down {
      reply.review?.verdict == :approved
    } else {
      reply.review is none and question.status is not :withdrawn
    })
}

fn announce(edit tx: Tx, verdict: Verdict, id: Text, reply: Reply, question: Question) {
  asker_id = question.asker_id
  match verdict {
    :approved if question.status is :answered(_) =>
      notices.tell(edit tx, asker_id, :another_reply, reply.question_id, reply_id: id)
    :approved => notices.tell(edit tx, asker_id, :approved, reply.question_id, reply_id: id)
    :sent_back => notices.tell(edit tx, reply.author_id, :sent_back, reply.question_id)
    :taken_down => {
      notices.tell(edit tx, asker_id, :taken_down, reply.question_id)
      if reply.author_id != tx.user_id {
        notices.tell(edit tx, reply.author_id, :yours_unsafe, reply.question_id)
      }
    }
  }
}
