// How each subject's knowledge has traveled, and who is in line to pass it on.
import server/backend { Now, User }
import ./access { Caller }
import ./board { Member }
import ./breaks
import ./journey { Handover }
import ./lines
import ./state { State }
import ./subjects { ListedSubject }

// An accepted answer. `was_their_turn` says that the question had been offered to its author.
pub data Lesson {
  question_id: Text,
  title: Text,
  accepted_at: Moment,
  was_their_turn: Bool,
  is_taken_down: Bool,
}

// Returns a subject's accepted answers, in the order that they were accepted.
fn accepted(db: State, subject_id: Str) -> List<(Handover, Lesson)> {
  claim if succeeds {
    every item in result { is_as_saved(db, subject_id, item.0, item.1) }
  }

  claim if succeeds {
    every id: Text {
      if db.questions.row(id) is some(question)
          and question.subject_id == subject_id
          and question.status is :answered(_) {
        any item in result { item.1.question_id == id }
      }
    }
  }

  claim if succeeds {
    result.size == db.questions.rows_with(it => it.answered, subject_id).size()
  }

  claim if succeeds {
    every i in 1..result.size { result[i - 1].0.accepted_at <= result[i].0.accepted_at }
  }

  var found = List<(Handover, Lesson)>()
  rows = db.questions.all_with_key(it => it.answered, subject_id).to_list()
  for done, (question_id, question) in rows {
    invariant found.size == done
    invariant every i in 0..done { found[i].1.question_id == rows[i].0 }

    answer = question.answer() else continue
    reply = access.find_reply(db, answer.reply_id)
    handover = Handover {
      helper_id: answer.helper_id,
      learner_id: question.asker_id,
      written_at: reply.written_at,
      accepted_at: answer.accepted_at,
    }

    found.push(
      (
        handover,
        Lesson {
          question_id,
          title: question.title,
          accepted_at: answer.accepted_at,
          was_their_turn: question.turn?.member_id == answer.helper_id,
          is_taken_down: not reply.is_approved(),
        },
      )
    )
  }

  found.sorted_by(((handover, _)) => handover.accepted_at)
}

spec fn is_as_saved(db: State, subject_id: Str, handover: Handover, lesson: Lesson) -> Bool {
  db.questions.row(lesson.question_id) is some(question)
    and question.subject_id == subject_id
    and question.status is :answered(answer)
    and db.replies.row(answer.reply_id) is some(reply)
    and handover.helper_id == answer.helper_id
    and handover.learner_id == question.asker_id
    and handover.written_at == reply.written_at
    and handover.accepted_at == answer.accepted_at
    and lesson.accepted_at == answer.accepted_at
    and lesson.is_taken_down == (reply.review?.verdict != :approved)
}

// ## Every subject

// `latest_chain` has the last few members on the way to the most recent answer.
pub data Overview {
  subject: ListedSubject,
  answer_count: Int,
  learner_count: Int,
  latest_chain: List<Member>,
}

const chain_size = 4

export query overview(user: User, now: Now, db: State) -> List<Overview> {
  caller = access.reader(user, now)
  db.subjects.all().keys().map(id => overview_of(db, caller, id))
}

fn overview_of(db: State, caller: Caller, id: Str) -> Overview {
  handovers = accepted(db, id).map(((handover, _)) => handover)
  stops = journey.follow(handovers)
  chain: List<Size> = if stops.is_empty() { [] } else { journey.path_to(stops, stops.size - 1) }
  shown = chain[max(0, chain.size - chain_size)..]
  Overview {
    subject: subjects.listed(db, caller, id),
    answer_count: handovers.size,
    learner_count: lines.line(db, id).size,
    latest_chain: shown.map(at => board.member(db, caller, stops[at].member_id)),
  }
}

// ## One subject

// `from` is the position of an earlier stop.
pub data ShownArrival { from: Size, lesson: Lesson }
pub data ShownStop { member: Member, arrival: ShownArrival? }
pub data Place { member: Member, is_busy: Bool, is_on_break: Bool }
pub data Travels { subject: ListedSubject, stops: List<ShownStop>, line: List<Place> }

export query travels(user: User, now: Now, db: State, id: Text) -> Travels {
  caller = access.reader(user, now)
  answers = accepted(db, id)
  stops = journey.follow(answers.map(((handover, _)) => handover)).map(stop => ShownStop {
    member: board.member(db, caller, stop.member_id),
    arrival: stop.arrival.map(it => ShownArrival { from: it.from, lesson: answers[it.handover].1 }),
  })

  Travels { subject: subjects.listed(db, caller, id), stops, line: places(db, caller, id) }
}

fn places(db: State, caller: Caller, subject_id: Str) -> List<Place> {
  lines.line(db, subject_id).filter(id => not db.has_left(id)).map(id => Place {
    member: board.member(db, caller, id),
    is_busy: lines.has_question_waiting(db, id, caller.now),
    is_on_break: breaks.is_on_one(db, id, caller.now),
  })
}
