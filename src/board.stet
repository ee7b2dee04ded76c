// Questions as a list shows them.
import server/backend { Now, User }
import ./access { Caller }
import ./saved/question { Question }
import ./search
import ./state { State }

// A member as other members see them.
pub data Member { name: Text, is_me: Bool }

pub fn member(db: State, caller: Caller, id: Str) -> Member {
  Member { name: db.name_of(id), is_me: id == caller.id }
}

pub type Stage = turn(holder: Member, ends_at: Moment) | open | answered(by: Member) | withdrawn

// `found_in_reply_by` is only set by a search that needed the replies to match this question.
pub data Listing {
  key id: Text,
  title: Text,
  subject_id: Text,
  subject: Text,
  asker: Member,
  asked_at: Moment,
  stage: Stage,
  approved_count: Int,
  unchecked_count: Int,
  found_in_reply_by: Member? = none,
}

pub fn listing(db: State, caller: Caller, id: Str, question: Question) -> Listing {
  Listing {
    id,
    title: question.title,
    subject_id: question.subject_id,
    subject: db.subjects.get(question.subject_id)?.name else panic("subjects are never removed"),
    asker: member(db, caller, question.asker_id),
    asked_at: question.asked_at,
    stage: stage(db, caller, question),
    approved_count: db.replies.count_by(it => it.approved, id),
    unchecked_count: unchecked_count(db, id, question),
  }
}

// Stewards aren't asked to check the replies to a question that has been withdrawn.
pub fn unchecked_count(db: State, id: Str, question: Question) -> Int {
  if question.status is :withdrawn { 0 } else { db.replies.count_by(it => it.unchecked, id) }
}

fn stage(db: State, caller: Caller, question: Question) -> Stage {
  match question.status {
    :unanswered => if question.holder_by_clock(caller.now) is some(holder)
        and question.turn is some(turn) {
      :turn(member(db, caller, holder), turn.ends_at)
    } else {
      :open
    }
    :answered(answer) => :answered(member(db, caller, answer.helper_id))
    :withdrawn => :withdrawn
  }
}

pub type Shelf = latest | open | answered | mine

fn Shelf.holds(self, listed: Listing) -> Bool {
  match self {
    :latest => listed.stage is not :withdrawn
    :open => listed.stage is :open
    :answered => listed.stage is :answered(_)
    :mine => listed.asker.is_me
  }
}

// Each word is looked for in every question, so a long search would keep the server busy. The limit
// leaves room to paste any title.
pub type Search = Text where it.char_count() <= 200, "Search for up to 200 characters."

// An empty `subject_id` stands for every subject.
pub data Filter { shelf: Shelf = :latest, subject_id: Text = "", search: Search = "" }

// `next` is the cursor for the following page, if there is one.
pub data BoardPage { questions: List<Listing>, next: Text? }

const page_size = 25

// Gives the newest questions first.
export query list(user: User, now: Now, db: State, filter: Filter, cursor: Text) -> BoardPage {
  caller = access.reader(user, now)
  words = search.words_of(filter.search)
  page = db.questions.all().reversed().page(cursor, page_size, (id, question) => {
    if not filter.subject_id.is_empty() and question.subject_id != filter.subject_id { return none }
    listed = listing(db, caller, id, question)
    if not filter.shelf.holds(listed) { return none }
    match try search.find(db, caller, id, question, words) {
      :in_question => some(listed)
      :in_reply(author_id) =>
        some(Listing { ..listed, found_in_reply_by: member(db, caller, author_id) })
    }
  })

  BoardPage { questions: page.items, next: page.next }
}
