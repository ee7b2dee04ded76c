// What needs a member's attention.
import server/backend { Now, User }
import ./access { Caller }
import ./board { Listing }
import ./roles
import ./saved/reply { Reply }
import ./showing
import ./state { State }
import ./threads { Thread }

// `turn` is the question that's waiting for them, and `replied` has their own open questions that
// have an approved reply. `sent_back` has the questions where a reply of theirs needs another try.
pub data Inbox { turn: Thread?, replied: List<Listing>, sent_back: List<Listing> }

export query mine(user: User, now: Now, db: State) -> Inbox {
  claim if succeeds and result.turn is some(thread) {
    showing.is_fit_for(db, user.id, roles.is_steward(user.role), thread)
  }

  // It's the question that's waiting for them, and no other is left out.
  claim if succeeds and db.is_valid() {
    every id: Text {
      (result.turn?.listing.id == id)
        == (db.questions.row(id) is some(question) and question.awaited_by_clock(now) == user.id)
    }
  }

  caller = access.reader(user, now)
  var inbox = Inbox { turn: none, replied: [], sent_back: sent_back(db, caller) }
  held = db.questions.all_with_key(it => it.holder_as_saved, caller.id).to_list()
  if held.first_where(((_, it)) => it.awaited_by_clock(now) == caller.id) is some((id, _)) {
    inbox.turn = threads.thread(db, caller, id)
  }

  for row in db.questions.all_with_key(it => it.unanswered, caller.id) {
    listed = board.listing(db, caller, row.key(), row.value())
    if listed.approved_count > 0 { inbox.replied.push(listed) }
  }

  inbox
}

// Nobody has to try again, so a reply that was sent back leaves their board by itself.
const sent_back_shown_for = 72h

fn sent_back(db: State, caller: Caller) -> List<Listing> {
  var latest = Map<Text, Reply>(), listings = List<Listing>()
  for reply in db.replies.all_with_key(it => it.author, caller.id).values() {
    latest[reply.question_id] = reply
  }

  for id, reply in latest {
    review = reply.review else continue
    if review.verdict is :sent_back
        and caller.now < review.at + sent_back_shown_for
        and access.reply_refusal(db, caller, id) is none {
      listings.push(board.listing(db, caller, id, access.find_question(db, id)))
    }
  }

  listings
}
