// A question and its replies, each on a card.
import avatar { Avatar }
import icons { Icon }
import widgets/dialog
import widgets/toasts
import ../../src/board { Member }
import ../../src/questions
import ../../src/replies
import ../../src/threads { ShownReply, ShownReview, Thread }
import ./parts { Ago, StageBadge, called, titled }

pub view QuestionPost(thread: Thread) {
  <article class="card stack">
    <Byline author={thread.listing.asker} verb="asked" at={thread.listing.asked_at}>
      <StageBadge stage={thread.listing.stage}/>
    </Byline>
    if not thread.details.is_blank() { <p class="prose">{thread.details}</p> }
  </article>
}

// `on.rewrite` is given the text of a reply that its author wants to change.
pub view ReplyPost(thread: Thread, reply: ShownReply, on.rewrite: Text) {
  live may_rewrite =
    reply.author.is_me and reply.review?.verdict == :sent_back and thread.reply_refusal is none

  action take_back() {
    skip if running

    text = reply.text else ""
    await Server.replies.take_back(reply.id)
    await on.rewrite(text)
  }

  <article
    class="card stack reply"
    class.accepted={reply.is_accepted}
    class.unapproved={reply.review?.verdict != :approved}
  >
    <Byline author={reply.author} verb="replied" at={reply.written_at}>
      if reply.review is none {
        <span class="badge warning">"Not checked"</span>
      } else if reply.is_accepted and reply.review?.verdict == :approved {
        <span class="badge success"><Icon name={icons.check}/>"Accepted"</span>
      }
    </Byline>
    if reply.text is some(text) { <p class="prose">{text}</p> }
    if reply.review is some(review) { <ReviewNote review={review}/> }
    <div class="row actions">
      if reply.may_accept {
        <AcceptButton subject={thread.listing.subject} reply={reply}/>
      }
      if reply.may_take_back {
        <button on.click={take_back()}>"Take back and edit"</button>
      }
      if @may_rewrite {
        <button on.click={on.rewrite(reply.text else "")}>"Rewrite it"</button>
      }
    </div>
  </article>
}

view Byline(author: Member, verb: Str, at: Moment, children: view()) {
  <div class="row">
    <Avatar name={author.name}/>
    <div class="byline">
      <strong>{titled(author)}</strong>
      <small class="muted">"{verb} "<Ago at={at}/></small>
    </div>
    children()
  </div>
}

view ReviewNote(review: ShownReview) {
  live steward = called(review.steward)

  <div class="review {review.verdict.name}">
    <Icon name={if review.verdict is :approved { icons.shield_check } else { icons.shield_alert }}/>
    <div>
      <strong>
        match review.verdict {
          :approved => "Checked for safety by {@steward}"
          :sent_back => "Sent back by {@steward}"
          :taken_down => "Taken down by {@steward}. Don't follow this advice."
        }
      </strong>
      if not review.note.is_blank() { <p class="note">{review.note}</p> }
    </div>
  </div>
}

view AcceptButton(subject: Text, reply: ShownReply) {
  action accept() {
    skip if running

    detail = "You'll be first in line for the next question on {subject}. You can always pass."
    if await dialog.confirm("Accept {reply.author.name}'s answer?", detail, accept: "Accept") {
      await Server.questions.accept(reply.id)
      toasts.show("You're now first in line for {subject}.", kind: :success)
    }
  }

  <button class="primary" on.click={accept()}>
    <Icon name={icons.check}/>"Accept this answer"
  </button>
}
