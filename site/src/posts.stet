// A question and its replies, each on a card.
import avatar { Avatar }
import icons { Icon }
import ../../src/board { Member }
import ../../src/threads { ShownReply, ShownReview, Thread }
import ./addition_form { AdditionForm }
import ./parts { Ago, StageBadge }
import ./review_forms { CheckControls, FirstShown, TakeDownAddition, TakeDownReply }
import ./wording { called, titled }

pub view QuestionPost(thread: Thread) {
  <article class="card stack">
    <Byline author={thread.listing.asker} verb="asked" at={thread.listing.asked_at}>
      <StageBadge stage={thread.listing.stage}/>
    </Byline>
    if not thread.details.is_blank() { <p class="words">{thread.details}</p> }
    for added in thread.follow_ups {
      <div class="follow-up">
        <div class="row">
          <small class="muted">"Added "<Ago at={added.at}/></small>
          if added.may_take_down {
            <TakeDownAddition question_id={thread.listing.id} id={added.id}/>
          }
        </div>
        if added.text is some(text) { <p class="words">{text}</p> }
        if added.take_down is some(review) { <ReviewNote review={review}/> }
      </div>
    }
    if thread.may_follow_up { <AdditionForm question_id={thread.listing.id}/> }
  </article>
}

// `children` has any buttons for the asker or the author.
pub view ReplyPost(thread: Thread, reply: ShownReply, first_shown: FirstShown, children: view()) {
  <article
    class="card stack reply"
    class.accepted={reply.is_accepted}
    class.unapproved={reply.review?.verdict != :approved}
  >
    <Byline author={reply.author} verb="replied" at={reply.written_at}>
      if reply.review is none {
        <span class="badge warning">"Not checked"</span>
      } else if reply.is_accepted and reply.review?.verdict == :approved {
        <span class="badge success"><Icon name={icons.check}/>"Accepted"</span>
      }
    </Byline>
    if reply.text is some(text) { <p class="words">{text}</p> }
    if reply.review is some(review) { <ReviewNote review={review}/> }
    if reply.is_outgrown { <OutgrownWarning/> }
    <div class="row actions">
      children()
      if reply.may_take_down { <TakeDownReply thread={thread} reply={reply}/> }
    </div>
    if reply.may_check {
      <CheckControls thread={thread} reply={reply} first_shown={first_shown}/>
    }
  </article>
}

pub view OutgrownWarning() {
  <small class="warning">"The asker added to the question after this was checked."</small>
}

view Byline(author: Member, verb: Str, at: Moment, children: view()) {
  <div class="row">
    <Avatar name={author.name}/>
    <div class="byline">
      <strong>{titled(author)}</strong>
      <small class="muted">"{verb} "<Ago at={at}/></small>
    </div>
    children()
  </div>
}

view ReviewNote(review: ShownReview) {
  live steward = called(review.steward)

  <div class="review {review.verdict.name}">
    <Icon name={if review.verdict is :approved { icons.shield_check } else { icons.shield_alert }}/>
    <div>
      <strong>
        match review.verdict {
          :approved => "Checked for safety by {@steward}"
          :sent_back => "Sent back by {@steward}"
          :taken_down => "Taken down by {@steward}. Don't follow this advice."
        }
      </strong>
      if not review.note.is_blank() { <p class="note">{review.note}</p> }
    </div>
  </div>
}
