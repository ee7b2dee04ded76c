// One question, its replies, and whatever the reader can do about it.
import drafts
import editing { Draft }
import icons { Icon }
import widgets/dialog
import widgets/toasts
import ../../src/breaks
import ../../src/questions
import ../../src/replies
import ../../src/saved/reply { ReplyText }
import ../../src/threads { Refresher, ShownReply, Thread }
import ./layout { Shell }
import ./posts { OutgrownWarning, QuestionPost, ReplyPost }
import ./progress { Progress }
import ./review_forms { FirstShown }
import ./turn_banner { TurnBanner }

view QuestionScreen(id: Text) at "/questions/{id}" in Shell {
  live thread = await Server.threads.one(id)
  live listing = @thread.listing

  <title>{@listing.title}</title>
  <hgroup>
    <a class="eyebrow" href="/subjects/{@listing.subject_id}">{@listing.subject}</a>
    <h1>{@listing.title}</h1>
  </hgroup>
  <div class="with-aside">
    <div class="stack">
      if @thread.may_pass { <TurnBanner thread={@thread}/> }
      <QuestionPost thread={@thread}/>
      <Replies thread={@thread}/>
    </div>
    <aside class="stack">
      if @thread.refresher is some(refresher) { <RefresherCard refresher={refresher}/> }
      <Progress thread={@thread}/>
      if @thread.may_withdraw { <WithdrawButton id={id}/> }
    </aside>
  </div>
}

// The replies, and the form for another. Once a reply is taken back, the draft is the only copy of
// its words. So that's kept on the device, and is shown even when it can't be sent.
view Replies(thread: Thread) {
  live listing = thread.listing
  var first_shown = FirstShown([thread])
  var draft = Draft<ReplyText>.blank()
  live has_form = thread.reply_refusal is none or not @draft.text().is_empty()

  fn copy_to_draft(reply: ShownReply) {
    (typed, words) = (Text(@draft.text()), reply.text else "")
    if typed.contains(words) { return }
    editing.enter(edit @draft, if typed.is_blank() { words } else { "{typed}\n\n{words}" })
  }

  action take_back(reply: ShownReply) {
    skip if running

    copy_to_draft(reply)
    await Server.replies.take_back(reply.id)
  }

  for reply in thread.replies {
    <ReplyPost thread={thread} reply={reply} first_shown={@first_shown}>
      if reply.may_accept { <AcceptButton subject={@listing.subject} reply={reply}/> }
      if reply.may_take_back {
        <button on.click={take_back(reply)}>"Take back and edit"</button>
      }
      if may_rewrite(thread, reply) {
        <button on.click={copy_to_draft(reply)}>"Rewrite it"</button>
      }
    </ReplyPost>
  }
  <HiddenReplies thread={thread}/>
  if thread.reply_refusal is some(reason) {
    if @has_form or (not @listing.asker.is_me and @listing.stage is :turn(_, _) | :open) {
      <p class="aside-note"><Icon name={icons.lock}/>{reason}</p>
    }
  }
  <form
    class="card"
    hidden={not @has_form}
    edits={edit @draft}
    key={@listing.id}
    on.submit={
      _ = await Server.replies.send(@listing.id, form)
      form.reset()
    }
  >
    <div>
      <label>
        "Your reply"
        <textarea
          value={edit @draft}
          required
          placeholder="What worked for you? You don't have to be an expert."
        ></textarea>
      </label>
    </div>
    <drafts.Autosave name="reply"/>
    if thread.reply_refusal is none {
      <div class="row">
        <small class="muted">"A steward checks it before {@listing.asker.name} sees it."</small>
        <button class="primary end">"Send reply"</button>
      </div>
    }
  </form>
}

fn may_rewrite(thread: Thread, reply: ShownReply) -> Bool {
  reply.author.is_me and reply.review?.verdict == :sent_back and thread.reply_refusal is none
}

view HiddenReplies(thread: Thread) {
  live count = thread.listing.unchecked_count - thread.replies.count(reply => reply.review is none)

  if @count > 0 {
    <p class="aside-note">
      <Icon name={icons.shield}/>
      "{@count.with_noun("reply is", "replies are")} with a steward for a safety check."
    </p>
  } else if thread.replies.is_empty() and thread.listing.asker.is_me {
    <p class="aside-note"><Icon name={icons.message_square}/>"There are no replies."</p>
  }
}

view RefresherCard(refresher: Refresher) {
  <div class="card stack refresher">
    <h2>"What {refresher.helper.name} told you"</h2>
    <a href="/questions/{refresher.question_id}">{refresher.title}</a>
    <blockquote>{refresher.text}</blockquote>
    if not refresher.note.is_blank() { <p class="success">"Safety note: {refresher.note}"</p> }
    if refresher.is_outgrown { <OutgrownWarning/> }
  </div>
}

view AcceptButton(subject: Text, reply: ShownReply) {
  action accept() {
    skip if running

    detail = if await Server.breaks.mine() is none {
      "You'll be first in line for the next question on {subject}. You can always pass."
    } else {
      "You'll be first in line for {subject}, but questions will skip you during your break."
    }

    if await dialog.confirm("Accept {reply.author.name}'s answer?", detail, accept: "Accept") {
      await Server.questions.accept(reply.id)
      toasts.show("You're now first in line for {subject}.", kind: :success)
    }
  }

  <button class="primary" on.click={accept()}>
    <Icon name={icons.check}/>"Accept this answer"
  </button>
}

view WithdrawButton(id: Text) {
  action withdraw() {
    skip if running

    detail = "It will leave the board, and nobody will be able to reply."
    if await dialog.confirm(
      "Withdraw this question?",
      detail,
      accept: "Withdraw",
      is_destructive: true,
    ) {
      await Server.questions.withdraw(id)
    }
  }

  <button class="ghost" on.click={withdraw()}>
    <Icon name={icons.archive}/>"Withdraw this question"
  </button>
}
