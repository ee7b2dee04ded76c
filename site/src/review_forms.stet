// A steward's controls for one reply or addition.
import calls
import icons { Icon }
import widgets/dialog
import widgets/toasts
import ../../src/follow_ups
import ../../src/reviews
import ../../src/saved/reply { Note, Verdict }
import ../../src/threads { ShownReply, Thread }
import ./wording { called }

// The replies that were there when a screen was opened. The screen follows changes, so a new reply
// can take the place of one that the steward has just read. They have to open it first, or a press
// that was meant for the old words would approve it. So keep this in a var that lasts as long as
// the screen, and never in a live value.
pub type FirstShown { reply_ids: List<Text> }

pub fn FirstShown.new(threads: [Thread]) -> FirstShown {
  FirstShown { reply_ids: threads.flat_map(thread => thread.replies.map(reply => reply.id)) }
}

pub view CheckControls(thread: Thread, reply: ShownReply, first_shown: FirstShown) {
  var is_open = first_shown.reply_ids.has(reply.id) or reply.author.is_me

  if @is_open {
    <CheckForm thread={thread} reply={reply}/>
  } else {
    <div class="row check-form">
      <strong class="warning">"This reply is new since you opened this screen."</strong>
      <button class="end" on.click={@is_open = true}>"Check it"</button>
    </div>
  }
}

view CheckForm(thread: Thread, reply: ShownReply) {
  live decision = calls.deciding_on(Int(thread.follow_ups.size))
  var note = ""

  action decide(verdict: Verdict, confirmation: Text) {
    skip if running

    checked = Note.of(@note) else fail calls.invalid("Keep the note to 1,000 characters.")
    await Server.reviews.decide(reply.id, @decision.seen, verdict, checked)
    toasts.show(confirmation, kind: :success)
  }

  <div class="stack check-form">
    <label>
      "Safety note"
      <textarea
        value={edit @note}
        placeholder="Add a caution if you approve, or say why you're sending it back"
      ></textarea>
    </label>
    <div class="row">
      <button
        class="primary"
        on.click={decide(:approved, "Approved. {thread.listing.asker.name} can see it now.")}
      >
        <Icon name={icons.shield_check}/>"Approve"
      </button>
      <button on.click={decide(:sent_back, "Sent back to {called(reply.author)}.")}>
        <Icon name={icons.undo_2}/>"Send back"
      </button>
    </div>
  </div>
}

pub view TakeDownReply(thread: Thread, reply: ShownReply) {
  live decision = calls.deciding_on(Int(thread.follow_ups.size))

  <TakeDownButton
    noun="reply"
    on.confirm={await Server.reviews.decide(reply.id, @decision.seen, :taken_down, value.note)}
  />
}

pub view TakeDownAddition(question_id: Text, id: Text) {
  <TakeDownButton
    noun="addition"
    aria-label="Take down this addition"
    on.confirm={await Server.follow_ups.take_down(question_id, id, value.note)}
  />
}

data Warning { note: Note }

view TakeDownButton(noun: Str, on.confirm: Warning, ...button) {
  var is_asking = false

  <button class="ghost small end" on.click={@is_asking = true} ...>
    <Icon name={icons.shield_alert}/>"Take down"
  </button>
  if @is_asking {
    <dialog.Dialog aria-label="Take this {noun} down" on.close={@is_asking = false}>
      <form on.submit={await on.confirm(form)}>
        <hgroup>
          <h2>"Take this {noun} down?"</h2>
          <p>"Members will see your warning in its place. This can't be undone."</p>
        </hgroup>
        <div>
          <label>"What's unsafe about it?" <textarea name="note" required></textarea></label>
        </div>
        <footer>
          <button type="button" on.click={@is_asking = false}>"Cancel"</button>
          <button class="danger">"Take it down"</button>
        </footer>
      </form>
    </dialog.Dialog>
  }
}
