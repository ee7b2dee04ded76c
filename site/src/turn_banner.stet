// Tells a member that a question is theirs to answer, and lets them pass.
import locale
import widgets/dialog
import widgets/toasts
import ../../src/threads { Thread }
import ../../src/turns
import ./parts
import ./wording { time_left }

// With `is_link`, it names the question and leads to it.
pub view TurnBanner(thread: Thread, is_link: Bool = false) {
  live listing = thread.listing

  action pass() {
    skip if running

    // The banner may be showing another question by the time that they confirm.
    id = copy @listing.id
    detail = "It will open to everyone, and you'll keep your place in line."
    if await dialog.confirm("Pass on this question?", detail, accept: "Yes, pass") {
      await Server.turns.pass(id)
      toasts.show("The question is now open to everyone.")
    }
  }

  :turn(_, ends_at) = @listing.stage else return
  percent_left =
    ((ends_at - parts.now).ms() * 100 / max(1, (ends_at - @listing.asked_at).ms())).clamp(0, 100)

  <div class="bed dark stack turn">
    <p class="eyebrow">"Your turn to answer"</p>
    if is_link { <h2>{@listing.title}</h2> }
    <p>{encouragement(thread)}</p>
    <div class="beam"><div style.width="{percent_left}%"></div></div>
    <div class="row">
      <p class="deadline">
        <strong>{time_left(ends_at - parts.now)}</strong>
        <small>"until {locale.date_time(ends_at)}"</small>
      </p>
      <div class="row">
        <button on.click={pass()}>"Pass"</button>
        if is_link {
          <a class="button primary" href="/questions/{@listing.id}">"Read and reply"</a>
        }
      </div>
    </div>
  </div>
}

fn encouragement(thread: Thread) -> Text {
  asker = thread.listing.asker.name
  match thread.replies.last_where(reply => reply.author.is_me) {
    none => "You were helped with {thread.listing.subject}, and now {asker} could use a hand."
    some(reply) if reply.review is none => "Your reply is with a steward, on its way to {asker}."
    some(reply) if reply.review?.verdict == :approved =>
      "Your reply has reached {asker}. Thank you!"
    else => "A steward has left a note on your reply. There's still time for another try."
  }
}
