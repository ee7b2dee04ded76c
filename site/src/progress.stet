// The steps that a question goes through, and how far it has come.
import locale
import ../../src/threads { ShownTurn, Thread }
import ./parts
import ./wording { called, time_left, titled }

type Position = done | current | ahead
data Step { title: Text, detail: Text, position: Position }

pub view Progress(thread: Thread) {
  <div class="card stack">
    <h2>"Where it stands"</h2>
    <ol class="timeline">
      for i, step in steps(thread, parts.now) key i {
        <li class={step.position.name} aria-current={if step.position is :current { "step" }}>
          <strong>{step.title}</strong>
          <small class="muted">{step.detail}</small>
        </li>
      }
    </ol>
  </div>
}

fn steps(thread: Thread, now: Moment) -> List<Step> {
  listing = thread.listing
  var all = List<Step>()
  all.push(Step("Asked by {called(listing.asker)}", locale.date_time(listing.asked_at), :done))
  if thread.turn is some(turn) { all.push(turn_step(thread, turn, now)) }
  if open_step(thread) is some(step) { all.push(step) }
  all.push(match listing.stage {
    :answered(helper) =>
      Step("Answered by {called(helper)}", "That put {called(listing.asker)} in line", :done)
    :withdrawn => Step("Withdrawn", "It takes no more replies", :done)
    else => Step("An answer is accepted", "That puts {called(listing.asker)} in line", :ahead)
  })

  all
}

fn turn_step(thread: Thread, turn: ShownTurn, now: Moment) -> Step {
  title = "Offered to {called(turn.member)}"
  if thread.listing.stage is :turn(_, ends_at) {
    return Step(title, time_left(ends_at - now), :current)
  }

  detail: Text = match turn.ending {
    some(:passed) => "{titled(turn.member)} passed"
    some(:member_left) => "They had left the board"
    none if thread.listing.stage is not :open => "It was closed within the two days"
    else => "The two days ran out"
  }

  Step(title, detail, :done)
}

// A question that's closed during its turn never opens to everyone.
fn open_step(thread: Thread) -> Step? {
  title = "Open to everyone"
  detail = if thread.turn is none { "Nobody in line was free" } else { "Any member may reply" }
  match thread.listing.stage {
    :turn(_, ends_at) => Step(title, "By {locale.date_time(ends_at)}", :ahead)
    :open => Step(title, detail, :current)
    else => if thread.turn is some(turn) and turn.ending is none {
      none
    } else {
      Step(title, detail, :done)
    }
  }
}

fn Step.new(title: Str, detail: Str, position: Position) -> Step {
  Step { title, detail, position }
}
