// Small pieces that several screens draw.
import icons { Icon }
import widgets/relative_time { RelativeTime }
import ../../src/board { Stage }
import ./wording { called }

pub view Ago(at: Moment) { <RelativeTime at={at} is_past={true}/> }

// The time, near enough for a countdown in minutes.
pub var now = Clock.now()

task keep_time {
  loop {
    await sleep(20s)
    @now = Clock.now()
  }
}

pub view StageBadge(stage: Stage) {
  match stage {
    :turn(holder, _) => <span
      class="badge stage"
      class.primary={holder.is_me}
      class.warning={not holder.is_me}
    >
      <Icon name={icons.hourglass}/>
      if holder.is_me { "Your turn" } else { "{holder.name}'s turn" }
    </span>
    :open => <span class="badge stage open"><Icon name={icons.users}/>"Open to everyone"</span>
    :answered(helper) => <span class="badge stage success">
      <Icon name={icons.check}/>"Answered by {called(helper)}"
    </span>
    :withdrawn => <span class="badge stage">"Withdrawn"</span>
  }
}

pub view HowItWorks() {
  <ol class="steps">
    <li>"Your question goes to the last person helped on its subject."</li>
    <li>"If they pass, or two days go by, it opens to everyone."</li>
    <li>"A steward checks each reply for safety before you see it."</li>
    <li>"Accept the one that works, and the next question comes to you."</li>
  </ol>
}
