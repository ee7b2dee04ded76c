// Small pieces that several screens draw.
import icons { Icon }
import widgets/relative_time { RelativeTime }
import ../../src/board { Member, Stage }

// What to call a member in the middle of a sentence.
pub fn called(member: Member) -> Text {
  if member.is_me { "you" } else { member.name }
}

// What to call a member at the start of a sentence, or in a label.
pub fn titled(member: Member) -> Text {
  if member.is_me { "You" } else { member.name }
}

pub view Ago(at: Moment) { <RelativeTime at={at} is_past={true}/> }

// The time, near enough for a countdown in minutes.
pub var now = Clock.now()

task keep_time {
  loop {
    await sleep(20s)
    @now = Clock.now()
  }
}

pub fn time_left(left: Duration) -> Text {
  minutes = left.ms().ceil_div(60_000)
  if minutes <= 0 { return "Time's up" }
  if minutes < 120 { return "{minutes.with_noun("minute", "minutes")} left" }
  "{(minutes + 30) / 60} hours left"
}

expect time_left(48h - 5s) == "48 hours left" and time_left(2h + 29m) == "2 hours left"
expect time_left(119m) == "119 minutes left" and time_left(1s) == "1 minute left"
expect time_left(0s) == "Time's up"

pub view StageBadge(stage: Stage) {
  match stage {
    :turn(holder, _) => <span
      class="badge stage"
      class.primary={holder.is_me}
      class.warning={not holder.is_me}
    >
      <Icon name={icons.hourglass}/>
      if holder.is_me { "Your turn" } else { "{holder.name}'s turn" }
    </span>
    :open => <span class="badge stage hue-2"><Icon name={icons.users}/>"Open to everyone"</span>
    :answered(helper) => <span class="badge stage success">
      <Icon name={icons.check}/>"Answered by {called(helper)}"
    </span>
    :withdrawn => <span class="badge stage">"Withdrawn"</span>
  }
}
