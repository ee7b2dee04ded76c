// The top of the board, which has whatever needs the reader's attention.
import icons { Icon }
import ../../src/inbox { Inbox }
import ../../src/saved/turn_break { Break }
import ./break_forms { BreakNotice }
import ./turn_banner { TurnBanner }

pub view ForYou(inbox: Inbox, own_break: Break?) {
  <div class="stack for-you">
    if own_break is some(taken) { <BreakNotice taken={taken}/> }
    if inbox.turn is some(thread) { <TurnBanner thread={thread} is_link={true}/> }
    for listed in inbox.replied {
      <a class="notice replied" href="/questions/{listed.id}">
        <Icon name={icons.message_square_text}/>
        <span>
          "You have {listed.approved_count.with_noun("reply", "replies")} to "
          <strong>{listed.title}</strong>
        </span>
        <Icon name={icons.arrow_right}/>
      </a>
    }
    for listed in inbox.sent_back {
      <a class="notice sent-back" href="/questions/{listed.id}">
        <Icon name={icons.undo_2}/>
        <span>"A steward sent back your reply to "<strong>{listed.title}</strong></span>
        <Icon name={icons.arrow_right}/>
      </a>
    }
  </div>
}
