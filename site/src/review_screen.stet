// The replies that are waiting for a steward, each under its question.
import icons { Icon }
import ../../src/reviews
import ./layout { Shell }
import ./posts { QuestionPost, ReplyPost }
import ./review_forms { FirstShown }

view ReviewScreen() at "/review" in Shell {
  live waiting = await Server.reviews.queue()
  var first_shown = FirstShown(@waiting)

  <title>"Safety check"</title>
  <hgroup>
    <h1>"Safety check"</h1>
    <p>
      "An asker can't see a reply until a steward approves it. The oldest questions come first."
    </p>
  </hgroup>
  <div class="with-aside">
    <div class="stack queue">
      if @waiting.is_empty() {
        <div class="empty">
          <Icon name={icons.shield_check}/><p>"No replies are waiting for you."</p>
        </div>
      }
      for thread in @waiting key thread.listing.id {
        <div class="stack">
          <hgroup>
            <span class="eyebrow">{thread.listing.subject}</span>
            <h2><a href="/questions/{thread.listing.id}">{thread.listing.title}</a></h2>
          </hgroup>
          <QuestionPost thread={thread}/>
          for reply in thread.replies if reply.may_check {
            <ReplyPost thread={thread} reply={reply} first_shown={@first_shown}/>
          }
        </div>
      }
    </div>
    <aside class="card stack">
      <h2>"Send it back if it suggests"</h2>
      <ul class="list">
        <li>"PVC, vinyl or a material that nobody can name"</li>
        <li>"Leaving the machine while it runs"</li>
        <li>"Getting around the lid switch"</li>
        <li>"Running without the exhaust or the chiller"</li>
        <li>"Opening the tube bay or moving the mirrors"</li>
      </ul>
    </aside>
  </div>
}
