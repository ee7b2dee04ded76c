// The first screen, which lists the questions.
import avatar { Avatar }
import icons { Icon }
import widgets/tabs
import ../../src/board { Filter, Listing, Search, Shelf }
import ../../src/breaks
import ../../src/inbox
import ../../src/subjects { ListedSubject }
import ./for_you { ForYou }
import ./layout { Shell }
import ./parts { Ago, StageBadge }
import ./wording { called, time_left, titled }

table shelf_label(shelf: Shelf) -> Str {
  :latest   => "Latest"
  :open     => "Open"
  :answered => "Answered"
  :mine     => "Mine"
}

table empty_message(shelf: Shelf) -> Str {
  :latest   => "No questions yet. Ask the first one, and you'll start a chain."
  :open     => "No questions are open to everyone right now."
  :answered => "Nobody has accepted an answer yet."
  :mine     => "You haven't asked anything yet."
}

view BoardScreen(
  edit shelf: Shelf = :latest,
  edit subject: Text = "",
  edit search: Search = "",
  edit cursor: Text = "",
) at "/" in Shell {
  live page = await Server.board.list(
    Filter { shelf: @shelf, subject_id: @subject, search: @search },
    @cursor,
  )
  live all_subjects = await Server.subjects.list()
  live mine = await Server.inbox.mine()
  live own_break = await Server.breaks.mine()

  <header>
    <hgroup>
      <h1>"Laser cutter help"</h1>
      <p>"Get an answer, then pass it on to the next person who's stuck."</p>
    </hgroup>
    <a class="button primary" href="/ask"><Icon name={icons.plus}/>"Ask a question"</a>
  </header>
  <ForYou inbox={@mine} own_break={@own_break}/>
  <div class="with-aside">
    <div class="stack">
      <tabs.Tabs
        id="shelves"
        aria-label="Questions"
        items={Shelf.all}
        selected={@shelf}
        on.select={
          @shelf = value
          @cursor = ""
        }
      >
        view label(it) { {shelf_label(it)} }
      </tabs.Tabs>
      <div class="filters" on.input={@cursor = ""}>
        <input
          type="search"
          aria-label="Search"
          placeholder="Search"
          maxlength="200"
          value={edit @search}
        />
        <select aria-label="Subject" value={edit @subject}>
          <option value="">"All subjects"</option>
          for it in @all_subjects { <option value={it.id}>{it.name}</option> }
        </select>
      </div>
      <tabs.Panel id="shelves" class="shelf">
        if not @page.questions.is_empty() {
          <ul class="card questions">
            for listed in @page.questions { <QuestionRow listed={listed}/> }
          </ul>
        } else if @search.is_blank() and @subject.is_empty() {
          <p class="empty">{empty_message(@shelf)}</p>
        } else {
          <p class="empty">"No questions match."</p>
        }
      </tabs.Panel>
      <div class="row">
        if not @cursor.is_empty() {
          <button on.click={@cursor = ""}>"Newest questions"</button>
        }
        if @page.next is some(next) {
          <button class="end" on.click={@cursor = next}>"Older questions"</button>
        }
      </div>
    </div>
    <NextInLine listed={@all_subjects}/>
  </div>
}

view QuestionRow(listed: Listing) {
  <li>
    <Avatar name={listed.asker.name}/>
    <div class="summary">
      <a class="cover" href="/questions/{listed.id}">{listed.title}</a>
      <small class="muted">
        "{listed.subject} · {titled(listed.asker)} · "
        <Ago at={listed.asked_at}/>
      </small>
      if listed.found_in_reply_by is some(author) {
        <small class="muted found">"Found in a reply by {called(author)}"</small>
      }
    </div>
    <div class="standing">
      <StageBadge stage={listed.stage}/>
      <small class="muted progress">{progress(listed, parts.now)}</small>
    </div>
  </li>
}

fn progress(listed: Listing, now: Moment) -> Text {
  var facts = List<Text>()
  if listed.approved_count > 0 {
    facts.push(listed.approved_count.with_noun("reply", "replies"))
  }

  if listed.unchecked_count > 0 { facts.push("{listed.unchecked_count} being checked") }
  if listed.stage is :turn(_, ends_at) { facts.push(time_left(ends_at - now)) }
  if facts.is_empty() { "No replies" } else { facts.join(" · ") }
}

view NextInLine(listed: [ListedSubject]) {
  <aside class="card stack">
    <hgroup>
      <h2>"Next in line"</h2>
      <p>"A new question goes first to the last person who was helped, if they're free."</p>
    </hgroup>
    <ul class="list next-up">
      for subject in listed if not subject.is_retired {
        <li>
          <div>
            <a href="/subjects/{subject.id}">{subject.name}</a>
            <small>
              if subject.next is some(next) { {titled(next)} } else { "Anyone" }
            </small>
          </div>
          if subject.next is some(next) { <Avatar name={next.name}/> }
        </li>
      }
    </ul>
  </aside>
}
