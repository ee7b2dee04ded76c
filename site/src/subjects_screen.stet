// Every subject, with the latest stretch of its journey.
import ../../src/account
import ../../src/board { Member }
import ../../src/knowledge { Overview }
import ./layout { Shell }
import ./subject_forms { AddSubjectButton }
import ./wording { initials, titled }

view SubjectsScreen() at "/subjects" in Shell {
  live overviews = await Server.knowledge.overview()
  live me = await Server.account.me()

  <title>"Knowledge"</title>
  <header>
    <hgroup>
      <h1>"How knowledge travels"</h1>
      <p>"Every accepted answer is a link in a chain. Open a subject to follow it."</p>
    </hgroup>
    if @me.is_steward { <AddSubjectButton/> }
  </header>
  <ul class="subjects">
    for overview in @overviews key overview.subject.id { <SubjectCard overview={overview}/> }
  </ul>
}

view SubjectCard(overview: Overview) {
  live subject = overview.subject

  <li class="card subject">
    <Chain members={overview.latest_chain}/>
    <div class="about">
      <h2><a class="cover" href="/subjects/{@subject.id}">{@subject.name}</a></h2>
      <p class="muted">{@subject.summary}</p>
      <div class="row">
        <small class="tally">
          "{overview.answer_count.with_noun("answer", "answers")} · "
          "{overview.learner_count.with_noun("member", "members")} helped"
        </small>
        if @subject.is_retired { <span class="badge end">"Retired"</span> }
      </div>
    </div>
  </li>
}

view Chain(members: [Member]) {
  <div class="bed chain">
    for i, member in members key i {
      <div class="step" class.mine={member.is_me}>
        <span class="token" aria-hidden="true">{initials(member.name)}</span>
        <small>{titled(member)}</small>
      </div>
    }
    if members.is_empty() { <p>"Waiting for its first answer"</p> }
  </div>
}
