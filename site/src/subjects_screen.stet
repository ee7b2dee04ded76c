// Every subject that members can ask under.
import ../../src/subjects
import ./layout { Shell }

view SubjectsScreen() at "/subjects" in Shell {
  live all = await Server.subjects.list()

  <title>"Subjects"</title>
  <h1>"Subjects"</h1>
  <ul class="subjects">
    for subject in @all {
      <li class="card subject">
        <h2>{subject.name}</h2>
        <p class="muted">{subject.summary}</p>
      </li>
    }
  </ul>
}
