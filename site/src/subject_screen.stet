// One subject: its diagram, the same answers as a table, and its line.
import avatar { Avatar }
import fields
import icons { Icon }
import extra/data_table
import ../../src/account
import ../../src/knowledge { Place, ShownStop }
import ./diagram { Diagram }
import ./layout { Shell }
import ./parts { Ago }
import ./subject_forms { EditSubjectButton }
import ./wording { titled }

view SubjectScreen(id: Text) at "/subjects/{id}" in Shell {
  live travels = await Server.knowledge.travels(id)
  live me = await Server.account.me()
  live subject = @travels.subject

  <title>{@subject.name}</title>
  <header>
    <hgroup>
      <a class="eyebrow" href="/subjects">"Knowledge"</a>
      <h1>{@subject.name}</h1>
      <p>{@subject.summary}</p>
    </hgroup>
    if @me.is_steward { <EditSubjectButton subject={@subject}/> }
    if @subject.is_retired {
      <span class="badge">"Retired"</span>
    } else {
      <a class="button primary" href="/ask?subject={id}">
        <Icon name={icons.plus}/>"Ask about this"
      </a>
    }
  </header>
  if @travels.stops.is_empty() {
    <div class="empty">
      <Icon name={icons.waypoints}/>
      <p>"The diagram begins when someone accepts the first answer on this subject."</p>
    </div>
  } else {
    <Diagram stops={@travels.stops}/>
    <div class="with-aside">
      <AnswerTable stops={@travels.stops}/>
      <Line places={@travels.line}/>
    </div>
  }
}

data AnswerRow {
  id: Text,
  title: Text,
  helper: Text,
  learner: Text,
  accepted_at: Moment,
  is_taken_down: Bool,
}

AnswerRow is fields.Fields

fn answer_rows(stops: [ShownStop]) -> List<AnswerRow> {
  stops.filter_map(stop => {
    arrival = try stop.arrival
    some(AnswerRow {
      id: arrival.lesson.question_id,
      title: arrival.lesson.title,
      helper: titled(stops[arrival.from].member),
      learner: titled(stop.member),
      accepted_at: arrival.lesson.accepted_at,
      is_taken_down: arrival.lesson.is_taken_down,
    })
  })
}

view AnswerTable(stops: [ShownStop]) {
  live columns = [
    data_table.column("title", "Question", cell_class: "wrap"),
    data_table.column("helper", "From"),
    data_table.column("learner", "To"),
    data_table.column("accepted_at", "Accepted"),
  ]
  live rows = answer_rows(stops)
  live table = data_table.table(@rows, row => row.id, @columns, default_sort: "-accepted_at")

  <div class="stack">
    <data_table.Table table={@table} label="Accepted answers">
      view cell(row, field) {
        match field {
          "title" => <span>
            <a href="/questions/{row.id}">{row.title}</a>
            if row.is_taken_down { " " <span class="badge danger">"Taken down"</span> }
          </span>
          "accepted_at" => <Ago at={row.accepted_at}/>
          else => "{@table.cell_text(row, field)}"
        }
      }
    </data_table.Table>
    if @rows.size > 25 { <data_table.Footer table={@table}/> }
  </div>
}

view Line(places: [Place]) {
  live next = places.find_where(place => not place.is_busy and not place.is_on_break)

  <aside class="card stack">
    <hgroup>
      <h2>"In line to answer"</h2>
      <p>"Whoever was helped last is at the front."</p>
    </hgroup>
    <ol class="list line">
      for i, place in places key i {
        <li>
          <Avatar name={place.member.name}/>
          <div>
            <span class="who">{titled(place.member)}</span>
            if place.is_busy { <small>"Has a question waiting"</small> }
            if place.is_on_break { <small>"On a break"</small> }
          </div>
          if @next == i { <span class="badge primary">"Next"</span> }
        </li>
      }
    </ol>
  </aside>
}
