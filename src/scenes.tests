// The steps that many scenes share. They call the server as the page would.
import calls { ExportCall }
import server/scenarios { TestClient }
import ./saved/question { Title }
import ./subjects
import ./questions

pub fn subject_id(member: TestClient, name: Str) -> Text {
  found = member.send(Server.subjects.list()).filter(subject => subject.name == name)
  found[0].id
}

// Returns the question's id.
pub fn ask(asker: TestClient, title: Title = "How do I focus?", on: Str = "Focusing") -> Text {
  asker.send(Server.questions.ask(subject_id(asker, on), title, ""))
}

// Returns what the member is told when the call is refused, or "" if it works.
pub fn refusal<T: Owned>(member: TestClient, call: ExportCall<T>) -> Text {
  _ = member.send(call) catch error { return "{error.message}" }
  ""
}
