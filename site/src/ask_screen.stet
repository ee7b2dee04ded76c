// The form for a new question.
import router
import ../../src/account
import ../../src/questions
import ../../src/subjects { ListedSubject }
import ./layout { Field, Shell }
import ./parts { HowItWorks }

view AskScreen(subject: Text = "") at "/ask" in Shell {
  live all_subjects = await Server.subjects.list()
  live me = await Server.account.me()

  <title>"Ask a question"</title>
  <h1>"What are you stuck on?"</h1>
  <div class="with-aside">
    <form
      class="card"
      on.submit={
        // allow(unchecked-edit): The address only suggests a subject for a new question.
        id = await Server.questions.ask(form)
        router.push("/questions/{id}")
      }
    >
      <fieldset>
        <legend>"Subject"</legend>
        <div class="choices">
          for it in @all_subjects if not it.is_retired {
            <SubjectChoice listed={it} is_chosen={it.id == subject}/>
          }
        </div>
      </fieldset>
      <Field
        label="Your question"
        name="title"
        required
        autocomplete="off"
        placeholder="Why is my cut wider on one side of the bed?"
      />
      <div>
        <label>
          "Details"
          <textarea
            name="details"
            placeholder="The material and its thickness, your power and speed, and what you've tried"
          ></textarea>
        </label>
      </div>
      <footer>
        <button type="button" on.click={router.push("/")}>"Cancel"</button>
        <button class="primary">"Ask"</button>
      </footer>
    </form>
    <aside class="stack">
      <div class="card stack">
        <h2>"What happens next"</h2>
        <HowItWorks/>
      </div>
      if @me.is_steward {
        <p class="alert">
          "Since you're the one asking, another steward will have to check the replies."
        </p>
      }
      <p class="alert danger">
        "Fire, smoke or a strange smell? Stop the machine and find a steward now."
      </p>
    </aside>
  </div>
}

view SubjectChoice(listed: ListedSubject, is_chosen: Bool) {
  <label class="choice">
    <input
      type="radio"
      name="subject_id"
      value={listed.id}
      checked={is_chosen}
      aria-label={listed.name}
      required
    />
    <span>
      <strong>{listed.name}</strong>
      <small class="muted">{listed.summary}</small>
      <small class="offer">
        if listed.next_for_me is some(next) {
          "Goes first to {next.name}"
        } else {
          "Opens to everyone"
        }
      </small>
    </span>
  </label>
}
