// Lets an asker add to their question.
import icons { Icon }
import ../../src/follow_ups

pub view AdditionForm(question_id: Text) {
  var is_open = false

  if @is_open {
    <form
      on.submit={
        await Server.follow_ups.add(question_id, form)
        @is_open = false
      }
    >
      <div>
        <label>
          "What would you like to add?" <textarea name="text" required autofocus></textarea>
        </label>
      </div>
      <footer>
        <button type="button" on.click={@is_open = false}>"Cancel"</button>
        <button class="primary">"Add"</button>
      </footer>
    </form>
  } else {
    <div class="row">
      <button on.click={@is_open = true}><Icon name={icons.plus}/>"Add details"</button>
    </div>
  }
}
