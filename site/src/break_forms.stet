// Taking a break from turns, and coming back from one.
import icons { Icon }
import locale
import widgets/dialog
import widgets/toasts
import ../../src/breaks
import ../../src/saved/turn_break { Break, Days }
import ./layout { Field }

pub view BreakNotice(taken: Break) {
  action come_back() {
    skip if running

    await Server.breaks.end()
    toasts.show("Welcome back. Questions can come to you again.", kind: :success)
  }

  <div class="on-break">
    <Icon name={icons.coffee}/>
    <span>{description(taken)}</span>
    <button type="button" on.click={come_back()}>"I'm back"</button>
  </div>
}

table description(taken: Break) -> Text {
  :until(ends_at) => "You're on a break from turns until {locale.date_time(ends_at)}."
  :until_back     => "You're on a break from turns until you come back."
  :after_misses   => "We've paused your turns until you come back, since you missed two."
}

pub view BreakForm(current: Break?) {
  var has_end = false

  fn begin(days: Days?) {
    if await Server.breaks.begin(days, false) is :needs_confirming {
      detail = "Each question that's held for you will open to everyone. Your replies stay."
      if not await dialog.confirm("Pass your turn and take a break?", detail, accept: "Yes, pass") {
        return
      }

      _ = await Server.breaks.begin(days, true)
    }

    toasts.show("Your break has begun.", kind: :success)
  }

  fn begin_with_end(days: Days) { await begin(days) }

  // allow(unchecked-edit): A new break replaces any other, and the fields never show the old one.
  <form
    class="card"
    on.submit={if @has_end { await begin_with_end(form) } else { await begin(none) }}
  >
    <hgroup>
      <h2>"Take a break"</h2>
      <p>"Questions skip you, and you keep your places in line. You can still ask and reply."</p>
    </hgroup>
    if current is some(taken) { <BreakNotice taken={taken}/> }
    <fieldset>
      <legend>"How long"</legend>
      <label>
        <input type="radio" name="length" checked={not @has_end} on.change={@has_end = false}/>
        "Until I come back"
      </label>
      <label>
        <input type="radio" name="length" checked={@has_end} on.change={@has_end = true}/>
        "For a number of days"
      </label>
    </fieldset>
    if @has_end {
      <Field
        label="Days, from 1 to 90"
        name="days"
        inputmode="numeric"
        required
        autocomplete="off"
      />
    }
    <footer>
      <button>
        if current is none { "Start my break" } else { "Replace my break" }
      </button>
    </footer>
  </form>
}
