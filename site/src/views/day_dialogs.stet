// The dialogs that change a day that's already in the diary.
import time { Date }
import unicode
import widgets/dialog
import ../rules/day { Day }
import ../rules/experiment { Labels }
import ../rules/figures { Figures }
import ../store
import ../words
import ./day_form { DayForm }

pub view CorrectDialog(id: Str, labels: Labels, day: Day, on.close) {
  var date: Date? = day.date
  var typed = Figures.of(day)

  <dialog.AlertDialog aria-label="Correct a day" on.close={on.close()}>
    <h2>"Correct {words.weekday_and_date(day.date)}"</h2>
    <DayForm
      id={id}
      labels={labels}
      date={edit @date}
      typed={edit @typed}
      corrects={day.date}
      on.saved={on.close()}
    >
      <button class="primary">"Save the correction"</button>
      <button type="button" class="ghost" on.click={on.close()}>"Cancel"</button>
    </DayForm>
  </dialog.AlertDialog>
}

pub view ExcludeDialog(id: Str, day: Day, on.close) {
  var reason = ""
  var problem: Text? = none

  fn submit() {
    given = unicode.trim(@reason)
    if given.is_empty() {
      @problem = "Say what went wrong that day."
      return
    }

    store.apply(id, :exclude_day(day.date, given)) catch refusal {
      @problem = words.refusal(refusal)
      return
    }

    on.close()
  }

  <dialog.AlertDialog aria-label="Exclude a day" on.close={on.close()}>
    <h2>"Exclude {words.weekday_and_date(day.date)}"</h2>
    <form on.submit={submit()} on.input={@problem = none}>
      <p class="muted">
        "This takes the day out of both versions, and you can include it again. Do it for something that went wrong, and never because of who was ahead."
      </p>
      <label>
        "What went wrong?"
        <input
          maxlength="120"
          placeholder="A bot, an outage, broken tracking…"
          value={edit @reason}
        />
      </label>
      if @problem is some(message) { <p class="alert danger" role="alert">{message}</p> }
      <div class="row">
        <button class="primary">"Exclude from both"</button>
        <button type="button" class="ghost" on.click={on.close()}>"Cancel"</button>
      </div>
    </form>
  </dialog.AlertDialog>
}
