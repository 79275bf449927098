// The card that asks for the next day's figures, and offers to undo the latest entry.
import icons { Icon }
import time { Date }
import ../rules/calendar
import ../rules/diary { Entry }
import ../rules/experiment { Experiment }
import ../rules/figures { Figures }
import ../store
import ../words
import ./day_form { DayForm }
import ./notices

pub view MorningEntry(id: Str, experiment: Experiment) {
  var date: Date? = none
  var typed = Figures {}
  var is_filling_in = false

  // As the form's key, this clears a refusal that an Undo may have made untrue. Her typing stays.
  var undos = 0

  live due = calendar.due(experiment.days, store.today)
  live suggested = if @is_filling_in {
    calendar.latest_missing(experiment.days, store.today)
  } else {
    @due
  }

  live is_untouched = @typed == Figures {}

  // The date moves on after an entry and at midnight, but never under figures that she's typing.
  task suggest_date {
    restart on @suggested, experiment.days.size

    if @is_untouched { @date = @suggested }
  }

  fn clear() {
    @typed = Figures {}
    @date = @suggested
  }

  fn saved(entered: Date) {
    clear()
    Window.focus_match(".entry .tally input", 0)
    notices.announce("{words.weekday_and_date(entered)} is in the diary.", duration: 3s)
  }

  <section class="card stack entry" aria-label="Enter a day" tabindex="-1">
    // It's at the top, clear of "Add day" and of the toast that follows an entry.
    if store.entry_to_undo(id) is some(entry) {
      <UndoButton entry={entry} on.undone={@undos += 1}/>
    }
    if @suggested is none and @is_untouched {
      <div class="empty">
        <Icon name={icons.coffee}/>
        <h2>"You're up to date"</h2>
        if experiment.verdict().names_winner() {
          <p>"You have a verdict, so there's no need for more days."</p>
        } else if experiment.is_out_of_time() {
          <p>"You've reached your limit. Finish, or go on tomorrow."</p>
        } else {
          <p>"Come back tomorrow morning with today's figures."</p>
        }
        <button on.click={@is_filling_in = true}>"Add an earlier day"</button>
      </div>
    } else {
      <h2>{heading(@date, store.today)}</h2>
      <DayForm
        key={@undos}
        id={id}
        labels={experiment.labels}
        date={edit @date}
        typed={edit @typed}
        on.saved={saved(value)}
      >
        <button class="primary">"Add day"</button>
        if @is_filling_in {
          <button
            type="button"
            class="ghost"
            on.click={
              @is_filling_in = false
              clear()
            }
          >
            "Close"
          </button>
        }
      </DayForm>
      if not experiment.is_plan_fixed() {
        <small class="muted">"The first day fixes the plan and its stopping lines."</small>
      }
    }
  </section>
}

view UndoButton(entry: Entry, on.undone) {
  live added = if entry.added is [day] {
    words.short_date(day.date)
  } else {
    words.days(entry.added.size)
  }

  fn undo() {
    store.undo(entry) catch refusal {
      notices.refuse(refusal)
      return
    }

    notices.announce("Took out {@added}.", duration: 3s)
    on.undone()
  }

  <button class="small undo" on.click={undo()}><Icon name={icons.undo_2}/>"Undo {@added}"</button>
}

fn heading(date: Date?, today: Date) -> Text {
  chosen = date else return "A day's figures"
  match time.days_between(chosen, today) {
    1 => "Yesterday's figures"
    ago if ago > 1 => "{words.weekday_and_date(chosen)}, {words.days(ago)} ago"
    else => words.weekday_and_date(chosen)
  }
}
