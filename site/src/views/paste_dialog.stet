// Adds several days at once, after showing how each row was read.
import locale
import widgets/dialog
import ../rules/experiment { Experiment }
import ../rules/pasted { Outcome }
import ../rules/typed_date { DateOrder }
import ../store
import ../words
import ./notices

pub view PasteDialog(id: Str, experiment: Experiment, on.close) {
  var text = ""
  var chosen_here: DateOrder? = none

  live order: DateOrder? = if @chosen_here is none { experiment.date_order } else { @chosen_here }
  live preview = pasted.preview(@text, experiment.days, store.today, @order)
  live lines = @preview.lines
  live new_days = pasted.new_days(@lines)
  live problems = @lines.filter(line => line.outcome.is_problem())

  fn submit() {
    count = @new_days.size
    needed_order = if @preview.does_order_matter { @order } else { none }
    store.enter(id, @new_days, :pasted(needed_order)) catch refusal {
      notices.refuse(refusal)
      return
    }

    notices.announce("Added {words.days(count)}.", duration: 3s)
    on.close()
  }

  <dialog.AlertDialog class="paste" aria-label="Paste from a spreadsheet" on.close={on.close()}>
    <h2>"Paste from a spreadsheet"</h2>
    <form on.submit={submit()}>
      <p class="muted">
        "Copy five columns: the date, A's visitors, A's sign-ups, B's visitors and B's sign-ups. Days that are already in the diary are left as they are."
      </p>
      <textarea
        aria-label="Rows"
        rows="5"
        wrap="off"
        placeholder="2027-01-04, 640, 25, 652, 31"
        value={edit @text}
      ></textarea>
      if @preview.does_order_matter {
        <fieldset class="orders">
          <legend>"Which comes first in these dates?"</legend>
          for choice in DateOrder.all {
            <label>
              <input
                type="radio"
                name="date-order"
                checked={@order == choice}
                on.change={@chosen_here = choice}
              />
              {choice.label}
            </label>
          }
        </fieldset>
      }
      // A problem could be lost among the good rows, so those wait until there are none.
      <ol class="lines" aria-label="How the rows were read">
        for line in if @problems.is_empty() { @lines } else { @problems } {
          <li class.danger={line.outcome.is_problem()} class.muted={is_muted(line.outcome)}>
            <small>"Row {line.number}"</small>
            <span>{describe(line.outcome)}</span>
          </li>
        }
      </ol>
      <div class="row">
        <button class="primary" disabled={not @preview.can_be_added()}>
          if @new_days.is_empty() { "Add days" } else { "Add {words.days(@new_days.size)}" }
        </button>
        <button type="button" class="ghost" on.click={on.close()}>"Cancel"</button>
      </div>
      if not experiment.is_plan_fixed() {
        <small class="muted">"The first day fixes the plan and its stopping lines."</small>
      }
    </form>
  </dialog.AlertDialog>
}

// This is only how a row looks. One that `:differs` is passed by too, but stands out, since either
// its figures or the diary's need correcting. A row of zeros is muted whatever the diary has.
fn is_muted(outcome: Outcome) -> Bool {
  not outcome.is_problem() and outcome is not :new(_) | :differs(_)
}

fn describe(outcome: Outcome) -> Text {
  match outcome {
    :new(day) => "{locale.date(day.date)}: A {words.tally(day.a)}, B {words.tally(day.b)}"
    :known(date) => "{locale.date(date)} is already in the diary."
    :differs(date) => "{locale.date(date)} has other figures in the diary, and keeps them."
    :moved(from, to) => "{locale.date(from)} was moved to {locale.date(to)}, so it's left out."
    :not_over(date) => "{locale.date(date)} isn't over yet, so it's left out."
    :no_visitors(date) => "{locale.date(date)} had no visitors, so it's left out."
    :no_visitors_and_differs(date) => "{locale.date(date)} had no visitors, so it's left out. The diary has other figures for it, and keeps them."
    :heading => "This row is taken for a heading, so it's left out."
    :headings_out_of_order => "These headings aren't in order. Put A's two columns before B's."
    :wrong_columns => "This row doesn't have five columns."
    :no_date => "This row doesn't start with a date that can be read."
    :repeated(date) => "{locale.date(date)} is here twice."
    :mistaken(mistake) => words.mistake(mistake)
  }
}
