// Finishing an experiment, and the note that it leaves behind.
import router
import unicode
import widgets/dialog
import ../advice
import ../rules/experiment { Change, Experiment }
import ../store
import ./notices
import ./warnings { Warnings }

pub view FinishDialog(id: Str, experiment: Experiment, on.close) {
  var takeaway = ""

  live reached = experiment.verdict()
  live outcome = advice.outcome(@reached, experiment.is_out_of_time())

  fn submit() {
    if apply(id, :finish(unicode.trim(@takeaway))) { router.replace("?experiment={id}") }
  }

  <dialog.AlertDialog aria-label="Finish the experiment" on.close={on.close()}>
    <h2>
      if @reached.names_winner() { "Finish the experiment" } else { "Finish without a verdict?" }
    </h2>
    <form on.submit={submit()}>
      <p class="muted">
        "It will go into the history as “{@outcome}”, and its days can't be changed after that."
      </p>
      <Warnings experiment={experiment}/>
      <label>"What did you learn?" <textarea rows="3" value={edit @takeaway}></textarea></label>
      <div class="row">
        <button class="primary">"File it"</button>
        <button type="button" class="ghost" on.click={on.close()}>"Keep it running"</button>
      </div>
    </form>
  </dialog.AlertDialog>
}

pub view Takeaway(id: Str, takeaway: Str) {
  var draft: Text? = none

  <section class="card stack takeaway">
    <h2>"What you learned"</h2>
    if @draft is some(draft) {
      <form on.submit={if apply(id, :note(unicode.trim(draft))) { @draft = none }}>
        <textarea aria-label="What you learned" rows="6" autofocus value={edit draft}></textarea>
        <div class="row">
          <button class="primary">"Save the note"</button>
          <button type="button" class="ghost" on.click={@draft = none}>"Cancel"</button>
        </div>
      </form>
    } else {
      if takeaway.is_empty() {
        <p class="muted">"A sentence now will mean more in six months than the figures do."</p>
      } else {
        <blockquote>{takeaway}</blockquote>
      }
      <button on.click={@draft = takeaway}>
        if takeaway.is_empty() { "Write a note" } else { "Edit the note" }
      </button>
    }
  </section>
}

// Returns whether the change was made.
fn apply(id: Str, change: Change) -> Bool {
  store.apply(id, change) catch refusal {
    notices.refuse(refusal)
    return false
  }

  true
}
