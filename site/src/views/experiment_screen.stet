// One experiment, whether it's running or finished.
import icons { Icon }
import ../rules/example
import ../rules/experiment { Experiment }
import ./chart { Chart, Legend }
import ./experiment_header { ExperimentHeader }
import ./finishing { FinishDialog, Takeaway }
import ./log { Log }
import ./morning_entry { MorningEntry }
import ./paste_dialog { PasteDialog }
import ./plan_summary { PlanSummary }
import ./scoreboard { Scoreboard }
import ./verdict_banner { VerdictBanner }
import ./welcome { ExampleHint }

pub view ExperimentScreen(id: Str, experiment: Experiment) {
  var is_finishing = false
  var is_pasting = false

  <title>"{experiment.labels.name} · Test Diary"</title>
  <div class="experiment">
    <ExperimentHeader id={id} experiment={experiment} on.finish={@is_finishing = true}/>
    if id == example.id and experiment.is_running() and not experiment.verdict().names_winner() {
      <ExampleHint/>
    }
    <VerdictBanner experiment={experiment} on.finish={@is_finishing = true}/>
    <div class="with-aside">
      <section class="card evidence">
        <div class="row">
          <h2>"Is B {experiment.plan.lift}% better, or no better?"</h2>
          <Legend plan={experiment.plan} days={experiment.days}/>
        </div>
        <Chart plan={experiment.plan} days={experiment.days}/>
      </section>
      if experiment.is_running() {
        <MorningEntry id={id} experiment={experiment}/>
      } else {
        <Takeaway id={id} takeaway={experiment.takeaway}/>
      }
    </div>
    if not experiment.days.is_empty() { <Scoreboard experiment={experiment}/> }
    <section class="card stack">
      <div class="row">
        <h2>"Day by day"</h2>
        if experiment.is_running() {
          <button on.click={@is_pasting = true}>
            <Icon name={icons.clipboard_paste}/>"Paste several days"
          </button>
        }
      </div>
      <Log id={id} experiment={experiment}/>
    </section>
    <PlanCard id={id} experiment={experiment}/>
  </div>
  if @is_pasting and experiment.is_running() {
    <PasteDialog id={id} experiment={experiment} on.close={@is_pasting = false}/>
  }
  if @is_finishing and experiment.is_running() {
    <FinishDialog id={id} experiment={experiment} on.close={@is_finishing = false}/>
  }
}

view PlanCard(id: Str, experiment: Experiment) {
  planned = experiment.plan

  <section class="card stack plan">
    <div class="row">
      <h2>"The plan"</h2>
      if not experiment.is_plan_fixed() {
        <a href="?experiment={id}&show=plan">"Change the plan"</a>
      } else {
        <span class="badge"><Icon name={icons.lock}/>"Fixed since the first day"</span>
      }
    </div>
    <p>
      "Look for an improvement of {planned.lift}%, with {planned.share_b}% of the visitors seeing B."
    </p>
    if experiment.was_emptied and experiment.days.is_empty() {
      <p class="muted">
        "Undoing the first entry doesn't free the plan. To test with other lines, start a new experiment."
      </p>
    }
    <PlanSummary plan={planned}/>
    <Wait id={id} experiment={experiment}/>
  </section>
}

view Wait(id: Str, experiment: Experiment) {
  // Before the first day, "Change the plan" leads to the same form.
  has_link = experiment.is_running() and experiment.is_plan_fixed()

  if experiment.limit is none and not has_link { return }

  <p>
    if experiment.limit is some(limit) {
      <span class="limit">"Longest you'll wait: {limit} counted days."</span> " "
    }
    if has_link {
      <a href="?experiment={id}&show=plan">
        if experiment.limit is none { "Set a limit on the wait" } else { "Change the limit" }
      </a>
    }
  </p>
}
