// One experiment, whether it's running or finished.
import icons { Icon }
import ../rules/experiment { Experiment }
import ./chart { Chart, Legend }
import ./log { Log }
import ./morning_entry { MorningEntry }
import ./plan_summary { PlanSummary }
import ./scoreboard { Scoreboard }
import ./verdict_banner { VerdictBanner }

pub view ExperimentScreen(id: Str, experiment: Experiment) {
  <title>"{experiment.labels.name} · Test Diary"</title>
  <div class="experiment">
    <header><h1>{experiment.labels.name}</h1></header>
    <VerdictBanner experiment={experiment}/>
    <div class="with-aside">
      <section class="card evidence">
        <div class="row">
          <h2>"Is B {experiment.plan.lift}% better, or no better?"</h2>
          <Legend plan={experiment.plan} days={experiment.days}/>
        </div>
        <Chart plan={experiment.plan} days={experiment.days}/>
      </section>
      <MorningEntry id={id} experiment={experiment}/>
    </div>
    if not experiment.days.is_empty() { <Scoreboard experiment={experiment}/> }
    <section class="card stack">
      <h2>"Day by day"</h2>
      <Log id={id} experiment={experiment}/>
    </section>
    <PlanCard id={id} experiment={experiment}/>
  </div>
}

view PlanCard(id: Str, experiment: Experiment) {
  planned = experiment.plan

  <section class="card stack plan">
    <div class="row">
      <h2>"The plan"</h2>
      if experiment.days.is_empty() {
        <a href="?experiment={id}&show=plan">"Change the plan"</a>
      } else {
        <span class="badge"><Icon name={icons.lock}/>"Fixed since the first day"</span>
      }
    </div>
    <p>
      "Look for an improvement of {planned.lift}%, with {planned.share_b}% of the visitors seeing B."
    </p>
    <PlanSummary plan={planned}/>
  </section>
}
