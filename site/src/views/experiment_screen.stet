// One experiment, whether it's running or finished.
import ../rules/experiment { Experiment }
import ./morning_entry { MorningEntry }
import ./plan_summary { PlanSummary }
import ./scoreboard { Scoreboard }
import ./verdict_banner { VerdictBanner }

pub view ExperimentScreen(id: Str, experiment: Experiment) {
  <title>"{experiment.labels.name} · Test Diary"</title>
  <header><h1>{experiment.labels.name}</h1></header>
  <VerdictBanner experiment={experiment}/>
  <div class="with-aside">
    <div class="card"><PlanSummary plan={experiment.plan}/></div>
    <MorningEntry id={id} experiment={experiment}/>
  </div>
  if not experiment.days.is_empty() { <Scoreboard experiment={experiment}/> }
}
