// One experiment, whether it's running or finished.
import ../rules/experiment { Experiment }
import ./morning_entry { MorningEntry }
import ./plan_summary { PlanSummary }

pub view ExperimentScreen(id: Str, experiment: Experiment) {
  <title>"{experiment.labels.name} · Test Diary"</title>
  <header><h1>{experiment.labels.name}</h1></header>
  <div class="with-aside">
    <div class="card"><PlanSummary plan={experiment.plan}/></div>
    <MorningEntry id={id} experiment={experiment}/>
  </div>
}
