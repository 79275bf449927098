// Each version's totals over the counted days.
import ../rules/day { Total }
import ../rules/experiment { Experiment }
import ../rules/figures { Version }
import ../words

pub view Scoreboard(experiment: Experiment) {
  totals = experiment.totals()

  <dl class="scores">
    <Score version={:a} label={experiment.labels.a} total={totals.a}/>
    <Score version={:b} label={experiment.labels.b} total={totals.b}/>
    <div class="card">
      <dt>"B against A"</dt>
      <dd class="figure">{words.lift(totals.lift())}</dd>
      <dd>"The bar was set at +{experiment.plan.lift}%"</dd>
    </div>
  </dl>
}

view Score(version: Version, label: Str, total: Total) {
  <div class="card version-{version.name}">
    <dt><b class="letter">{words.letter(version)}</b>{label}</dt>
    <dd class="figure">{words.rate(total.rate())}</dd>
    <dd>"{total.signups.with_commas()} of {total.visitors.with_commas()} signed up"</dd>
  </div>
}
