// What to do this morning, and the three things that a verdict waits for.
import icons { Icon }
import ../advice
import ../rules/experiment { Experiment }
import ../rules/verdict { full_week }
import ../words
import ./warnings { Warnings }

pub view VerdictBanner(experiment: Experiment, on.finish) {
  live said = advice.on(experiment)
  live range = experiment.likely_range()

  <section class="verdict card" data-verdict={experiment.verdict().name} aria-label="Verdict">
    <div class="advice">
      <div role="status">
        <h2>{@said.headline}</h2>
        <p>{@said.detail}</p>
      </div>
      <p class="range" class.missing={@range.ends() is none}>{words.likely_range(@range)}</p>
      <Warnings experiment={experiment}/>
      if experiment.is_running()
          and (experiment.verdict().names_winner() or experiment.is_out_of_time()) {
        <button class="primary" on.click={on.finish()}>"Finish and file it"</button>
      }
    </div>
    <Gates experiment={experiment}/>
  </section>
}

type Mark = met | waiting | broken

view Gates(experiment: Experiment) {
  days = experiment.counted_days().size
  totals = experiment.totals()
  evidence = experiment.evidence()
  is_flagged = experiment.verdict() == :check_split
  is_between = experiment.plan.lower_line() < evidence < experiment.plan.upper_line()

  <ul class="gates">
    <Gate label="A full week" mark={if days >= full_week { :met } else { :waiting }}>
      if days >= full_week { "{days} days counted" } else { "{days} of {full_week} days" }
    </Gate>
    <Gate
      label="A fair split"
      mark={if is_flagged { :broken } else if days == 0 { :waiting } else { :met }}
    >
      if is_flagged {
        "flagged"
      } else if days == 0 {
        "no visitors yet"
      } else {
        "{words.share(totals.a.visitors, totals.b.visitors)} saw B"
      }
    </Gate>
    <Gate label="A line reached" mark={if is_between { :waiting } else { :met }}>
      {words.odds(evidence)}
    </Gate>
  </ul>
}

view Gate(label: Str, mark: Mark, children: view()) {
  <li data-mark={mark.name}>
    match mark {
      :met => <Icon name={icons.circle_check}/>
      :waiting => <Icon name={icons.circle_dashed}/>
      :broken => <Icon name={icons.triangle_alert}/>
    }
    <b>{label}</b>
    <span class="sr-only">
      if mark == :met { "Yes." } else { "Not yet." }
    </span>
    <span class="figure">children()</span>
  </li>
}
