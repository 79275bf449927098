// The reasons to doubt a verdict. They're shown with it, and again when she files it.
import ../rules/experiment { Experiment }
import ../words

pub view Warnings(experiment: Experiment) {
  if experiment.rests_on_exclusions() {
    <p class="alert warning">
      "With the excluded days counted, the path wouldn't be past this line. Be sure of your reasons for leaving them out."
    </p>
  }
  <TypoWarning experiment={experiment}/>
  if experiment.looks_like_totals() {
    <p class="alert warning">
      "These look like running totals."
      if experiment.is_running() { " Enter each day's own figures." }
    </p>
  }
}

view TypoWarning(experiment: Experiment) {
  suspects = experiment.unusual_figures()
  latest = suspects.max_by(it => it.date.day_number()) else return

  <p class="alert warning typo">
    "{words.letter(latest.version)}'s {words.tally(latest.tally)} on {words.short_date(latest.date)} is far from its usual rate."
    // A finished experiment's figures can't be corrected.
    if experiment.is_running() { " Check it for a typo." }
    if suspects.size > 1 { " That's one of {suspects.size} such figures." }
  </p>
}
