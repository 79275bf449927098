// How each reason to doubt a verdict is shown: in full beside the verdict and as she files it, and
// as a short mark in the history.
import icons { Icon }
import ../rules/doubts { Doubt }
import ../rules/experiment { Experiment }
import ../rules/typos { Suspect }
import ../words

// A finished experiment's figures can't be corrected, so she's only asked to while it's running.
pub view Warnings(experiment: Experiment) {
  for i, doubt in experiment.doubts() key i {
    match doubt {
      :rests_on_exclusions => <p class="alert warning">
        "With the excluded days counted, the path wouldn't be past this line. Be sure of your reasons for leaving them out."
      </p>
      :unusual_figures(suspects) => <TypoWarning
        suspects={suspects}
        is_running={experiment.is_running()}
      />
      :looks_like_totals => <p class="alert warning">
        "These look like running totals."
        if experiment.is_running() { " Enter each day's own figures." }
      </p>
    }
  }
}

view TypoWarning(suspects: [Suspect], is_running: Bool) {
  latest = suspects.max_by(it => it.date.day_number()) else return

  <p class="alert warning typo">
    "{words.letter(latest.version)}'s {words.tally(latest.tally)} on {words.short_date(latest.date)} is far from its usual rate."
    if is_running { " Check it for a typo." }
    if suspects.size > 1 { " That's one of {suspects.size} such figures." }
  </p>
}

// The history has an order of its own, which `place` gives.
data Mark { place: Int, label: Text }

table mark(doubt: Doubt) -> Mark {
  :unusual_figures(_)  => Mark { place: 1, label: "unusual figure" }
  :rests_on_exclusions => Mark { place: 2, label: "rests on excluded days" }
  :looks_like_totals   => Mark { place: 3, label: "looks like totals" }
}

pub view Marks(doubts: [Doubt]) {
  for shown in doubts.map(mark).sorted_by(it => it.place) key shown.place {
    " "
    <small class="doubt"><Icon name={icons.triangle_alert}/>{shown.label}</small>
  }
}
