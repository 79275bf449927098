// Why an ordinary test can't be checked every morning, and how this one works.
import icons { Icon }
import random
import ../rules/plan { Plan }
import ../rules/rehearsal { Run }

const experiments = 200
const mornings = 30
const rate = 0.05
const rehearsed_plan = Plan { lift: 20 }

data Rehearsed { by_calculator: List<Run> = [], by_diary: List<Run> = [] }

// Both methods are given the very same figures.
fn rehearse(seed: Int) -> Rehearsed {
  var rng = random.new(seed), runs = Rehearsed {}
  for _ in 0..experiments {
    days = rehearsal.invent_days(edit rng, mornings, rate, rate)
    runs.by_calculator.push(rehearsal.follow_a_calculator(days))
    runs.by_diary.push(rehearsal.follow_the_diary(rehearsed_plan, days))
  }

  runs
}

pub view Explainer() {
  var seed = 1

  live runs = rehearse(@seed)

  <title>"How it works · Test Diary"</title>
  <header>
    <hgroup>
      <h1>"Look often enough, and luck will look like a winner"</h1>
      <p>
        "Here are {experiments} made-up experiments in which A and B are the very same page, with {rehearsal.visitors} visitors each a day. They're checked every morning for {mornings} days, and both methods are set to be wrong 1 time in 20."
      </p>
    </hgroup>
    <button on.click={@seed += 1}><Icon name={icons.dices}/>"Run another {experiments}"</button>
  </header>
  <div class="columns" key={@seed}>
    <Method
      name="An ordinary significance test"
      runs={@runs.by_calculator}
      upper={rehearsal.usual_threshold}
    />
    <Method
      name="This diary"
      runs={@runs.by_diary}
      upper={rehearsed_plan.upper_line()}
      lower={rehearsed_plan.lower_line()}
    />
  </div>
  <Principles/>
}

view Method(name: Str, runs: [Run], upper: F64, lower: F64? = none) {
  fooled = runs.filter(run => run.ending == :switch_to_b)

  <figure class="card">
    <figcaption>
      <h2>{name}</h2>
      <p>
        <b class="fooled">{fooled.size.with_noun("false winner", "false winners")}</b>
        " in {runs.size}"
      </p>
    </figcaption>
    <svg viewBox="0 0 600 320" role="img" aria-label="The path of each experiment">
      <rect class="version-b" width="600" height={y(upper, upper)}/>
      <text class="version-b" x="590" y="22">"B is declared the winner"</text>
      if lower is some(line) {
        <rect class="version-a" y={y(line, upper)} width="600" height="320"/>
        <text class="version-a" x="590" y="308">"A is kept"</text>
      }
      <g class="paths">
        for i, run in runs if run.ending != :switch_to_b key i {
          <polyline points={points(run, upper)}/>
        }
        for i, run in fooled key i {
          <polyline class="false" points={points(run, upper)}/>
          <circle cx={x(run.path.size)} cy={y(run.path.last() else 0.0, upper)} r="4"/>
        }
      </g>
    </svg>
    <p class="axis"><span>"Start"</span><span>"Day {mornings}"</span></p>
  </figure>
}

fn x(morning: Int) -> F64 { 595.0 * F64(morning) / F64(mornings) }

// Each method is scaled so that the line for B is at the same height.
fn y(height: F64, upper: F64) -> F64 { max(5.0, 170.0 - 95.0 * height / upper).round_to(1) }

fn points(run: Run, upper: F64) -> Text {
  var text = "0,{y(0.0, upper)}"
  for i, height in run.path { text.add(" {x(i + 1).to_fixed(1)},{y(height, upper)}") }
  text
}

view Principles() {
  <div class="principles">
    <article>
      <h2>"Each sign-up is a step"</h2>
      <p>
        "The diary weighs two stories: that B is no better than A, and that it's better by the amount you asked for. A sign-up on B steps the path up, and one on A steps it down. The odds say how much better one story fits your figures than the other. This is a sequential probability ratio test."
      </p>
    </article>
    <article>
      <h2>"The lines allow for every look"</h2>
      <p>
        "If B is no better, the chance that the odds ever get to 20 to 1 is at most 1 in 20, however often you check. That only holds if the plan doesn't chase the figures, so it's fixed from the first day. It also assumes that visitors are split at random, and that each is counted once."
      </p>
    </article>
    <article>
      <h2>"A week, and a fair split"</h2>
      <p>
        "Saturday's visitors aren't Tuesday's, so no winner is declared until seven days are counted. Nor is one declared while the visitors are split further from your plan than chance explains, on one day or overall. If a day went wrong, you can exclude it, always from both versions."
      </p>
    </article>
    <article>
      <h2>"A range for what B is worth"</h2>
      <p>
        "The diary puts every other improvement to the same test, and the likely range is what the two lines haven't ruled out. However often you look, its low end is too high no more often than your plan risks a false win, and its high end is too low no more often than it risks a miss. It never gets much narrower than the improvement you asked for."
      </p>
    </article>
  </div>
}
