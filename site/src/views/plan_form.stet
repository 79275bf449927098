// The form that starts an experiment.
import router
import unicode
import ../rules/experiment { Experiment, Labels }
import ../rules/forecast
import ../rules/plan { Caution, Lift, Plan, Share }
import ../store
import ../words
import ./plan_summary { PlanSummary }

const slow_days = 60

pub view PlanForm() {
  var labels = Labels { name: "", a: "", b: "" }
  var lift = "20"
  var share_b: Share = 50
  var caution = Caution.standard
  var problem: Text? = none

  live planned = read_lift(@lift).map(it => Plan { lift: it, share_b: @share_b, caution: @caution })

  fn submit() {
    tidy = tidied(@labels)
    if tidy.name.is_empty() {
      @problem = "Give the experiment a name."
      Window.focus("name")
    } else if @planned is some(plan) {
      id = store.start(Experiment(tidy, plan))
      router.push("?experiment={id}")
    } else {
      @problem = "The improvement has to be a whole percentage from 1 to 300."
      Window.focus("lift")
    }
  }

  <div class="with-aside">
    <form class="card" on.submit={submit()} on.input={@problem = none}>
      <LabelFields labels={edit @labels}/>
      <LiftField lift={edit @lift}/>
      <CautionField caution={edit @caution}/>
      <label>
        "Planned traffic split: {@share_b}% to B, {100 - @share_b}% to A"
        <input type="range" id="share" min="10" max="90" step="5" value={edit @share_b}/>
        <small>"An even split is the quickest."</small>
      </label>
      if @problem is some(message) { <p class="alert danger" role="alert">{message}</p> }
      <footer><button class="primary">"Start the diary"</button></footer>
    </form>
    <Preview planned={@planned}/>
  </div>
}

fn read_lift(typed: Str) -> Lift? {
  digits = typed.trim().strip_suffix("%") else typed
  Lift.of(try digits.trim().to_int())
}

fn tidied(labels: Labels) -> Labels {
  (a, b) = (unicode.trim(labels.a), unicode.trim(labels.b))
  Labels {
    name: unicode.trim(labels.name),
    a: if a.is_empty() { "Current page" } else { a },
    b: if b.is_empty() { "New page" } else { b },
  }
}

view LabelFields(edit labels: Labels) {
  <label>
    "What are you testing?"
    <input id="name" maxlength="80" placeholder="A shorter headline" value={edit @labels.name}/>
  </label>
  <div class="pair">
    <label>
      "Version A, the one you have"
      <input maxlength="40" placeholder="Current page" value={edit @labels.a}/>
    </label>
    <label>
      "Version B, the challenger"
      <input maxlength="40" placeholder="New page" value={edit @labels.b}/>
    </label>
  </div>
}

view LiftField(edit lift: Text) {
  <label>
    "Smallest improvement worth having"
    <span class="input lift">
      <input id="lift" inputmode="numeric" value={edit @lift}/><span>"%"</span>
    </span>
    <small id="lift-hint">
      if read_lift(@lift) is some(percent) {
        "For example, from 100 sign-ups to {100 + percent} out of the same visitors."
      } else {
        "A whole percentage from 1 to 300."
      }
    </small>
  </label>
}

view CautionField(edit caution: Caution) {
  <fieldset class="cautions">
    <legend>"How sure do you need to be?"</legend>
    for choice in Caution.all {
      <label>
        <input
          type="radio"
          name="caution"
          aria-label={choice.label}
          checked={@caution == choice}
          on.change={@caution = choice}
        />
        <span><b>{choice.label}</b><small>"{choice.false_win_odds} to 1 to win"</small></span>
      </label>
    }
  </fieldset>
}

view Preview(planned: Plan?) {
  var signups_a_day = "50"

  <aside class="card stack">
    <h2>"Your stopping lines"</h2>
    if planned is some(plan) {
      <PlanSummary plan={plan}/>
      <p class="muted">"They're fixed once you enter the first day."</p>
      <h2>"How long will it take?"</h2>
      <label>
        "Sign-ups on a usual day"
        <input id="usual" inputmode="numeric" value={edit @signups_a_day}/>
        <small>"Both versions together. It's only used for this estimate."</small>
      </label>
      if @signups_a_day.trim().to_int() is some(usual) { <Estimate plan={plan} usual={usual}/> }
    } else {
      <p class="muted">"State the smallest improvement worth having to see them."</p>
    }
  </aside>
}

view Estimate(plan: Plan, usual: Int) {
  ahead = forecast.before_start(plan, usual) else return

  <ul class="list estimate">
    <li><div>"If B is {plan.lift}% better"</div><b>{words.rough_days(ahead.if_better)}</b></li>
    <li><div>"If they're the same"</div><b>{words.rough_days(ahead.if_same)}</b></li>
  </ul>
  if ahead.if_better > slow_days {
    <p class="alert warning">
      "That's a long wait. Try a bolder change: twice the improvement takes about a quarter of the time."
    </p>
  }
}
