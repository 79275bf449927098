// The form that starts an experiment, or changes its names and its plan.
import router
import unicode
import ../rules/experiment { Experiment, Labels }
import ../rules/figures
import ../rules/forecast
import ../rules/plan { Caution, Lift, Limit, Plan }
import ../store
import ../words
import ./plan_summary { PlanSummary }

const usual_plan = Plan { lift: 20 }
const slow_days = 60

// With `revises`, the form changes that experiment, and otherwise it starts a new one.
pub view PlanForm(revises: store.Listed? = none) {
  var labels = revises?.experiment.labels else Labels { name: "", a: "", b: "" }
  var lift = "{(revises?.experiment.plan else usual_plan).lift}"
  var share_b = (revises?.experiment.plan else usual_plan).share_b
  var caution = (revises?.experiment.plan else usual_plan).caution
  var typed_limit: Text? = none
  var signups_a_day = "50"
  var problem: Text? = none

  // This can come true while the form is open, if another tab enters the first day.
  live is_fixed = revises is some(it) and it.experiment.is_plan_fixed()
  live planned: Plan? = if @is_fixed {
    revises?.experiment.plan
  } else {
    read_lift(@lift).map(it => Plan { lift: it, share_b: @share_b, caution: @caution })
  }

  // Until she types one, the limit follows what's saved, so a new name doesn't undo another tab's.
  live is_finished = revises is some(it) and not it.experiment.is_running()
  live saved_limit = revises?.experiment.limit.map(it => "{it}") else ""
  live limit = if @is_finished { @saved_limit } else { @typed_limit else @saved_limit }
  live longest_wait = read_limit(@limit)

  fn submit() {
    tidy = tidied(@labels)
    if tidy.name.is_empty() {
      @problem = "Give the experiment a name."
      Window.focus("name")
    } else if @planned is not some(plan) {
      @problem = "The improvement has to be a whole percentage from 1 to 300."
      Window.focus("lift")
    } else if @longest_wait is none and not @limit.is_blank() {
      @problem = "The limit has to be a whole number of days from 7 to 365."
      Window.focus("limit")
    } else {
      save(revises?.id, tidy, plan, @longest_wait) catch refusal {
        @problem = words.refusal(refusal)
      }
    }
  }

  <div class="with-aside">
    <form class="card" on.submit={submit()} on.input={@problem = none}>
      <LabelFields labels={edit @labels}/>
      if not @is_fixed {
        <LiftField lift={edit @lift}/>
        <CautionField caution={edit @caution}/>
        <label>
          "Planned traffic split: {@share_b}% to B, {100 - @share_b}% to A"
          <input type="range" id="share" min="10" max="90" value={edit @share_b}/>
          <small>"An even split is the quickest."</small>
        </label>
      }
      if not @is_finished {
        <LimitField limit={@limit} on.typed={@typed_limit = value}/>
      }
      if @is_fixed {
        <p class="alert fixed">
          "The rest of the plan was fixed when you entered the first day. To test with other lines, start a new experiment."
        </p>
      }
      if @problem is some(message) { <p class="alert danger" role="alert">{message}</p> }
      <footer>
        if revises is some(it) {
          <a class="button ghost" href="?experiment={it.id}">"Cancel"</a>
          <button class="primary">"Save"</button>
        } else {
          <button class="primary">"Start the diary"</button>
        }
      </footer>
    </form>
    <aside class="card stack">
      <h2>"Your stopping lines"</h2>
      if @planned is some(plan) {
        <PlanSummary plan={plan}/>
        if not @is_fixed {
          <Outlook plan={plan} limit={@longest_wait} signups_a_day={edit @signups_a_day}/>
        }
      } else {
        <p class="muted">"State the smallest improvement worth having to see them."</p>
      }
    </aside>
  </div>
}

fn save(revised_id: Text?, labels: Labels, plan: Plan, limit: Limit?) {
  if revised_id is some(id) {
    store.apply(id, :revise(labels, plan, limit))
    router.push("?experiment={id}")
  } else {
    router.push("?experiment={store.start(Experiment(labels, plan, limit: limit))}")
  }
}

fn read_lift(typed: Str) -> Lift? {
  digits = typed.trim().strip_suffix("%") else typed
  Lift.of(try digits.trim().to_int())
}

fn read_limit(typed: Str) -> Limit? { Limit.of(try typed.trim().to_int()) }

fn tidied(labels: Labels) -> Labels {
  (a, b) = (unicode.trim(labels.a), unicode.trim(labels.b))
  Labels {
    name: unicode.trim(labels.name),
    a: if a.is_empty() { "Current page" } else { a },
    b: if b.is_empty() { "New page" } else { b },
  }
}

view LabelFields(edit labels: Labels) {
  <label>
    "What are you testing?"
    <input id="name" maxlength="80" placeholder="A shorter headline" value={edit @labels.name}/>
  </label>
  <div class="pair">
    <label>
      "Version A, the one you have"
      <input maxlength="40" placeholder="Current page" value={edit @labels.a}/>
    </label>
    <label>
      "Version B, the challenger"
      <input maxlength="40" placeholder="New page" value={edit @labels.b}/>
    </label>
  </div>
}

view LiftField(edit lift: Text) {
  <label>
    "Smallest improvement worth having"
    <span class="input lift">
      <input id="lift" inputmode="numeric" value={edit @lift}/><span>"%"</span>
    </span>
    <small id="lift-hint">
      if read_lift(@lift) is some(percent) {
        "For example, from 100 sign-ups to {100 + percent} out of the same visitors."
      } else {
        "A whole percentage from 1 to 300."
      }
    </small>
  </label>
}

view LimitField(limit: Text, on.typed: Text) {
  <label>
    "Longest you'll wait"
    <span class="input limit">
      <input id="limit" inputmode="numeric" value={limit} on.input={on.typed(value)}/>
      <span>"counted days"</span>
    </span>
    <small>
      "Optional, from 7 to 365. It moves no line, so you can change it until you finish."
    </small>
  </label>
}

view CautionField(edit caution: Caution) {
  <fieldset class="cautions">
    <legend>"How sure do you need to be?"</legend>
    for choice in Caution.all {
      <label>
        <input
          type="radio"
          name="caution"
          aria-label={choice.label}
          checked={@caution == choice}
          on.change={@caution = choice}
        />
        <span><b>{choice.label}</b><small>"{choice.false_win_odds} to 1 to win"</small></span>
      </label>
    }
  </fieldset>
}

view Outlook(plan: Plan, limit: Limit?, edit signups_a_day: Text) {
  <p class="muted">"They're fixed once you enter the first day."</p>
  <h2>"How long will it take?"</h2>
  <label>
    "Sign-ups on a usual day"
    <input id="usual" inputmode="numeric" value={edit @signups_a_day}/>
    <small>"Both versions together. It's only used for this estimate."</small>
  </label>
  if figures.read_count(@signups_a_day) is some(usual) {
    <Estimate plan={plan} limit={limit} usual={usual}/>
  }
  if figures.ambiguity(@signups_a_day) is some(found) {
    <p class="alert danger" role="alert">{words.mistake(:ambiguous(found))}</p>
  }
}

view Estimate(plan: Plan, limit: Limit?, usual: Int) {
  ahead = forecast.before_start(plan, usual) else return

  <ul class="list estimate">
    <li><div>"If B is {plan.lift}% better"</div><b>{words.rough_days(ahead.if_better)}</b></li>
    <li><div>"If they're the same"</div><b>{words.rough_days(ahead.if_same)}</b></li>
  </ul>
  if limit is some(days) {
    if not ahead.fits(days) {
      <p class="alert warning">{how_to_fit(plan, usual, days)}</p>
    }
  } else if ahead.if_better > slow_days {
    <p class="alert warning">
      "That's a long wait. Try a bolder change: twice the improvement takes about a quarter of the time."
    </p>
  }
}

fn how_to_fit(plan: Plan, usual: Int, limit: Limit) -> Text {
  if forecast.smallest_lift_within(plan, usual, limit) is some(lift) {
    "To expect a verdict within {limit} days, look for at least {lift}%."
  } else {
    "No improvement up to 300% is likely to get a verdict within {limit} days."
  }
}
