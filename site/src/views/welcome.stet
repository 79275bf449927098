// What the page shows when no experiment is running.
import icons { Icon }
import router
import ../rules/example
import ../store
import ./chart { Chart }

pub view Welcome() {
  live shown = example.won(store.today)

  <title>"Landing Page Test Diary"</title>
  <div class="hero">
    <div class="pitch">
      <h1>"Check your A/B test every morning, without fooling yourself."</h1>
      <p>
        "Copy in yesterday's visitors and sign-ups for two versions of your page. The diary weighs them with a test that's made for daily looks, and tells you when it's safe to stop."
      </p>
      <div class="row">
        <a class="button primary" href="?show=new">"Start an experiment"</a>
        <button on.click={open_example()}>"Try an example"</button>
      </div>
      <a href="?show=how">"See how often an ordinary test is fooled"</a>
    </div>
    <figure class="card">
      <figcaption>
        <b>"“{@shown.labels.b}” beat “{@shown.labels.a}”"</b>
        <small>"An example, decided on day {@shown.days.size}"</small>
      </figcaption>
      <Chart plan={@shown.plan} days={@shown.days}/>
    </figure>
  </div>
  <ol class="routine">
    <li>
      <Icon name={icons.ruler}/>
      <h2>"Set the bar first"</h2>
      <p>
        "State the smallest improvement worth having. The stopping lines are fixed from day one."
      </p>
    </li>
    <li>
      <Icon name={icons.coffee}/>
      <h2>"Four numbers a morning"</h2>
      <p>
        "Type or paste them. You're warned if the traffic is split oddly, and nothing leaves your browser."
      </p>
    </li>
    <li>
      <Icon name={icons.flag}/>
      <h2>"Stop at a line"</h2>
      <p>
        "After a full week, a line means a verdict. File it in the history with what you learned."
      </p>
    </li>
  </ol>
}

fn open_example() {
  store.add_example()
  router.push("?experiment={example.id}")
}

pub view ExampleHint() {
  last = example.last_day(store.today)

  <p class="alert hint">
    "These figures are made up. Try excluding the lopsided day in the log below, and then enter one more: {last.a.visitors} visitors and {last.a.signups} sign-ups for A, {last.b.visitors} and {last.b.signups} for B. You can delete the example from the ⋯ menu."
  </p>
}
