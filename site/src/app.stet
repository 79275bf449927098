// The frame of the page, and which screen is in it. Screens are chosen by the query string, so
// that the page works from any folder of any static host.
import icons { Icon }
import router
import site
import widgets/dialog
import widgets/toasts
import widgets/tooltips
import ./rules/diary { Diary }
import ./store { Listed }
import ./views/explainer { Explainer }
import ./views/history { History }
import ./views/plan_form { PlanForm }
import ./views/storage_trouble { StorageTrouble }
import ./views/switcher { Switcher }
import ./views/welcome { Welcome }

const config = site.Config { base: "./" }

// Nothing on any screen can delete an experiment without a yes.
claim before store.delete(_) { dialog.confirm returned true }
claim never uses Diary.delete except [store.delete]

// The saved diary is only written by these, each of which calls one of Diary's proved methods.
claim never uses Storage.set except [
  store.start,
  store.add_example,
  store.apply,
  store.enter,
  store.undo,
  store.delete,
  store.restore,
]

// Whether a day is over goes by the device's own date, and not by one that a screen passes in.
claim before Diary.apply(_, _, _, today) { store.local_today returned today }
claim before Diary.enter(_, _, _, _, _, today) { store.local_today returned today }
claim before Diary.restore(_, _, today) { store.local_today returned today }

type Screen = welcome | new | history | explainer | experiment(Listed) | plan(Listed) | not_found

live screen = choose(router.query("experiment"), router.query("show"), store.all, @last_shown)

// "This morning" stays with this experiment, or a newer one from another tab would take its place
// while she's typing.
var last_shown: Text? = none

task remember_the_experiment {
  restart on @screen

  if @screen is :experiment(it) and it.experiment.is_running() { @last_shown = it.id }
}

fn choose(id: Text?, show: Text?, all: [Listed], preferred: Text?) -> Screen {
  if id is some(wanted) {
    found = all.first_where(it => it.id == wanted) else return :not_found
    return if show == "plan" { :plan(found) } else { :experiment(found) }
  }

  if show == "new" { return :new }
  if show == "history" { return :history }
  if show == "how" { return :explainer }

  running = all.filter(it => it.experiment.is_running())
  newest = running.last() else return :welcome
  :experiment(running.first_where(it => it.id == preferred) else newest)
}

type Section = morning | history | explainer | new

live section: Section = match @screen {
  :new => :new
  :history => :history
  :explainer => :explainer
  :experiment(it) | :plan(it) if not it.experiment.is_running() => :history
  else => :morning
}

view Page() {
  <div class="shell">
    <header>
      <a class="brand" href="?"><Icon name={icons.notebook_pen}/>"Landing Page Test Diary"</a>
      <nav>
        <a href="?" aria-current={if @section == :morning { "page" }}>
          <Icon name={icons.sunrise}/>"This morning"
        </a>
        <a href="?show=history" aria-current={if @section == :history { "page" }}>
          <Icon name={icons.library}/>"History"
        </a>
        <a href="?show=how" aria-current={if @section == :explainer { "page" }}>
          <Icon name={icons.lightbulb}/>"How it works"
        </a>
        <a href="?show=new" aria-current={if @section == :new { "page" }}>
          <Icon name={icons.plus}/>"New"
        </a>
      </nav>
    </header>
    <main class="flow">
      <StorageTrouble/>
      match @screen {
        :welcome => <Welcome/>
        :new => <NewExperiment/>
        :history => <History/>
        :explainer => <Explainer/>
        :experiment(shown) => <Switcher shown={shown}/>
        :plan(shown) => <EditExperiment shown={shown}/>
        :not_found => <NotFound/>
      }
    </main>
    <dialog.ConfirmDialog/>
    <toasts.ToastList/>
    <tooltips.Tooltips delay={50ms}/>
  </div>
}

view NewExperiment() {
  <title>"New experiment · Test Diary"</title>
  <hgroup>
    <h1>"New experiment"</h1>
    <p>"Decide what would count as a win before you've seen any figures."</p>
  </hgroup>
  <PlanForm/>
}

view EditExperiment(shown: Listed) {
  <title>"Edit {shown.experiment.labels.name} · Test Diary"</title>
  <h1>"Edit the experiment"</h1>
  <PlanForm key={shown.id} revises={copy shown}/>
}

view NotFound() {
  <title>"Not found · Test Diary"</title>
  <div class="empty">
    <h1>"That experiment isn't here"</h1>
    <p>"It was deleted, or it's kept in another browser."</p>
    <a class="button" href="?">"Back to the diary"</a>
  </div>
}
