// The frame of the page, and which screen is in it. Screens are chosen by the query string, so
// that the page works from any folder of any static host.
import icons { Icon }
import router
import site
import widgets/dialog
import widgets/toasts
import widgets/tooltips
import ./store
import ./views/experiment_screen { ExperimentScreen }
import ./views/plan_form { PlanForm }

const config = site.Config { base: "./" }

// Nothing on any screen can delete an experiment without a yes.
claim before store.delete(_) { dialog.confirm returned true }

type Screen = home | new | experiment(Text) | plan(Text)

live screen = chosen_screen(router.query("experiment"), router.query("show"))

fn chosen_screen(id: Text?, show: Text?) -> Screen {
  if id is some(chosen) {
    return if show == "plan" { :plan(chosen) } else { :experiment(chosen) }
  }

  if show == "new" { :new } else { :home }
}

view Page() {
  <div class="shell">
    <header>
      <a class="brand" href="?"><Icon name={icons.notebook_pen}/>"Landing Page Test Diary"</a>
      <nav>
        <a href="?" aria-current={if @screen == :home { "page" }}>
          <Icon name={icons.sunrise}/>"This morning"
        </a>
        <a href="?show=new" aria-current={if @screen == :new { "page" }}>
          <Icon name={icons.plus}/>"New experiment"
        </a>
      </nav>
    </header>
    <main class="flow">
      match @screen {
        :home => <Home/>
        :new => <NewExperiment/>
        :experiment(id) => <Chosen id={id} shows_plan={false}/>
        :plan(id) => <Chosen id={id} shows_plan={true}/>
      }
    </main>
    <dialog.ConfirmDialog/>
    <toasts.ToastList/>
    <tooltips.Tooltips delay={50ms}/>
  </div>
}

view Home() {
  if store.running.last() is some(newest) {
    <ExperimentScreen key={newest.id} id={newest.id} experiment={newest.experiment}/>
  } else {
    <NewExperiment/>
  }
}

view NewExperiment() {
  <title>"New experiment · Test Diary"</title>
  <hgroup>
    <h1>"New experiment"</h1>
    <p>"Decide what would count as a win before you've seen any figures."</p>
  </hgroup>
  <PlanForm/>
}

view Chosen(id: Str, shows_plan: Bool) {
  match store.all.first_where(it => it.id == id) {
    some(found) if shows_plan => {
      <title>"Edit {found.experiment.labels.name} · Test Diary"</title>
      <h1>"Edit the experiment"</h1>
      <PlanForm key={found.id} revises={found}/>
    }
    some(found) => <ExperimentScreen key={found.id} id={found.id} experiment={found.experiment}/>
    none => <NotFound/>
  }
}

view NotFound() {
  <title>"Not found · Test Diary"</title>
  <div class="empty">
    <h1>"That experiment isn't here"</h1>
    <p>"It was deleted, or it's kept in another browser."</p>
    <a class="button" href="?">"Back to the diary"</a>
  </div>
}
