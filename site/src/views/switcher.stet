// An experiment's screen, under a row of tabs if it's one of several that are running.
import router
import widgets/tabs
import ../rules/calendar
import ../store { Listed }
import ./experiment_screen { ExperimentScreen }

pub view Switcher(shown: Listed) {
  if store.running.size > 1 and shown.experiment.is_running() {
    <tabs.Tabs
      id="running"
      aria-label="Running experiments"
      items={store.running}
      selected={shown}
      on.select={router.replace("?experiment={value.id}")}
    >
      view label(it) {
        {it.experiment.labels.name}
        if calendar.due(it.experiment.days, store.today) is not none {
          " " <span class="badge primary">"due"</span>
        }
      }
    </tabs.Tabs>
    <tabs.Panel id="running">
      <ExperimentScreen key={shown.id} id={shown.id} experiment={shown.experiment}/>
    </tabs.Panel>
  } else {
    <ExperimentScreen key={shown.id} id={shown.id} experiment={shown.experiment}/>
  }
}
