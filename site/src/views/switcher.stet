// An experiment's screen, under a row of tabs if it's one of several that are running.
import router
import widgets/tabs
import ../rules/calendar
import ../store { Listed }
import ./experiment_screen { ExperimentScreen }

pub view Switcher(shown: Listed) {
  is_alone = store.running.size < 2

  // A lone tab is hidden, and not left out, so that her forms stay as they are if a second comes.
  if shown.experiment.is_running() {
    <tabs.Tabs
      id="running"
      aria-label="Running experiments"
      hidden={is_alone}
      items={store.running}
      selected={shown}
      on.select={router.replace("?experiment={value.id}")}
    >
      view label(it) {
        {it.experiment.labels.name}
        if calendar.due(it.experiment.days, store.today) is not none {
          " " <span class="badge primary">"due"</span>
        }
      }
    </tabs.Tabs>
    <tabs.Panel id="running" class.alone={is_alone}>
      <ExperimentScreen key={shown.id} id={shown.id} experiment={shown.experiment}/>
    </tabs.Panel>
  } else {
    <ExperimentScreen key={shown.id} id={shown.id} experiment={shown.experiment}/>
  }
}
