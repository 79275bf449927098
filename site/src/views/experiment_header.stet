// An experiment's name and dates, and what can be done to it as a whole.
import icons { Icon }
import locale
import router
import widgets/dialog
import widgets/floating
import widgets/menus
import ../rules/experiment { Experiment }
import ../store
import ../words
import ./downloads

pub view ExperimentHeader(id: Str, experiment: Experiment, on.finish) {
  <header>
    <hgroup>
      <h1>{experiment.labels.name}</h1>
      <p>{dates(experiment)}</p>
    </hgroup>
    <div class="row">
      if experiment.is_running() and not experiment.days.is_empty() {
        <button on.click={on.finish()}><Icon name={icons.flag}/>"Finish"</button>
      }
      <menus.Menu aria-label="More" class="icon" placement={floating.Placement { align: :end }}>
        view label() { <Icon name={icons.ellipsis}/> }
        <menus.MenuLink href="?experiment={id}&show=plan">"Edit"</menus.MenuLink>
        <menus.MenuItem on.click={downloads.days_as_csv(experiment)}>
          "Download as CSV"
        </menus.MenuItem>
        <menus.MenuItem class="danger" on.click={ask_to_delete(id, experiment.labels.name)}>
          "Delete"
        </menus.MenuItem>
      </menus.Menu>
    </div>
  </header>
}

fn dates(experiment: Experiment) -> Text {
  first = experiment.days.first() else return "Not started yet"
  entered = "{words.days(experiment.days.size)} from {locale.date(first.date)}"
  if experiment.finished_on is some(date) {
    "{entered} · finished {locale.date(date)}"
  } else {
    entered
  }
}

action ask_to_delete(id: Text, name: Text) {
  skip if running

  is_sure = await dialog.confirm(
    "Delete “{name}”?",
    detail: "Its plan and all its days will be gone for good.",
    accept: "Delete it",
    is_destructive: true,
  )
  if is_sure {
    store.delete(id)
    router.replace("?")
  }
}
