// Getting the diary out of this browser, and back into one.
import icons { Icon }
import json
import locale
import time { Date }
import uploads
import widgets/toasts
import ../rules/diary { Diary }
import ../rules/experiment { Experiment }
import ../store
import ../words
import ./downloads
import ./notices

pub view Backup() {
  var has_unreadable = false

  task look_for_unreadable {
    restart on store.is_unreadable, store.whole

    @has_unreadable = store.unreadable_text() is not none
  }

  <section class="card stack">
    <h2>"Keep a copy"</h2>
    <p class="muted">
      "The diary is kept in this browser alone, and clearing the browser's data would erase it. Restoring a backup adds the experiments that are missing here, and changes no others."
    </p>
    <div class="row">
      <button disabled={store.all.is_empty()} on.click={downloads.backup()}>
        <Icon name={icons.download}/>"Download a backup"
      </button>
      <uploads.FileButton
        accept=".json,application/json"
        multiple={false}
        on.files={for file in value { restore(file) }}
      >
        <Icon name={icons.upload}/>"Restore a backup"
      </uploads.FileButton>
      if @has_unreadable {
        <button on.click={downloads.unreadable_diary()}>
          <Icon name={icons.download}/>"Download the unreadable diary"
        </button>
      }
    </div>
  </section>
}

action restore(file: File) {
  queue if running

  text = await Files.read_text(file)
  found = json.try_decode<Diary>(text else "") else {
    toasts.show("That file isn't a backup of this diary.", kind: :error)
    return
  }

  added = store.restore(found)
  today = store.today
  too_early = found.experiments.count((_, it) => it.latest_day_not_over(today) is not none)
  restored = "Restored {added.with_noun("experiment", "experiments")}."
  match found.experiments.size - added - too_early {
    0 => notices.announce(restored, kind: if too_early == 0 { :success } else { :info })
    kept => notices.announce(
      "{restored} Left {kept} that {if kept == 1 { "was" } else { "were" }} already here.",
      kind: :info,
    )
  }

  for id, in_backup in found.experiments {
    if in_backup.latest_day_not_over(today) is some(date) {
      toasts.show(not_over(in_backup, date), kind: :warning, duration: 0s)
    } else if store.whole.experiments.get(id) is some(here) and not here.has_all_of(in_backup) {
      toasts.show(left_behind(here, in_backup), kind: :warning, duration: 0s)
    }
  }
}

fn not_over(in_backup: Experiment, date: Date) -> Text {
  "“{in_backup.labels.name}” wasn't restored, since {locale.date(date)} isn't over yet. "
    + "Check this device's date."
}

// Only she can tell which copy is the better one, so neither is written over.
fn left_behind(here: Experiment, in_backup: Experiment) -> Text {
  "“{here.labels.name}” wasn't restored, though the backup has something that the copy here doesn't. "
    + "It has {words.days(in_backup.days.size)} there, and {here.days.size} here. "
    + "If you want the backup's copy instead, delete this one and restore again."
}
