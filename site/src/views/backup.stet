// Getting the diary out of this browser, and back into one.
import browser
import csv
import icons { Icon }
import json
import locale
import time { Date }
import uploads
import widgets/toasts
import ../rules/diary { Diary }
import ../rules/experiment { Experiment }
import ../store
import ../words

pub view Backup() {
  var has_unreadable = false

  task look_for_unreadable {
    restart on store.is_unreadable, store.whole

    @has_unreadable = store.unreadable_text() is not none
  }

  <section class="card stack">
    <h2>"Keep a copy"</h2>
    <p class="muted">
      "The diary is kept in this browser alone, and clearing the browser's data would erase it. Restoring a backup adds the experiments that are missing here, and changes no others."
    </p>
    <div class="row">
      <button disabled={store.all.is_empty()} on.click={download_backup()}>
        <Icon name={icons.download}/>"Download a backup"
      </button>
      <uploads.FileButton
        accept=".json,application/json"
        multiple={false}
        on.files={for file in value { restore(file) }}
      >
        <Icon name={icons.upload}/>"Restore a backup"
      </uploads.FileButton>
      if @has_unreadable {
        <button on.click={download_unreadable()}>
          <Icon name={icons.download}/>"Download the unreadable diary"
        </button>
      }
    </div>
  </section>
}

pub view StorageTrouble() {
  if store.has_save_failed {
    <p class="alert danger row" role="alert">
      "This browser couldn't save your latest changes, so they'll be lost when you close the tab."
      <button on.click={download_backup()}>"Download them"</button>
    </p>
  } else if store.is_unreadable {
    <p class="alert danger row" role="alert">
      "The diary that's saved in this browser can't be read. Download it before you start afresh."
      <button on.click={download_unreadable()}>"Download it"</button>
    </p>
  }
}

// Tells her of a change, unless it couldn't be saved. Then StorageTrouble tells her that instead.
pub fn announce(text: Str, kind: toasts.Kind = :success, duration: Duration = 5s) {
  if not store.has_save_failed { toasts.show(text, kind: kind, duration: duration) }
}

fn download_unreadable() {
  download(store.unreadable_text() else return, "unreadable-diary.json")
}

fn download(text: Str, name: Str) { Files.download(File([text], name)) }

fn download_backup() {
  download(json.encode(store.whole), "test-diary-{store.today}.json")
}

action restore(file: File) {
  queue if running

  text = await Files.read_text(file)
  found = json.try_decode<Diary>(text else "") else {
    toasts.show("That file isn't a backup of this diary.", kind: :error)
    return
  }

  added = store.restore(found)
  today = store.today
  too_early = found.experiments.count((_, it) => it.latest_day_not_over(today) is not none)
  restored = "Restored {added.with_noun("experiment", "experiments")}."
  match found.experiments.size - added - too_early {
    0 => announce(restored, kind: if too_early == 0 { :success } else { :info })
    kept => announce(
      "{restored} Left {kept} that {if kept == 1 { "was" } else { "were" }} already here.",
      kind: :info,
    )
  }

  for id, in_backup in found.experiments {
    if in_backup.latest_day_not_over(today) is some(date) {
      toasts.show(not_over(in_backup, date), kind: :warning, duration: 0s)
    } else if store.whole.experiments.get(id) is some(here) and not here.has_all_of(in_backup) {
      toasts.show(left_behind(here, in_backup), kind: :warning, duration: 0s)
    }
  }
}

fn not_over(in_backup: Experiment, date: Date) -> Text {
  "“{in_backup.labels.name}” wasn't restored, since {locale.date(date)} isn't over yet. "
    + "Check this device's date."
}

// Only she can tell which copy is the better one, so neither is written over.
fn left_behind(here: Experiment, in_backup: Experiment) -> Text {
  "“{here.labels.name}” wasn't restored, though the backup has something that the copy here doesn't. "
    + "It has {words.days(in_backup.days.size)} there, and {here.days.size} here. "
    + "If you want the backup's copy instead, delete this one and restore again."
}

pub fn download_days(experiment: Experiment) {
  var sheet = csv.Writer.for_people(',')
  sheet.write_row(["Date", "A visitors", "A sign-ups", "B visitors", "B sign-ups", "Excluded for"])
  for day in experiment.days {
    sheet.write_cell("{day.date}")
    for count in [day.a.visitors, day.a.signups, day.b.visitors, day.b.signups] {
      sheet.write_cell("{count}")
    }

    sheet.write_cell(day.excluded_for else "")
    sheet.end_row()
  }

  // Excel needs the byte-order mark to read the text as UTF-8.
  download("\u{feff}{sheet.take_text()}", "{experiment.labels.name}.csv")
}
