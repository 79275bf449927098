// The diary, as it's saved in this browser, and today's date.
import json
import locale
import page
import storage
import time { Date }
import ./rules/day { Day }
import ./rules/diary { Diary, Entry }
import ./rules/example
import ./rules/experiment { Change, Experiment, Source }

const storage_key = "diary"

// Weeks of entries can't be typed again, so they go in the area that outlasts a crash.
live saved = storage.slot(storage_key, Diary(), area: :unsent)

pub live whole = @saved.value
pub live has_save_failed = @saved.has_failed
pub live is_unreadable = @saved.is_unreadable

pub data Listed { key id: Text, experiment: Experiment }

pub live all = @whole.experiments.map((id, experiment) => Listed { id, experiment })
pub live running = @all.filter(it => it.experiment.is_running())
pub live finished = @all.filter(it => not it.experiment.is_running())

pub var today = local_today()

fn local_today() -> Date { locale.local_date(Clock.now()) else time.date(Clock.now()) }

// Whatever adds days asks the device afresh, since its date may have been put back a moment ago.
fn refresh_today() -> Date {
  date = local_today()
  @today = date
  date
}

// The tab may well stay open from one morning to the next. One timer set for midnight wouldn't do,
// since it stands still while the device sleeps, and knows nothing of a change to its clock. A
// new time zone can take two looks to show.
task follow_the_date {
  loop {
    await sleep(500ms)
    @today = local_today()
  }
}

// Returns the new experiment's id.
pub fn start(added: Experiment) -> Text {
  id = page.uuid()
  if not @saved.change(it => it.add(id, added)) { panic("a new id was already taken") }
  id
}

// Does nothing if the example is already there.
pub fn add_example() {
  made = example.unfinished(refresh_today())
  _ = @saved.change(it => it.add(example.id, made))
}

pub fn apply(id: Str, change: Change) {
  date = refresh_today()
  @saved.change(it => it.apply(id, change, date))
}

// This tab's latest entry in each experiment. They aren't saved, so a reload ends the offers.
var entries = Map<Text, Entry>()

pub fn enter(id: Str, days: [Day], source: Source) {
  date = refresh_today()
  mark = page.uuid()
  @entries[id] = @saved.change(it => it.enter(id, days, source, mark, date))
}

pub fn entry_to_undo(id: Str) -> Entry? {
  entry = try @entries.get(id)
  if @whole.can_undo(entry) { entry } else { none }
}

pub fn undo(entry: Entry) { @saved.change(it => it.undo(entry)) }

pub fn delete(id: Str) { @saved.change(it => it.delete(id)) }

// Returns how many experiments were added. Afterward, `today` is the date that it went by.
pub fn restore(backup: Diary) -> Int {
  date = refresh_today()
  @saved.change(it => it.restore(backup, date))
}

// The latest saved diary that couldn't be read, if the browser still has it. It stays in the
// diary's place until a save succeeds, and the slot then keeps it under a key of its own.
pub fn unreadable_text() -> Text? {
  if Storage.get(:unsent, storage_key) is some(text) and json.try_decode<Diary>(text) is none {
    return text
  }

  // The slot's keys are diary.unread, and then diary.unread.2 and so on.
  var latest = Storage.get(:unsent, "{storage_key}.unread"), number = 2
  while Storage.get(:unsent, "{storage_key}.unread.{number}") is some(later) {
    latest = later
    number += 1
  }

  latest
}
