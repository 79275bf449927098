// The files that she can download.
import browser
import csv
import json
import ../rules/experiment { Experiment }
import ../store

pub fn backup() {
  download(json.encode(store.whole), "test-diary-{store.today}.json")
}

pub fn unreadable_diary() {
  download(store.unreadable_text() else return, "unreadable-diary.json")
}

pub fn days_as_csv(experiment: Experiment) {
  var sheet = csv.Writer.for_people(',')
  sheet.write_row(["Date", "A visitors", "A sign-ups", "B visitors", "B sign-ups", "Excluded for"])
  for day in experiment.days {
    sheet.write_cell("{day.date}")
    for count in [day.a.visitors, day.a.signups, day.b.visitors, day.b.signups] {
      sheet.write_cell("{count}")
    }

    sheet.write_cell(day.excluded_for else "")
    sheet.end_row()
  }

  // Excel needs the byte-order mark to read the text as UTF-8.
  download("\u{feff}{sheet.take_text()}", "{experiment.labels.name}.csv")
}

fn download(text: Str, name: Str) { Files.download(File([text], name)) }
