// What she's typing in one tab has to outlast whatever another tab does, short of finishing or
// deleting the experiment that she's typing into.
import test_tabs { BrowserTab, css, open_tab }
import ./rules/samples { day_of, diary_of, experiment_of, february, steady }
import ./steps {
  correct, delete_experiment, enter_day, finish_experiment, open_diary, start_experiment,
}

with test_tabs

// `opener` is the button that brings the field up.
table Form   | opener: Str?         | field: Str {
  day        | none                 | ".entry [aria-label='A visitors']"
  correction | "Correct Feb 1"      | "dialog [aria-label='A visitors']"
  exclusion  | "Exclude Feb 1"      | "dialog input"
  rows       | "Paste several days" | "dialog textarea"
  takeaway   | "Finish"             | "dialog textarea"
}

type Elsewhere = start_another | finish_another | delete_another | add_a_day | move_the_day

fn Elsewhere.happen(self, tab: BrowserTab) {
  tab.visit(if self is :finish_another | :delete_another { "/?experiment=older" } else { "/" })
  match self {
    :start_another => start_experiment(tab, "Newer")
    :finish_another => finish_experiment(tab)
    :delete_another => delete_experiment(tab)
    :add_a_day => enter_day(tab, 3, (100, 5), (100, 5))
    :move_the_day => correct(tab, "Feb 1", day_of(february(9), (100, 5), (100, 5)))
  }
}

test "what she's typing stays, under the same experiment, whatever another tab does" {
  set_time_limit(5m)
  (form, elsewhere) = (each(Form.all), each(Elsewhere.all))
  days = steady(2, (100, 5), (100, 5))
  tab = open_diary(diary_of(["Older", "Hers"].map(name => experiment_of(days, name: name))))
  tab.visit(each("/", "/?experiment=hers"))
  if form.opener is some(button) { tab.click(button) }
  tab.type(css(form.field), "812")

  elsewhere.happen(open_tab("/"))
  expect tab.texts(css("h1")) == ["Hers"]
  expect tab.is_visible(css(form.field)) and tab.value(css(form.field)) == "812"
}
