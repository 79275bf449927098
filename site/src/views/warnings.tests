import test_tabs { css }
import ../rules/day { Day }
import ../rules/verdict { Verdict }
import ../steps { february, open_days, steady }

with test_tabs

// Files these days, follows the verdict's warnings all the way, and returns the history's marks.
fn marks_after_filing(days: [Day], reached: Verdict) -> List<Text> {
  tab = open_days(days)
  expect tab.attribute(css(".verdict"), "data-verdict") == reached.name
  warnings = tab.texts(css(".verdict .warning"))

  tab.click("Finish")
  expect tab.texts(css("dialog .warning")) == warnings

  tab.click("File it")
  tab.reload()
  expect tab.texts(css(".verdict .warning"))
    == warnings.map(it => it.replace(" Check it for a typo.", ""))

  tab.click("History")
  marks = tab.texts(css("td:has(.outcome) .doubt"))
  expect marks.size == warnings.size
  tab.close()
  marks
}

fn days_for(reached: Verdict) -> List<Day> {
  match reached {
    :check_split => steady(7, (3000, 120), (1000, 40))
    :first_week => steady(4, (1000, 40), (1000, 44))
    :keep_going => steady(7, (1000, 40), (1000, 44))
    :switch_to_b => steady(7, (1000, 40), (1000, 60))
    :keep_a => steady(7, (1000, 60), (1000, 40))
  }
}

test "whatever the outcome, each warning is repeated, outlasts filing and is marked" {
  reached = each(Verdict.all)
  slip_count = each(0..=2)
  has_exclusion = each(false, true)

  // The slips are too small to change the verdict, and the excluded day would undo either win.
  slips = [february(8, (40, 2), (40, 25)), february(9, (40, 25), (40, 2))]
  var days = days_for(reached) + slips[..slip_count]
  if has_exclusion {
    (a, b) = if reached == :keep_a { (0, 900) } else { (900, 0) }
    days.push(Day { ..february(10, (1000, a), (1000, b)), excluded_for: "Odd" })
  }

  marks = marks_after_filing(days, reached)
  expect marks.has("unusual figure") == (slip_count > 0)
  expect marks.has("rests on excluded days")
    == (has_exclusion and reached is :switch_to_b | :keep_a)
}
