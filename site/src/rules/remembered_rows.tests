// Takes a diary through any pastes, typed days, corrections, exclusions, Undos and restores. Beside
// it is a plain list for each day, of every row that it has been.
import json
import ./day { Day }
import ./diary { Diary, Entry }
import ./pasted
import ./samples { day_of, diary_of, experiment_of, march }

// There are few dates and figures, so that the steps often meet.
type Number = Int where 1 <= it <= 3
type Slip = nothing | a_visitors | a_signups | b_visitors | b_signups
data Row { number: Number, slip: Slip }

fn Row.day(self) -> Day {
  match @slip {
    :nothing => day_of(march(@number), (9, 1), (9, 1))
    :a_visitors => day_of(march(@number), (8, 1), (9, 1))
    :a_signups => day_of(march(@number), (9, 2), (9, 1))
    :b_visitors => day_of(march(@number), (9, 1), (8, 1))
    :b_signups => day_of(march(@number), (9, 1), (9, 2))
  }
}

fn Row.text(self) -> Text {
  day = @day()
  "{day.date},{day.a.visitors},{day.a.signups},{day.b.visitors},{day.b.signups}"
}

type Step = paste(Row) | enter(Row) | correct(Number, Row) | exclude(Number) | undo | restore
type Steps = List<Step> where it.size <= 30

fn offered(kept: Diary, row: Row) -> List<Day> {
  pasted.new_days(
    pasted.preview(row.text(), kept.experiments["headline"].days, march(9), none).lines
  )
}

// Each day's list ends with the row that it is now.
fn position_of(number: Number, lives: [List<Row>]) -> Size? {
  lives.find_where(life => life.last()?.number == number)
}

test "a row is offered just if its date is free and no day has ever been that row" (steps: Steps) {
  var kept = diary_of([experiment_of([])]), lives = List<List<Row>>(), latest: Entry? = none
  for i, step in steps {
    match step {
      :paste(row) => if not offered(kept, row).is_empty() {
        latest = kept.enter("headline", offered(kept, row), :pasted(none), "{i}", march(9))
        lives.push([row])
      }
      :enter(row) => if position_of(row.number, lives) is none {
        latest = kept.enter("headline", [row.day()], :typed, "{i}", march(9))
        lives.push([row])
      }
      :correct(number, row) => if position_of(number, lives) is some(position)
          and (row.number == number or position_of(row.number, lives) is none) {
        kept.apply("headline", :correct_day(march(number), row.day()), march(9))
        lives[position].push(row)
      }
      :exclude(number) => if position_of(number, lives) is not none {
        kept.apply("headline", :exclude_day(march(number), "Outage"), march(9))
      }
      :undo => if latest is some(entry) and kept.can_undo(entry) {
        kept.undo(entry)
        lives.pop()
      }
      :restore => {
        backup = json.decode<Diary>(json.encode(kept))
        kept.delete("headline")
        expect kept.restore(backup, march(9)) == 1
      }
    }

    for number in 1..=3 {
      for slip in Slip.all {
        row = Row { number, slip }
        is_new = position_of(number, lives) is none and not lives.any(life => life.has(row))
        expect offered(kept, row) == if is_new { [row.day()] } else { [] }
      }
    }
  }
}
