import random
import ./day
import ./rehearsal
import ./samples { day_of, february, steady }
import ./textbook

const twenty = Plan { lift: 20 }

fn from(low: Int, high: Int?) -> LikelyRange { :between(Ends { low, high }) }

test "a win's range starts at 0% or above, and is wider for a more careful plan" {
  days = steady(7, (640, 25), (640, 35))
  expect range(twenty, days) == from(9, 74)
  expect range(Plan { lift: 20, caution: :careful }, days) == from(0, 81)
}

test "the high end comes down to the stated improvement on the day that A is kept" {
  expect range(twenty, steady(10, (640, 27), (640, 27))) == from(-20, 21)
  expect range(twenty, steady(11, (640, 27), (640, 27))) == from(-19, 20)
}

test "a flagged split comes first, and then the week" {
  lopsided = day_of(february(8), (900, 30), (300, 15))
  week = steady(7, (640, 25), (640, 35))
  expect range(twenty, []) == :first_week
  expect range(twenty, week[..6]) == :first_week
  expect range(twenty, week[..2] + [lopsided]) == :split_flagged
  expect range(twenty, week + [lopsided]) == :split_flagged
  expect range(twenty, week + [Day { ..lopsided, excluded_for: "A bot" }]) == from(9, 74)
}

test "with few sign-ups, either end may be missing, or both" {
  expect range(twenty, steady(7, (40, 0), (40, 0))) == :too_few_signups
  expect range(twenty, steady(7, (40, 1), (40, 1))) == :too_few_signups
  expect range(twenty, steady(7, (40, 1), (40, 3))) == from(-83, none)
  expect range(twenty, steady(7, (40, 3), (40, 1))) == from(-100, 158)
  expect range(twenty, steady(7, (40, 0), (40, 9))) == from(158, none)
}

test "an uneven plan has a range too" {
  expect range(Plan { lift: 20, share_b: 10 }, steady(7, (900, 36), (100, 6))) == from(-22, 125)
}

test "the ends stop at the first and the last percentage that are tried" {
  all = day.max_count
  expect range(twenty, steady(7, (all, all), (all, 0))) == from(-100, -99)
  expect range(twenty, steady(7, (all, 0), (all, all))) == from(1000, none)
  expect range(twenty, steady(7, (all, all), (all, all / 90))) == from(-99, -98)
  expect range(twenty, steady(7, (all, 50_000_000), (all, 501_300_000))) == from(816, 1000)
  expect range(twenty, steady(7, (all, 50_000_000), (all, 501_800_000))) == from(817, none)
}

test "no amount of traffic makes it much narrower than the stated improvement" {
  all = day.max_count
  expect range(twenty, steady(7, (all, 40_000_000), (all, 44_000_000))) == from(0, 21)
  expect range(twenty, steady(7, (all, 40_000_000), (all, 20_000_000))) == from(-55, -45)
}

type Digits = Int where 0 <= it <= 9

// The split is as near to the plan as it can be, give or take a visitor, so it's never flagged. A
// quiet day may have no visitors for one version.
fn draw_days(seed: Int, planned: Plan, digits: Digits) -> List<Day> {
  var rng = random.new(seed), days = List<Day>()
  (rate_a, rate_b) = (rng.float() * rng.float(), rng.float() * rng.float())
  for number in 1..=9 {
    visitors = 1 + rng.below(10.pow(digits))
    b = (visitors * planned.share_b + rng.below(100)) / 100
    a = visitors - b
    swing = 0.5 + rng.float() / 2.0
    signups_a = (F64(a) * rate_a * swing + rng.float()).floor().to_int_clamped(0, a)
    signups_b = (F64(b) * rate_b * swing + rng.float()).floor().to_int_clamped(0, b)
    entry = day_of(february(number), (a, signups_a), (b, signups_b))
    days.push(if number == 4 { Day { ..entry, excluded_for: "Outage" } } else { entry })
  }

  days
}

test "halving finds the ends that trying every percentage does" (
  planned: Plan,
  seed: Int,
  digits: Digits,
) {
  days = draw_days(seed, planned, digits)
  (low, high) = textbook.ends(planned, days)
  expect range(planned, days) == match textbook.ending(planned, days) {
    :check_split => :split_flagged
    _ if low is none and high is none => :too_few_signups
    else => from(low else -100, high)
  }

  // B's rate at the high end is more than the stated improvement above its rate at the low end.
  if (low, high) is (some(bottom), some(top)) {
    expect 100 * (100 + top) > (100 + bottom) * (100 + planned.lift)
  }
}

test "read every morning for a month, each end is wrong no more often than the plan risks" {
  truth = each(-30, 0, 10, 50)
  var rng = random.new(11), too_high = 0, too_low = 0
  for _ in 0..400 {
    days = rehearsal.invent_days(edit rng, 30, 0.05, 0.05 * F64(100 + truth) / 100.0)
    seen = List.filled_by(24, i => range(twenty, days[..7 + i]).ends() else panic("no range"))
    if seen.any(ends => ends.low >= truth) { too_high += 1 }
    if seen.any(ends => ends.high is some(high) and high <= truth) { too_low += 1 }
  }

  expect 0 < too_high <= 400 / 20
  expect 0 < too_low <= 400 / 10
}
