// Finds sign-up figures that look mistyped. A slip in the visitors shows in the split, but an extra
// digit in the sign-ups would pass for a win. This only warns, since such a day may be real.
import time { Date }
import ./day { Day, Tally }
import ./figures { Version }

pub data Suspect { date: Date, version: Version, tally: Tally }

// With fewer days than this, there's no telling which is the odd one.
const fewest_days = 3

pub fn suspects(days: [Day]) -> List<Suspect> { of_version(days, :a) + of_version(days, :b) }

fn of_version(days: [Day], version: Version) -> List<Suspect> {
  var seen = days.map(it => Suspect {
    date: it.date,
    version,
    tally: if version == :a { it.a } else { it.b },
  })

  seen.retain(it => it.tally.visitors > 0)
  if seen.size < fewest_days { return [] }

  // The median is used because the slip itself would drag an average along.
  by_rate = seen.sorted_by(it => it.tally.signups * 1_000_000 / it.tally.visitors)
  usual = by_rate[by_rate.size / 2].tally
  seen.filter(it => is_far_from(usual, it.tally))
}

// That's a factor of three either way, with a margin for the swings of small numbers.
fn is_far_from(usual: Tally, tally: Tally) -> Bool {
  expected = F64(tally.visitors) * F64(usual.signups) / F64(usual.visitors)
  actual = F64(tally.signups)
  max(expected, actual) > 3.0 * min(expected, actual) + 10.0
}
