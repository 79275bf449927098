// Notices a dashboard's totals so far, entered as if each were one day's figures. They'd count the
// first day again every day. This only warns, since a page's traffic can really grow like that.
import ./day { Day, Tally }

// With fewer days than this, a steady rise is too often chance.
const fewest_days = 5

pub fn look_likely(days: [Day]) -> Bool {
  if days.size < fewest_days { return false }
  for i in 1..days.size {
    if not could_include(days[i], days[i - 1]) { return false }
  }

  true
}

fn could_include(later: Day, earlier: Day) -> Bool {
  later.visitors() > earlier.visitors()
    and is_no_lower(later.a, earlier.a)
    and is_no_lower(later.b, earlier.b)
}

fn is_no_lower(later: Tally, earlier: Tally) -> Bool {
  later.visitors >= earlier.visitors and later.signups >= earlier.signups
}

// Whatever each day really had, five or more of the totals so far never pass unnoticed.
pub proof fn are_always_noticed(real: [Day], entered: [Day]) {
  require entered.size == real.size and real.size >= 5
  require every i, day in entered {
    day.a.visitors == real[..=i].sum(it => it.a.visitors)
      and day.a.signups == real[..=i].sum(it => it.a.signups)
      and day.b.visitors == real[..=i].sum(it => it.b.visitors)
      and day.b.signups == real[..=i].sum(it => it.b.signups)
  }

  claim look_likely(entered)
}
