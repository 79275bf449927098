// Checks a sheet's headings against the order in which its columns are read.
import unicode
import ./figures { Version }

// The date is in the first column, A's figures are in the next two, and B's in the two after those.
pub fn are_in_order(row: [Text]) -> Bool {
  for column, heading in row {
    version = named_version(heading) else continue
    if (column, version) is (1 | 2, :b) | (3 | 4, :a) { return false }
  }

  true
}

// One with both letters, such as "B visitors a day", names neither version.
fn named_version(heading: Str) -> Version? {
  var spaced = ""
  for c in heading.chars {
    spaced.push_char(if unicode.is_word_char(c) { c } else { ' ' })
  }

  words = spaced.lower_ascii().words().list()
  match (words.has("a"), words.has("b")) {
    (true, false) => :a
    (false, true) => :b
    else => none
  }
}

test "a heading names a version by just one of the two letters, standing alone" {
  for heading in ["B", "b_signups", "Sign-ups (B)", "B’s", "B\u{a0}visits", "B: page B", "Año B"] {
    expect named_version(heading) == :b
  }

  for heading in ["", "A/B test", "B visitors a day", "B2B leads", "Tab", "Visites à"] {
    expect named_version(heading) is none
  }

  expect named_version("Visitors a day") == :a
}

test "only the four columns of figures are checked" {
  expect are_in_order(["B", "A", "A", "B", "B", "A", "B"])
}
