// The names that `import` and `export` pass over, with all that's below them.

pub data Skips { patterns: List<List<u8>> = [] }

pub fn Skips.has(self, name: [u8]) -> Bool {
  claim result == @covers(name)

  @patterns.any(pattern => matches(pattern, name))
}

pub spec fn Skips.covers(self, name: [u8]) -> Bool {
  any pattern in @patterns { rest_fits(pattern, 0, name, 0) }
}

// Whether the pattern from `at` on matches all of the name from `taken` on. A star stands for any
// run of bytes, and every other byte for itself.
pub spec fn rest_fits(pattern: [u8], at: Size, name: [u8], taken: Size) -> Bool {
  if at >= pattern.size { return taken == name.size }
  if pattern[at] == '*' {
    any end in taken..=name.size { rest_fits(pattern, at + 1, name, end) }
  } else {
    name.get(taken) == pattern[at] and rest_fits(pattern, at + 1, name, taken + 1)
  }
}

// A star takes nothing at first, and one more byte whenever what follows it fails to match. Only
// the latest star ever has to, since it can take whatever an earlier one might have.
fn matches(pattern: [u8], name: [u8]) -> Bool {
  claim result == rest_fits(pattern, 0, name, 0)

  var at: Size = 0, taken: Size = 0
  var retry: (Size, Size)? = none
  while taken < name.size {
    invariant rest_fits(pattern, 0, name, 0)
      == (rest_fits(pattern, at, name, taken)
        or (retry is some((star, from)) and rest_fits(pattern, star, name, from)))
    invariant if retry is some((star, from)) {
      star < pattern.size
        and from <= name.size
        and if rest_fits(pattern, star, name, from) {
          any end in taken..=name.size { rest_fits(pattern, at, name, end) }
        }
    }

    if pattern.get(at) == '*' {
      retry = (at, taken + 1)
      at += 1
    } else if pattern.get(at) == name[taken] {
      at += 1
      taken += 1
    } else {
      (at, taken) = retry else return false
    }
  }

  proof only_stars_fit_nothing(pattern, at, name)
  pattern[at..].all(byte => byte == '*')
}

proof fn only_stars_fit_nothing(pattern: [u8], at: Size, name: [u8]) {
  require at <= pattern.size
  claim rest_fits(pattern, at, name, name.size) == pattern[at..].all(byte => byte == '*')
  decreases pattern.size - at

  if at < pattern.size { only_stars_fit_nothing(pattern, at + 1, name) }
}
