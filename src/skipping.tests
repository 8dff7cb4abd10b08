test "a pattern matches the whole name, and case counts" {
  for name in ["a.o", ".o", "a.o.o", "é.o"] { expect matches("*.o", name) }
  for name in ["a.out", "a.O", "ao", "o"] { expect not matches("*.o", name) }
  for name in ["rebuild", "builds", "Build"] { expect not matches("build", name) }
  expect matches("build", "build") and matches("**", "a") and not matches("ab*ba", "aba")
}

test "nothing but a star is special, and it stands for bytes" {
  for pattern in ["?", "[a]", `\a`, "\{a,b}", "."] {
    expect matches(pattern, pattern) and not matches(pattern, "a")
  }

  expect matches(`\*`, `\a`) and not matches(`\*`, "*")
  expect matches("caf*", ['c', 'a', 'f', 0xe9]) and matches([0xc3, '*'], "é")
}

test "a name is skipped if any pattern matches" {
  skips = Skips { patterns: [copy "build".bytes, copy "*.o".bytes] }
  expect skips.has("build") and skips.has("a.o") and not skips.has("a.c")
  expect not Skips {}.has("build")
}

test "many stars don't make a match slow" {
  expect not matches("*a".repeat(100) + "b", "a".repeat(255))
}
