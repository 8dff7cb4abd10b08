import random

test quote {
  "café/a.txt"    => "café/a.txt"
  ""              => `""`
  "#1"            => `"#1"`
  "my notes"      => `"my notes"`
  "a\n\"b\"\\"    => `"a\n\"b\"\\"`
  [0x1b, 0xff, 0] => `"\x1b\xff\x00"`
}

test "quoted words read back" (words: List<List<u8>>) {
  expect split(words.map(word => quote(word)).join(" ")) == words
}

test "a line's comment is dropped, and each mistake in quoting is named" {
  expect split(" a\tb#c  # d") == [copy "a".bytes, copy "b#c".bytes]
  expect split(each(`"a`, `"a\`)) fails BadWord.unclosed
  expect split(each(`"\q"`, `"\x1"`, `"\xzz"`)) fails BadWord.bad_escape
  expect split(each(`a"b"`, `"a"b`)) fails BadWord.stray_quote
}

fn plain_read_quoted(line: [u8], edit at: Int) -> List<u8> {
  var word = List<u8>()
  at += 1
  loop {
    byte = line.get(at) else fail BadWord.unclosed
    at += 1
    if byte == '"' { return word }
    word.push(if byte == '\\' { read_escape(line, edit at) } else { byte })
  }
}

// Returns the word and where it ends, or else the mistake.
fn outcome(reader: fn(edit Int) -> List<u8> fails BadWord) -> (List<u8>, Int, BadWord?) {
  var at = 0
  word = reader(edit at) catch BadWord(mistake) { return ([], 0, mistake) }
  (word, at, none)
}

test "a long word reads as it does a byte at a time" (seed: u64) {
  var rng = random.new(seed), line = `"`
  for _ in 0..rng.below(120) {
    line.add(match rng.below(150) {
      0 => `"`
      1 => [`\q`, `\x4g`, `\x`, `\`][rng.below(4)]
      2..=40 => "text é".repeat(rng.below(3)) + "a".repeat(rng.below(3) * rng.below(70))
      else => [`\n`, `\t`, `\"`, `\\`, `\x00`, `\x5c`, "n", "\0"][rng.below(8)]
    })
  }

  line.add(["", `"`, `" `][rng.below(3)] + "b".repeat(rng.below(200)))
  var scratch = List<u8>()
  expect outcome((edit at) => read_quoted(line, edit at, edit scratch))
    == outcome((edit at) => plain_read_quoted(line, edit at))
}
