// The words of a script, a listing or a message. A word is bare, or else it's in double quotes,
// where \n, \t, \", \\ and \xNN stand for one byte each.

pub table BadWord | message: Str {
  unclosed        | "a quote isn't closed"
  bad_escape      | `a backslash has to begin \n, \t, \", \\ or \xNN`
  stray_quote     | "a quote has to be around a whole word"
}

const blank = ascii_set(" \t")

// Returns a word that `split` reads as these bytes, and that's safe to show on a terminal.
pub fn quote(bytes: [u8]) -> Text {
  var inside = "", at = 0
  while at < bytes.size {
    if bytes.decode_char(at) is some((char, size)) and is_plain(char) {
      inside.push_char(char)
      at += size
    } else {
      inside.add(escape(bytes[at]))
      at += 1
    }
  }

  is_bare =
    inside.size == bytes.size and not (bytes.is_empty() or bytes.has(' ') or bytes[0] == '#')
  if is_bare { inside } else { "\"{inside}\"" }
}

fn is_plain(char: Char) -> Bool {
  not (char.is_unsafe_to_print() or char is '"' | '\\' | '\n' | '\t')
}

fn escape(byte: u8) -> Text {
  match byte {
    '\n' => `\n`
    '\t' => `\t`
    '"' => `\"`
    '\\' => `\\`
    else => "\\x{Int(byte).hex(2)}"
  }
}

// Returns a line's words. A bare word that begins with # starts a comment.
pub fn split(line: [u8]) -> List<List<u8>> {
  var words = List<List<u8>>(), at = line.skip(0, blank)
  while at < line.size and line[at] != '#' {
    if line[at] == '"' {
      words.push(read_quoted(line, edit at))
      if at < line.size and not blank.has(line[at]) { fail BadWord.stray_quote }
    } else {
      word = line[at..at + line[at..].find_in_or_end(blank)]
      if word.has('"') { fail BadWord.stray_quote }
      words.push(word)
      at += word.size
    }

    at = line.skip(at, blank)
  }

  words
}

// Moves `at` from an opening quote to just past the closing one.
fn read_quoted(line: [u8], edit at: Int) -> List<u8> {
  var word = List<u8>()
  at += 1
  loop {
    byte = line.get(at) else fail BadWord.unclosed
    at += 1
    if byte == '"' { return word }
    word.push(if byte == '\\' { read_escape(line, edit at) } else { byte })
  }
}

fn read_escape(line: [u8], edit at: Int) -> u8 {
  letter = line.get(at) else fail BadWord.unclosed
  at += 1
  match letter {
    'n' => '\n'
    't' => '\t'
    '"' | '\\' => letter
    'x' => {
      digits = line.slice(at, at + 2) else fail BadWord.bad_escape
      at += 2
      u8(digits.parse_digits(16) else fail BadWord.bad_escape)
    }
    else => fail BadWord.bad_escape
  }
}

test quote {
  "café/a.txt"    => "café/a.txt"
  ""              => `""`
  "#1"            => `"#1"`
  "my notes"      => `"my notes"`
  "a\n\"b\"\\"    => `"a\n\"b\"\\"`
  [0x1b, 0xff, 0] => `"\x1b\xff\x00"`
}

test "quoted words read back" (words: List<List<u8>>) {
  expect split(words.map(word => quote(word)).join(" ")) == words
}

test "comments and mistakes" {
  expect split(" a\tb#c  # d") == [copy "a".bytes, copy "b#c".bytes]
  expect split(each(`"a`, `"a\`)) fails BadWord.unclosed
  expect split(each(`"\q"`, `"\x1"`, `"\xzz"`)) fails BadWord.bad_escape
  expect split(each(`a"b"`, `"a"b`)) fails BadWord.stray_quote
}
