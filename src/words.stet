// The words of a script, a listing or a message. A word is bare, or else it's in double quotes,
// where \n, \t, \", \\ and \xNN stand for one byte each.
import masks

pub table BadWord | message: Str {
  unclosed        | "a quote isn't closed"
  bad_escape      | `a backslash has to begin \n, \t, \", \\ or \xNN`
  stray_quote     | "a quote has to be around a whole word"
}

const blank = ascii_set(" \t")
const special = ascii_set(`"\`)
const window = 64

// Returns a word that `split` reads as these bytes, and that's safe to show on a terminal.
pub fn quote(bytes: [u8]) -> Text {
  claim never panics

  var inside = "", at = 0
  while at < bytes.size {
    if bytes.decode_char(at) is some((char, size)) and is_plain(char) {
      inside.push_char(char)
      at += size
    } else {
      inside.add(escape(bytes[at]))
      at += 1
    }
  }

  is_bare =
    inside.size == bytes.size and not (bytes.is_empty() or bytes.has(' ') or bytes[0] == '#')
  if is_bare { inside } else { "\"{inside}\"" }
}

fn is_plain(char: Char) -> Bool {
  not (char.is_unsafe_to_print() or char is '"' | '\\' | '\n' | '\t')
}

fn escape(byte: u8) -> Text {
  match byte {
    '\n' => `\n`
    '\t' => `\t`
    '"' => `\"`
    '\\' => `\\`
    else => "\\x{Int(byte).hex(2)}"
  }
}

// Returns a line's words. A bare word that begins with # starts a comment.
pub fn split(line: [u8]) -> List<List<u8>> {
  var words = List<List<u8>>(), scratch = List<u8>(), at = line.skip(0, blank)
  while at < line.size and line[at] != '#' {
    if line[at] == '"' {
      words.push(read_quoted(line, edit at, edit scratch))
      if at < line.size and not blank.has(line[at]) { fail BadWord.stray_quote }
    } else {
      word = line[at..at + line[at..].find_in_or_end(blank)]
      if word.has('"') { fail BadWord.stray_quote }
      words.push(word)
      at += word.size
    }

    at = line.skip(at, blank)
  }

  words
}

// Moves `at` from an opening quote to just past the closing one.
fn read_quoted(line: [u8], edit at: Int, edit scratch: List<u8>) -> List<u8> {
  at += 1
  scratch.grow_to(line.size, 0)
  size = read_windows(line, edit at, edit scratch)
  var rest = List<u8>()
  read_to_quote(line, edit at, edit rest)
  concat([scratch[..size], rest])
}

fn read_to_quote(line: [u8], edit at: Int, edit word: List<u8>) {
  loop {
    run = line[at..].find_in(special) else fail BadWord.unclosed
    word.extend(line[at..at + run])
    at += run + 1
    if line[at - 1] == '"' { return }
    word.push(read_escape(line, edit at))
  }
}

// Reads a quoted word into `out`, a window at a time, and returns how many bytes it wrote. It stops
// at the closing quote, or near the end of the line. It always copies a whole window, as that's
// quicker than copying just the part that's wanted.
simd fn read_windows(line: [u8], edit at: Int, edit out: [u8]) -> Size {
  var size: Size = 0, done = at
  while done + 2 * window <= line.size {
    start = done
    bytes = line[start..start + window]
    var marks = masks.bitmask_x64(k => (bytes[k] == '"') | (bytes[k] == '\\'))
    while marks != 0 {
      mark = start + masks.first_set_bit(marks)
      marks = masks.clear_first_set_bit(marks)
      if mark < done { continue }  // It's the second byte of an escape.

      out[size..size + window].copy_from(line[done..done + window])
      size += mark - done
      if line[mark] == '"' {
        at = mark
        return size
      }

      done = mark + 2
      out[size] = short_escapes[line[mark + 1]]
      if out[size] == 0 {
        done = mark + 1
        out[size] = read_escape(line, edit done)
      }

      size += 1
    }

    if done < start + window {
      out[size..size + window].copy_from(line[done..done + window])
      size += start + window - done
      done = start + window
    }
  }

  at = done
  size
}

// What each byte stands for after a backslash, or 0 if it takes more than that to say.
const short_escapes = short_escape_table()

fn short_escape_table() -> [u8; 256] {
  var bytes = [u8(0); 256]
  (bytes['n'], bytes['t'], bytes['"'], bytes['\\']) = ('\n', '\t', '"', '\\')
  bytes
}

fn read_escape(line: [u8], edit at: Int) -> u8 {
  letter = line.get(at) else fail BadWord.unclosed
  at += 1
  match letter {
    'n' => '\n'
    't' => '\t'
    '"' | '\\' => letter
    'x' => {
      digits = line.slice(at, at + 2) else fail BadWord.bad_escape
      at += 2
      u8(digits.parse_digits(16) else fail BadWord.bad_escape)
    }
    else => fail BadWord.bad_escape
  }
}
