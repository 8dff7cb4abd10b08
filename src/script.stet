// Operations as lines of text, which `carry edit` reads and `carry show` prints.
import ./layout { Id, Kind }
import ./operation { Operation }
import ./words { quote }

pub table Mistake | message: Str {
  unknown_verb    | "expected mkdir, create, symlink, move, link, remove, write, zero or resize"
  wrong_words     | "that's the wrong number of words for this operation"
  bad_number      | "expected a number from 0 to 2^56"
  not_utf8        | "a path has to be UTF-8"
}

// Returns what a line says to do. If it creates something, `new_id` gives the id for that kind.
pub fn parse_line<E>(line: [u8], new_id: fn(Kind) -> Id fails E) -> List<Operation> {
  all_words = words.split(line)
  first = all_words.first() else return []
  verb = first.utf8() else fail Mistake.unknown_verb
  match (verb, all_words[1..]) {
    ("mkdir", [path]) => [:create(text(path), new_id(:folder))]
    ("create", [path]) => [:create(text(path), new_id(:file))]
    ("create", [path, bytes]) => [:create(text(path), new_id(:file)), :write(text(path), 0, bytes)]
    ("symlink", [path]) => [:create(text(path), new_id(:symlink))]
    ("symlink", [path, target]) => [
      :create(text(path), new_id(:symlink)),
      :write(text(path), 0, target),
    ]
    ("move", [from, to]) => [:move(text(from), text(to))]
    ("link", [existing, added]) => [:link(text(existing), text(added))]
    ("remove", [path]) => [:remove(text(path))]
    ("write", [path, offset, bytes]) => [:write(text(path), number(offset), bytes)]
    ("zero", [path, offset, count]) => [:zero(text(path), number(offset), number(count))]
    ("resize", [path, size]) => [:resize(text(path), number(size))]
    (
      "mkdir" | "create" | "symlink" | "move" | "link" | "remove" | "write" | "zero" | "resize",
      _,
    ) => {
      fail Mistake.wrong_words
    }
    else => fail Mistake.unknown_verb
  }
}

fn text(word: [u8]) -> Text { word.utf8() else fail Mistake.not_utf8 }

fn number(word: [u8]) -> Size {
  digits = word.parse_digits(10) else fail Mistake.bad_number
  Size.of(digits) else fail Mistake.bad_number
}

// Returns the line for an operation. It leaves out the id of what's created.
pub fn line_for(operation: Operation) -> Text {
  match operation {
    :create(path, id) => "{verb_to_create(id.kind())} {quote(path)}"
    :move(from, to) => "move {quote(from)} {quote(to)}"
    :link(existing, added) => "link {quote(existing)} {quote(added)}"
    :remove(path) => "remove {quote(path)}"
    :write(path, offset, bytes) => "write {quote(path)} {offset} {quote(bytes)}"
    :zero(path, offset, count) => "zero {quote(path)} {offset} {count}"
    :resize(path, size) => "resize {quote(path)} {size}"
  }
}

table verb_to_create(kind: Kind) -> Str {
  :folder  => "mkdir"
  :file    => "create"
  :symlink => "symlink"
}

fn first_id(kind: Kind) -> Id { Id { number: 3 + Int(kind) } }

test "every operation's line reads back" (operation: Operation) {
  expected: Operation = if operation is :create(path, id) {
    :create(path, first_id(id.kind()))
  } else {
    operation
  }

  expect parse_line(line_for(operation), first_id) == [expected]
}

test "blank lines and mistakes" {
  expect parse_line(each("", "  ", "# mkdir a"), first_id) == []
  expect parse_line("copy a b", first_id) fails Mistake.unknown_verb
  expect parse_line("move a", first_id) fails Mistake.wrong_words
  expect parse_line(
    each("resize a -1", "resize a 99999999999999999"),
    first_id,
  ) fails Mistake.bad_number
  expect parse_line(`mkdir "\xff"`, first_id) fails Mistake.not_utf8
}
