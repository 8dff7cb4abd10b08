// Operations as lines of text, which `carry edit` reads and `carry show` prints.
import ./layout { Id, Kind }
import ./operation { Operation }
import ./words { quote }

pub table Mistake | message: Str {
  unknown_verb    | "expected mkdir, create, symlink, move, link, remove, write, zero or resize"
  wrong_words     | "that's the wrong number of words for this operation"
  bad_number      | "expected a number from 0 to 2^56"
  not_utf8        | "a path has to be UTF-8"
}

// Returns what a line says to do. If it creates something, `new_id` gives the id for that kind.
pub fn parse_line<E>(line: [u8], new_id: fn(Kind) -> Id fails E) -> List<Operation> {
  var args = words.split(line)
  if args.is_empty() { return [] }

  verb = args.remove(0).into_text() else fail Mistake.unknown_verb
  match (verb[..], args.size) {
    ("mkdir", 1) => [:create(text(args[0]), new_id(:folder))]
    ("create" | "symlink", 1 | 2) => {
      path = text(args[0])
      create = Operation.create(path, new_id(if verb == "create" { :file } else { :symlink }))
      if args.size == 1 { [create] } else { [create, :write(path, 0, args[1].take())] }
    }
    ("move", 2) => [:move(text(args[0]), text(args[1]))]
    ("link", 2) => [:link(text(args[0]), text(args[1]))]
    ("remove", 1) => [:remove(text(args[0]))]
    ("write", 3) => [:write(text(args[0]), number(args[1]), args[2].take())]
    ("zero", 3) => [:zero(text(args[0]), number(args[1]), number(args[2]))]
    ("resize", 2) => [:resize(text(args[0]), number(args[1]))]
    (
      "mkdir" | "create" | "symlink" | "move" | "link" | "remove" | "write" | "zero" | "resize",
      _,
    ) => {
      fail Mistake.wrong_words
    }
    else => fail Mistake.unknown_verb
  }
}

fn text(word: [u8]) -> Text { word.utf8() else fail Mistake.not_utf8 }

fn number(word: [u8]) -> Size {
  digits = word.parse_digits(10) else fail Mistake.bad_number
  Size.of(digits) else fail Mistake.bad_number
}

// Returns the line for an operation. It leaves out the id of what's created.
pub fn line_for(operation: Operation) -> Text {
  match operation {
    :create(path, id) => "{verb_to_create(id.kind())} {quote(path)}"
    :move(from, to) => "move {quote(from)} {quote(to)}"
    :link(existing, added) => "link {quote(existing)} {quote(added)}"
    :remove(path) => "remove {quote(path)}"
    :write(path, offset, bytes) => "write {quote(path)} {offset} {quote(bytes)}"
    :zero(path, offset, count) => "zero {quote(path)} {offset} {count}"
    :resize(path, size) => "resize {quote(path)} {size}"
  }
}

table verb_to_create(kind: Kind) -> Str {
  :folder  => "mkdir"
  :file    => "create"
  :symlink => "symlink"
}

fn first_id(kind: Kind) -> Id { Id { number: 3 + Int(kind) } }

test "every operation's line reads back" (operation: Operation) {
  expected: Operation = if operation is :create(path, id) {
    :create(path, first_id(id.kind()))
  } else {
    operation
  }

  expect parse_line(line_for(operation), first_id) == [expected]
}

test "a script's blank lines do nothing, and each mistake is named" {
  expect parse_line(each("", "  ", "# mkdir a"), first_id) == []
  expect parse_line("copy a b", first_id) fails Mistake.unknown_verb
  expect parse_line("move a", first_id) fails Mistake.wrong_words
  expect parse_line(
    each("resize a -1", "resize a 99999999999999999"),
    first_id,
  ) fails Mistake.bad_number
  expect parse_line(`mkdir "\xff"`, first_id) fails Mistake.not_utf8
}
