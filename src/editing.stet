// The commands that change a volume's working tree.
import io
import ./draft { Draft, OutOfIds, Refusal }
import ./jobs
import ./layout { Id }
import ./operation { Operation, batch_bytes, batch_operations }
import ./script { Mistake }
import ./tree { Forest }
import ./volume { Volume }
import ./words { BadWord }

pub data BadLine { line_number: Int, problem: Text }

BadLine is Shown {
  fn text(self) -> Text { "line {@line_number}: {@problem}" }
}

// Lines of a script that haven't been run yet. `done` counts those before them.
type Lines { bytes: List<u8> = [], spans: List<Span> = [], done: Int = 0 }

data Span { line_number: Int, start: Size, end: Size }

// The operations of some lines, each with its line's number, up to any line that can't be read.
data Parsed {
  operations: List<Operation> = [],
  line_numbers: List<Int> = [],
  mistake: BadLine? = none,
}

const lines_per_job = 128

// If the script `is_typed`, each line is run at once, so that a mistake is reported at once.
pub fn run_script(edit volume: Volume, take input: io.Reader, is_typed: Bool) {
  var draft = volume.draft(volume.head.working), lines = Lines {}
  input.each_line(line => {
    lines.add(line)
    if is_typed or lines.is_full() { run(edit draft, edit volume.forest, lines.parse()) }
  }) catch e {
    // A bad line is reported before a failure to read the ones after it.
    run(edit draft, edit volume.forest, lines.parse())
    fail e
  }

  run(edit draft, edit volume.forest, lines.parse())
  root = volume.keep(draft)
  volume.set_working(root)
}

fn Lines.add(edit self, line: [u8]) {
  start = @bytes.size
  @bytes.extend(line)
  @spans.push(Span { line_number: @done + @spans.size + 1, start, end: @bytes.size })
}

fn Lines.is_full(self) -> Bool {
  @spans.size >= batch_operations or @bytes.size >= batch_bytes
}

// Parses the lines on all cores, and drops them.
fn Lines.parse(edit self) -> Parsed {
  var all = Parsed {}
  for part in take jobs.map(jobs.cut(@spans, lines_per_job), spans => parse(@bytes, spans)) {
    if all.mistake is not none { break }
    all.operations.append(part.operations)
    all.line_numbers.append(part.line_numbers)
    all.mistake = part.mistake
  }

  @done += @spans.size
  @bytes.clear()
  @spans.clear()
  all
}

// What a line creates gets its serial number later, since that depends on the lines before.
fn parse(bytes: [u8], spans: [Span]) -> Parsed {
  var parsed = Parsed {}
  for Span { line_number, start, end } in spans {
    operations = script.parse_line(bytes[start..end], kind => Id { number: Int(kind) }) catch e {
      problem = match e {
        BadWord(word) => word.message
        Mistake(mistake) => mistake.message
      }

      parsed.mistake = BadLine { line_number, problem }
      return parsed
    }

    parsed.line_numbers.grow_by(operations.size, line_number)
    parsed.operations.append(operations)
  }

  parsed
}

fn run(edit draft: Draft, edit forest: Forest, take parsed: Parsed) {
  numbered = give_serials(edit parsed.operations, draft.next_serial)
  applied_before = draft.applied
  draft.apply(edit forest, parsed.operations[..numbered]) catch Refusal(refusal) {
    line_number = parsed.line_numbers[draft.applied - applied_before]
    fail BadLine { line_number, problem: "{refusal}" }
  }

  if numbered < parsed.operations.size { fail OutOfIds {} }
  if parsed.mistake is some(mistake) { fail mistake }
}

// Numbers what the operations create. Returns how many of them come before the ids run out.
fn give_serials(edit operations: [Operation], first: Size) -> Size {
  var serial = first
  for at in 0..operations.size {
    if edit operations[at] is :create(_, id) {
      id = Id.of(serial, id.kind()) else return at
      serial += 1
    }
  }

  operations.size
}

// Gives a file new contents. One that exists keeps its identity and its other names, so only the
// bytes that differ are sent later.
pub fn put(edit volume: Volume, path: Str, take input: io.Reader) {
  var draft = volume.draft(volume.head.working)
  _ = draft.find_file(edit volume.forest, path) catch Refusal { reason: :missing, .. } {
    draft.apply(edit volume.forest, [:create(path, draft.new_id(:file))])
  }

  // A batch ends at the end of a block, so that no block is stored twice.
  var size: Size = 0
  while input.fill(batch_bytes) > 0 {
    bytes = input.buffered().first_items(batch_bytes)
    count = bytes.size
    draft.apply(edit volume.forest, [:write(path, size, bytes)])
    size += count
    input.skip(count)
  }

  draft.apply(edit volume.forest, [:resize(path, size)])
  root = volume.keep(draft)
  volume.set_working(root)
}
