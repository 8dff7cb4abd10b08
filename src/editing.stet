// The commands that change a volume's working tree.
import io
import ./batch { batch_bytes, batch_operations }
import ./draft { Draft, Refusal }
import ./jobs
import ./layout { Id }
import ./numbering { Numbering }
import ./operation { Operation }
import ./script { Mistake }
import ./tree { Forest }
import ./volume { Volume }
import ./words { BadWord }

pub data BadLine { line_number: Int, problem: Text }

BadLine is Shown {
  fn text(self) -> Text { "line {@line_number}: {@problem}" }
}

// The operations of some lines, up to any line that can't be read. Its line numbers count from the
// first of those lines, and there's one for each operation.
data Parsed {
  operations: List<Operation> = [],
  line_numbers: List<Int> = [],
  line_count: Int = 0,
  problem: Text? = none,
}

const byte_order_mark: [u8; 3] = [0xef, 0xbb, 0xbf]
const bytes_per_job = 1 << 17
const sample_size = 1 << 15

// If the script `is_typed`, each line is run at once, so that a mistake is reported at once.
pub fn run_script(edit volume: Volume, take input: io.Reader, is_typed: Bool) {
  var draft = volume.draft(volume.head.working), numbering = Numbering.new(volume.head)
  var lines_done = 0, is_last = false
  while not is_last {
    wanted = input.buffered().size
      + if is_typed { 1 } else { max(batch_bytes, input.buffered().size) }
    var failure: io.Error? = none
    is_last = (input.fill(wanted) < wanted) catch io.Error(error) {
      failure = error
      false
    }

    // A bad line is reported before a failure to read the ones after it.
    bytes = input.buffered()
    end = if is_last { bytes.size } else { (bytes.find_last('\n') else -1) + 1 }
    var rest = bytes[..end]
    if lines_done == 0 { rest = rest.strip_prefix(byte_order_mark) else rest }
    while not rest.is_empty() {
      lines = next_batch(rest)
      var parsed = parse_all(lines)
      give_ids(edit parsed.operations, edit numbering, edit volume.forest)
      lines_done += run(edit draft, edit volume.forest, parsed, lines_done)
      rest = rest[lines.size..]
    }

    if failure is some(error) { fail error }
    input.skip(end)
  }

  root = volume.keep(draft)
  volume.set_working(root)
}

// Returns the first lines. If they're short there may be far too many to hold as operations, so it
// judges from a sample how many bytes make a batch.
fn next_batch(bytes: [u8]) -> [u8] {
  sample = bytes.first_items(sample_size)
  size = sample_size * batch_operations / max(sample.count(byte => byte == '\n'), 1)
  if size >= bytes.size { bytes } else { bytes[..line_end(bytes, size)] }
}

// Returns where the line that has this byte ends.
fn line_end(bytes: [u8], at: Int) -> Int { min(at + bytes[at..].find_or_end('\n') + 1, bytes.size) }

// Parses whole lines, on all cores.
fn parse_all(bytes: [u8]) -> Parsed {
  var pieces = List<[u8]>(), start = 0, reached = 0
  for run in jobs.cut(bytes, bytes_per_job) {
    reached += run.size
    if reached <= start { continue }
    end = line_end(bytes, reached - 1)
    pieces.push(bytes[start..end])
    start = end
  }

  var all = Parsed {}
  for part in take jobs.map(pieces, parse) {
    all.operations.append(part.operations)
    for number in part.line_numbers { all.line_numbers.push(all.line_count + number) }
    all.line_count += part.line_count
    all.problem = part.problem
    if all.problem is not none { break }
  }

  all
}

// What a line creates gets its serial number later, since that depends on the lines before.
fn parse(bytes: [u8]) -> Parsed {
  var parsed = Parsed {}
  for line in bytes.lines() {
    parsed.line_count += 1
    operations = script.parse_line(line, kind => Id { number: Int(kind) }) catch e {
      parsed.problem = match e {
        BadWord(word) => word.message
        Mistake(mistake) => mistake.message
      }

      return parsed
    }

    parsed.line_numbers.grow_by(operations.size, parsed.line_count)
    parsed.operations.append(operations)
  }

  parsed
}

// Returns the number of lines.
fn run(edit draft: Draft, edit forest: Forest, parsed: Parsed, lines_done: Int) -> Int {
  applied_before = draft.applied
  for batch in parsed.operations.chunks(batch_operations) {
    draft.apply(edit forest, batch) catch Refusal(refusal) {
      line_number = lines_done + parsed.line_numbers[draft.applied - applied_before]
      fail BadLine { line_number, problem: "{refusal}" }
    }
  }

  if parsed.problem is some(problem) {
    fail BadLine { line_number: lines_done + parsed.line_count, problem }
  }

  parsed.line_count
}

fn give_ids(edit operations: [Operation], edit numbering: Numbering, edit forest: Forest) {
  for edit operation in operations {
    if edit operation is :create(_, id) { id = numbering.new_id(edit forest, id.kind()) }
  }
}

// Gives a file new contents. One that exists keeps its identity and its other names, so only the
// bytes that differ are sent later.
pub fn put(edit volume: Volume, path: Str, take input: io.Reader) {
  var draft = volume.draft(volume.head.working)
  _ = draft.find_file(edit volume.forest, path) catch Refusal { reason: :missing, .. } {
    var numbering = Numbering.new(volume.head)
    id = numbering.new_id(edit volume.forest, :file)
    draft.apply(edit volume.forest, [:create(path, id)])
  }

  // A batch ends at the end of a block, so that no block is stored twice.
  var size: Size = 0
  while input.fill(batch_bytes) > 0 {
    bytes = input.buffered().first_items(batch_bytes)
    count = bytes.size
    draft.apply(edit volume.forest, [:write(path, size, bytes)])
    size += count
    input.skip(count)
  }

  draft.apply(edit volume.forest, [:resize(path, size)])
  root = volume.keep(draft)
  volume.set_working(root)
}
