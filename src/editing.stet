// The commands that change a volume's working tree.
import io
import ./draft { Refusal }
import ./script { Mistake }
import ./volume { Volume }
import ./words { BadWord }

pub data BadLine { line_number: Int, problem: Text }

BadLine is Shown {
  fn text(self) -> Text { "line {@line_number}: {@problem}" }
}

pub fn run_script(edit volume: Volume, take input: io.Reader) {
  var draft = volume.draft(volume.head.working), line_number = 0
  input.each_line(line => {
    line_number += 1
    {
      operations = script.parse_line(line, kind => draft.new_id(kind))
      for operation in operations { draft.apply(edit volume.forest, operation) }
    } catch e {
      match e {
        BadWord(word) => fail BadLine { line_number, problem: word.message }
        Mistake(mistake) => fail BadLine { line_number, problem: mistake.message }
        Refusal(refusal) => fail BadLine { line_number, problem: "{refusal}" }
        else => fail e
      }
    }
  })

  root = volume.keep(draft)
  volume.set_working(root)
}

// Gives a file new contents. One that exists keeps its identity and its other names, so only the
// bytes that differ are sent later.
pub fn put(edit volume: Volume, path: Str, take input: io.Reader) {
  var draft = volume.draft(volume.head.working)
  _ = draft.find_file(edit volume.forest, path) catch Refusal { reason: :missing, .. } {
    draft.apply(edit volume.forest, :create(path, draft.new_id(:file)))
  }

  var size: Size = 0
  while input.next() is some(bytes) {
    offset = size
    size += bytes.size
    draft.apply(edit volume.forest, :write(path, offset, bytes))
  }

  draft.apply(edit volume.forest, :resize(path, size))
  root = volume.keep(draft)
  volume.set_working(root)
}
