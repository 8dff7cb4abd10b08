// Changes to a real folder while an export is writing to it.
import file_details
import io { Folder }
import server/scenarios
import ../meddling { at_each_moment, on_machine }
import ../model { Model }
import ../real_folders { seen_at, write_folder }
import ./tool { carry, seen, with_tool }

const far_start = """
  mkdir bin
  create bin/run one
  create doc v1
  create key k
  create pair 1
  link pair twin
  """

const far_change = """
  move bin tools
  link doc doc-v1
  link doc tools/doc
  write key 1 more
  write pair 0 2
  create video text
  """

// A rename or a removal takes this many file operations. Nothing can look at a file during them.
const instant = 2

// Makes the change at each moment of an export. `is_right` gets the folder and the exit code, and
// has to accept them, except when the change came in one of so many `instants`.
fn export_while(
  meddle: concurrent fn(Folder) fails io.Error,
  is_right: fn(Folder, Int) -> Bool fails io.Error,
  instants: Size = 1,
) {
  _ = carry("init v")
  _ = carry("edit v", far_start)
  _ = carry("snapshot v 1")
  _ = carry("edit v", far_change)
  start = Model {}.after_script(far_start)
  var verdicts = List<Bool>()
  at_each_moment(
    "export v far --from 1",
    () => write_folder("far", start),
    () => meddle(Folder.open_to_edit("far")),
    result => {
      expect not seen("far").any(each => each.path.contains(".carry-"))
      verdicts.push(on_machine(() => is_right(Folder.open_to_read("far"), result.exit_code)))
    },
  )

  gaps = verdicts.split_where(each => each).filter(gap => not gap.is_empty())
  expect gaps.size <= instants and gaps.all(gap => gap.size <= instant)
}

test "a mode or an owner that I give a file during an export is kept" with scenarios {
  set_time_limit(120s)
  (was, now) = each(("key", "key"), ("bin/run", "tools/run"), ("twin", "twin"))
  (mode, user, group) = each((0o600, 0, 0), (0o4644, 0, 0), (0o644, 7, 0), (0o644, 0, 7))
  with_tool(
    () => export_while(
      folder => {
        file_details.set_metadata(
          folder,
          if folder.exists(was) { was } else { now },
          mode,
          user: user,
          group: group,
        )
      },
      (folder, exit_code) => {
        expect exit_code is 0 | 2
        details = file_details.metadata_in(folder, if exit_code == 0 { now } else { was })
        (details?.mode, details?.user, details?.group) == (mode, user, group)
      },
    )
  )
}

test "a new hard link doesn't get a draft that I save during the export" with scenarios {
  set_time_limit(120s)
  with_tool(
    () => export_while(
      folder => folder.save("doc", "draft"),
      (folder, exit_code) => {
        folder.read_text("doc") == "draft"
          and (exit_code != 0 or folder.read_text("doc-v1") == "v1")
      },
    )
  )
}

// Writes over a file or replaces it. The draft lists the paths that it's then at.
fn save_draft(folder: Folder, path: Str, is_in_place: Bool) {
  if not is_in_place { return folder.save(path, "draft {path}") }

  links = seen_at("far").first_where(each => each.path == path)?.links else panic("it's there")
  folder.open_to_write(path).write_at(0, "draft {links.join(" ")}")
}

test "whatever I save during an export is kept, and what it writes has the tree's bytes"
    with scenarios {
  set_time_limit(120s)
  (path, is_in_place) = (each("doc", "key", "pair", "twin", "bin/run"), each(false, true))
  before = Model {}.after_script(far_start)
  trees = before.seen() + before.after_script(far_change).seen()
  with_tool(
    () => export_while(
      folder => save_draft(
        folder,
        if folder.exists(path) { path } else { "tools/run" },
        is_in_place,
      ),
      (_, exit_code) => {
        expect exit_code is 0 | 1 | 2
        items = seen_at("far")
        items.any(item => item.bytes.starts_with("draft")) and items.all(item => {
          item.bytes.split(' ').has(item.path)
            or trees.any(other => (other.path, other.bytes) == (item.path, item.bytes))
        })
      },
      // Each of the two new names of `doc`, and each name of `pair`, is renamed by itself.
      instants: 2,
    )
  )
}
