// Changes to a real folder while it's being imported.
import io { Folder }
import random
import server/scenarios { read_file_bytes, write_file }
import ../meddling { Change, at_each_moment, make, on_machine, random_changes }
import ../model { Model, Seen }
import ../real_folders { write_folder }
import ../volume as volumes
import ./tool { carry, seen, with_tool }

fn imported() -> List<Seen> {
  on_machine(() => {
    var volume = volumes.open("v") catch e { panic("it's sound") }
    model.seen_in(edit volume.forest, volume.head.working) catch e { panic("it's sound") }
  })
}

// Imports a folder with these files, and makes the change at each moment of that. It has to give
// the files from before or after the change. If they differ, it may stop instead.
fn import_while(start: Model, meddle: concurrent fn(Folder) fails io.Error) {
  _ = carry("init v")
  empty = read_file_bytes("v") else panic("it was just created")
  at_each_moment(
    "import v a --skip *.o",
    () => {
      write_file("v", empty)
      write_folder("a", start)
    },
    () => meddle(Folder.open_to_edit("a")),
    result => {
      (before, after) = (without_objects(start.seen()), without_objects(seen("a")))
      if result.exit_code == 0 {
        expect [before, after].has(imported())
        return
      }

      expect before != after and result.exit_code == 2 and read_file_bytes("v") == empty
      expect result.stderr.starts_with(`carry: "a": `)
        or (before + after).any(each => result.stderr.starts_with("carry: \"a/{each.path}\": "))
    },
  )
}

fn without_objects(items: [Seen]) -> List<Seen> {
  items
    .filter(each => not each.path.contains(".o"))
    .map(each => Seen { ..each, links: each.links.filter(path => not path.contains(".o")) })
}

test "an import notices a folder that's renamed or removed, or a file that moves back"
    with scenarios {
  set_time_limit(120s)
  start = Model {}.after_script("mkdir build\nmkdir docs\nmkdir pkg\ncreate pkg/f")
  change = each(0..3)
  with_tool(() => import_while(start, folder => match change {
    0 => folder.rename("pkg", "renamed")
    1 => folder.rename("pkg/f", "docs/f")
    else => folder.remove("build")
  }))
}

// Empty files and links of one size are the ones that reading tells least about.
const sample = """
  mkdir a
  create a/empty
  symlink a/link 1
  mkdir b
  mkdir c
  mkdir c/d
  create c/d/file text
  create c/empty
  symlink c/link 2
  link c/d/file same
  """

test "whatever I do during an import, it gives the tree from before or after, or stops" (seed: u64)
    with scenarios {
  set_time_limit(120s)
  var rng = random.new(seed)
  start = Model {}.after_script(sample)
  changes = random_changes(start, edit rng, 1 + rng.below(3))
  with_tool(() => import_while(start, folder => for change in changes { make(folder, change) }))
}

test "an import notices a file or a link that's replaced, or that gains a name" with scenarios {
  set_time_limit(120s)
  change = each(
    Change.rename("c/empty", "a/empty"),
    :rename("c/link", "a/link"),
    :link("a/empty", "c/d/alias"),
  )
  with_tool(() => import_while(Model {}.after_script(sample), folder => make(folder, change)))
}

test "an import never blames a path that was made in a folder after that had moved" with scenarios {
  set_time_limit(120s)
  with_tool(() => import_while(Model {}.after_script(sample), folder => {
    folder.rename("c/d", "moved")
    folder.make_folders("moved/new")
  }))
}

test "changing skipped items never stops an import" with scenarios {
  set_time_limit(120s)
  start = Model {}.after_script("{sample}\nmkdir b/x.o\ncreate c/x.o text\nlink c/empty c/y.o")
  changes: List<Change> = [
    :remove("b/x.o"),
    :rename("c/x.o", "a/x.o"),
    :append("a/x.o"),
    :remove("c/y.o"),
    :link("a/empty", "c/d/y.o"),
    :mkdir("x.o"),
  ]
  with_tool(() => import_while(start, folder => for change in changes { make(folder, change) }))
}
