import system { FakeDisk }

with Fs, Disk, FileInfo, FileControl = FakeDisk.new()

fn set_number(edit volume: Volume, number: Size) {
  update = Update { key: "n".bytes, value: :numbers(number, 0) }
  volume.set_working(updating.update(edit volume.forest, volume.head.working, [update]))
}

fn number_in(snapshot: Str?) -> Int? {
  var volume = open("v")
  root = volume.root(snapshot)
  :numbers(number, _) = try volume.forest.get(root, "n") else return none
  number
}

// The snapshot "one" holds 1, and the working tree holds 2.
fn create_sample() {
  create("v")
  change("v", (edit volume) => {
    set_number(edit volume, 1)
    volume.add_snapshot("one", volume.head.working)
    set_number(edit volume, 2)
  })
}

test "a snapshot keeps what it had, and its name can't be given to anything else" {
  create_sample()
  expect change(
    "v",
    (edit volume) => volume.add_snapshot("one", volume.head.working),
  ) fails Refusal.name_taken(_)
  expect number_in("one") == 1 and number_in(none) == 2
  expect number_in("two") fails Refusal.no_snapshot(_)
}

test "restoring drops work that's in no snapshot only when it's told to" {
  create_sample()
  expect change("v", (edit volume) => volume.restore("one", false)) fails Refusal.unsaved_work
  expect number_in(none) == 2
  change("v", (edit volume) => volume.restore("one", true))
  expect number_in(none) == 1
}

type Name = a | ab | b
type Step = set(Bool) | snapshot(Name) | restore(Name, may_discard: Bool)

fn take_step(step: Step) {
  change("v", (edit volume) => match step {
    :set(flag) => set_number(edit volume, Size(Int(flag)))
    :snapshot(name) => volume.add_snapshot(name.name, volume.head.working)
    :restore(name, may_discard) => volume.restore(name.name, may_discard)
  })
}

test "snapshots and the working tree agree with a plain map" (steps: List<Step>) {
  create("v")
  var working: Int? = none, saved = Map<Name, Int?>()
  for step in steps.first_items(20) {
    is_allowed = match step {
      :set(_) => true
      :snapshot(name) => not saved.has(name) or saved[name] == working
      :restore(name, may_discard) =>
        saved.has(name) and (may_discard or working is none or saved.values().has(working))
    }

    if not is_allowed {
      expect take_step(step) fails Refusal(_)
    } else {
      take_step(step)
      match step {
        :set(flag) => working = Int(flag)
        :snapshot(name) => saved[name] = working
        :restore(name, _) => working = saved[name]
      }
    }

    expect number_in(none) == working
    for name, number in saved { expect number_in(name.name) == number }
  }
}

test "a long list of snapshots may gain names, but not lose or change one" {
  create_sample()
  change("v", (edit volume) => {
    for number in 0..150 { volume.add_snapshot("{number}", volume.head.working) }
    before = volume.head.snapshots
    expect volume.forest.level_of(before) > 0 and volume.snapshots().size == 151
    cases: List<(Text, Value?, Bool)> = [
      ("new", :block(tree.empty), true),
      ("77", :block(volume.head.working), true),
      ("77", :block(tree.empty), false),
      ("77", none, false),
    ]

    for (name, value, is_kept) in cases {
      after = updating.update(edit volume.forest, before, [Update { key: name.bytes, value }])
      expect keeps_snapshots(edit volume.forest, before, after) == is_kept
    }

    expect not keeps_snapshots(edit volume.forest, before, tree.empty)
  })
}

test "a change that fails leaves the file as it was, even after writing blocks" {
  create_sample()
  before = io.read("v")
  expect change("v", (edit volume) => {
    _ = volume.forest.store.append_each([1 << 19], (_, size) => (List.filled(size, u8(1)), ()))
    volume.add_snapshot("", tree.empty)
  }) fails Refusal.empty_name

  expect io.read("v") == before
}

test "either copy of the head is enough" {
  create_sample()
  io.open_to_write("v").write_at(each(0, copy_spacing) + each(0, 20), "?")
  expect number_in(none) == 2
}

test "a file that isn't a volume is reported, and so is a damaged volume" {
  io.save("text", "hello")
  expect open("text") fails Refusal.not_a_volume

  create_sample()
  file = io.open_to_write("v")
  file.resize(file.size() - 1)
  expect open("v") fails Damaged { problem: "it has been cut short" }
  for at in [20, copy_spacing + 20] { file.write_at(at, "?") }
  expect open("v") fails Damaged { problem: "neither copy of its head can be read" }
}
