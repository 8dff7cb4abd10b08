import random { Rng }
import ./layout { Kind, root }

// A tree's names, each with the object that it's for.
data World { names: Map<Slot, Id> = Map() }

fn object(serial: Size, kind: Kind) -> Id { Id.of(serial, kind) else panic("it's small") }

fn World.slots_of(self, id: Id) -> List<Slot> { @names.keys().filter(slot => @names[slot] == id) }

// Whether the folder can be reached from the top without passing through `avoided`.
fn World.reaches(self, folder: Id, avoided: Id) -> Bool {
  var at = folder
  for _ in 0..=@names.size {
    if at == root { return true }
    if at == avoided or at.kind() != :folder { return false }
    [slot] = @slots_of(at) else return false
    at = slot.folder
  }

  false
}

fn World.can_put(self, id: Id, slot: Slot) -> Bool {
  not @names.has(slot) and @reaches(slot.folder, id)
}

// Whether the name is taken, and whether its folder is missing or is inside the object.
fn World.obstacles(self, id: Id, slot: Slot) -> (Bool, Bool, Bool) {
  (@names.has(slot), @slots_of(slot.folder).is_empty(), not @reaches(slot.folder, id))
}

fn World.is_empty_folder(self, id: Id) -> Bool { not @names.any((slot, _) => slot.folder == id) }

fn World.resolve(self, path: Str) -> Slot {
  (above, name) = path.cut_last('/')
  Slot { folder: if name is none { root } else { @names[@resolve(above)] }, name: name else above }
}

fn World.put(edit self, id: Id, slot: Slot) {
  expect @can_put(id, slot)
  @names[slot] = id
}

fn World.apply(edit self, operation: Operation) {
  match operation {
    :create(path, id) => {
      expect @slots_of(id).is_empty()
      @put(id, @resolve(path))
    }
    :link(existing, added) => @put(@names[@resolve(existing)], @resolve(added))
    :move(from, to) => {
      source = @resolve(from)
      @put(@names[source], @resolve(to))
      _ = @names.swap_remove(source)
    }
    :remove(path) => {
      slot = @resolve(path)
      expect @is_empty_folder(@names[slot])
      _ = @names.swap_remove(slot)
    }
    else => panic("a plan changes only names")
  }
}

// Whether no folder, and no file with one name, can go straight to where `goal` has it.
fn World.is_stuck(self, goal: World) -> Bool {
  not goal.names.any((slot, id) => @slots_of(id).size <= 1 and @can_put(id, slot))
    and not @names.any((_, id) => goal.slots_of(id).is_empty() and @is_empty_folder(id))
}

fn plan_between(before: World, after: World) -> Plan {
  var places = Places.new(), changes = List<NameChange>()
  for _ in 0..before.names.size {
    for slot, id in before.names {
      if places.has(slot.folder) and not places.has(id) { places.put(id, slot) }
    }
  }

  for (ours, theirs, is_added) in [(before, after, false), (after, before, true)] {
    for slot, id in ours.names {
      if theirs.names.get(slot) != id { changes.push(NameChange { id, slot, is_added }) }
    }
  }

  changes.sort_by(change => change.id.number)
  reserved = Set.of((before.names.keys() + after.names.keys()).map(slot => slot.name))
  Plan.new([changes], places, reserved)
}

// Checks each operation of a plan and its result, and returns how many temporary names it used.
fn replayed(before: World, after: World) -> Int {
  var plan = plan_between(before, after), world = copy before, parked = 0
  loop {
    (steps, earlier) = (copy plan.steps, copy world)
    operation = plan.next() else break
    if plan.parked_count > parked { expect world.is_stuck(after) }
    parked = plan.parked_count
    world.apply(operation)

    // No work is wasted: a step waits in one place, and is woken only once something has made way.
    expect plan.waiters.values().sum(waiters => waiters.size) <= steps.size
    for at: StepId, now in plan.steps {
      if steps[Int(at)].state != :queued and now.state == :queued and now.to is some(slot) {
        expect world.obstacles(now.id, slot) != earlier.obstacles(now.id, slot)
      }
    }
  }

  expect world == after
  parked
}

// Returns every tree that some of these objects can make, with two names to choose from.
fn all_worlds(ids: [Id]) -> List<World> {
  var worlds: List<World> = [World {}]
  for id in ids {
    for world in copy worlds {
      for folder in [root] + ids {
        for name in ["a", "b"] {
          var larger = copy world
          if larger.names.put(Slot { folder, name }, id) is none { worlds.push(larger) }
        }
      }
    }
  }

  worlds.filter(world => world.names.all((slot, id) => world.reaches(slot.folder, id)))
}

test "any tree of three objects can be turned into any other" {
  worlds = all_worlds([object(1, :folder), object(2, :folder), object(3, each(Kind.folder, :file))])
  for before in worlds {
    for after in worlds { _ = replayed(before, after) }
  }
}

// Each name goes in one of the latest `spread` folders, so a small spread makes a deep tree.
fn random_world(edit rng: Rng, spread: Int) -> World {
  var ids = List.filled_by(9, at => object(at + 1, :folder))
  for at in 0..6 { ids.push(object(10 + at / 3, :file)) }  // Two files, with up to three names.
  rng.shuffle(edit ids)

  var world = World {}, folders: List<Id> = [root]
  for id in ids {
    slot = Slot {
      folder: folders[folders.size - 1 - rng.below(min(spread, folders.size))],
      name: ["a", "b", ".carry-1"][rng.below(3)],
    }

    if world.names.has(slot) { continue }
    world.names[slot] = id
    if id.kind() == :folder { folders.push(id) }
  }

  world
}

test "larger trees, with hard links and names that look temporary, can be turned into each other" (
  seed: u64,
) {
  var rng = random.new(seed)
  for _ in 0..10 {
    _ = replayed(random_world(edit rng, 10), random_world(edit rng, 10))
  }
}

test "deep trees can be turned into each other" (seed: u64) {
  var rng = random.new(seed)
  for spread in [1, 2, 3] {
    _ = replayed(random_world(edit rng, 1), random_world(edit rng, spread))
    _ = replayed(random_world(edit rng, 2), random_world(edit rng, spread))
  }
}

// Returns a folder in which file i has the name `names[i]`.
fn flat(names: [Int]) -> World {
  World {
    names: Map.of_pairs(
      List.filled_by(
        names.size,
        at => (Slot { folder: root, name: "{names[at]}" }, object(at + 1, :file)),
      )
    ),
  }
}

test "a circle takes one temporary name, and a chain takes none" {
  expect replayed(flat([0, 1]), flat([1, 0])) == 1
  expect replayed(flat([0, 1, 2, 3, 4]), flat([1, 2, 3, 4, 0])) == 1
  expect replayed(flat([0, 1, 2, 3, 4]), flat([1, 0, 3, 4, 2])) == 2
  expect replayed(flat([0, 1, 2, 3, 4]), flat([1, 2, 3, 4, 5])) == 0
}
