// Follows some operations' paths before they're applied, and reads what they're likely to need from
// the draft's base, on all cores. It sees the draft as it is now, so it can guess wrong, as it does
// below a folder that an earlier one of the operations moves. That only costs time.
part of draft

// Where the operations' paths led. `ends` has each operation's last step for its first path and for
// its second, if they could be followed that far.
type Trails { steps: List<Step> = [], ends: List<(Size?, Size?)> = [] }

// One name of a path, and the step before it. Paths that begin alike share their steps.
data Step { slot: Slot, above: Size? }

// One path of an operation. If it `changes_folder`, the operation needs that folder's Record.
data Route { path: [u8], operation: Size, is_second: Bool = false, changes_folder: Bool }

// One name, which is the bytes from `start` up to `end` of the routes from `first` up to `after`.
// `slot` is its entry, if the draft knew that already, and `found` is what has the name.
data Probe {
  folder: Id,
  above: Size?,
  first: Size,
  after: Size,
  start: Size,
  end: Size,
  slot: Slot? = none,
  found: Id? = none,
}

// What one job found. `ends` has each route's last probe.
data Scouted { probes: List<Probe>, ends: List<Size?>, objects: List<(Id, Object)> }

fn Draft.look_ahead(edit self, edit forest: Forest, operations: [Operation]) -> Trails {
  if operations.size <= 1 or @base.size == 0 { return Trails {} }

  // If the operations do need a damaged block, applying them reports it.
  @follow_paths(edit forest, operations) catch Damaged(_) { Trails {} }
}

fn Draft.follow_paths(edit self, edit forest: Forest, operations: [Operation]) -> Trails {
  // In order, the jobs' routes have few folders in common. But they'd all read the same upper
  // nodes.
  routes = routes_of(operations).sorted_by(route => route.path)
  forest.load_upper_levels(@base, most_nodes: routes.size)
  runs = jobs.cut_for_each_core(routes, forest.scale.job_size)
  found = forest.run_each(runs, (edit reader, run) => @scout(edit reader, operations, run))

  var trails = Trails { ends: List.filled(operations.size, (none, none)) }
  trails.steps.reserve_exact(found.sum(scouted => scouted.probes.size))
  for job, scouted in found {
    first_step = trails.steps.size
    for probe in scouted.probes {
      slot = probe.slot else @entries.learn(probe.folder, probe.name(runs[job]), probe.found)
      trails.steps.push(Step { slot, above: probe.above.map(above => first_step + above) })
    }

    for at, route in runs[job] {
      edit ends = trails.ends[route.operation]
      step: Size? = scouted.ends[at].map(end => first_step + end)
      if route.is_second { ends.1 = step } else { ends.0 = step }
    }

    for (id, object) in scouted.objects { @objects[id] = object }
  }

  trails
}

fn routes_of(operations: [Operation]) -> List<Route> {
  var routes = List<Route>()
  for at, operation in operations {
    match operation {
      :create(path, _) | :remove(path) =>
        routes.push(Route { path, operation: at, changes_folder: true })
      :move(first, second) | :link(first, second) => {
        routes.push(Route { path: first, operation: at, changes_folder: operation is :move(_, _) })
        routes.push(Route { path: second, operation: at, is_second: true, changes_folder: true })
      }
      :write(path, _, _) | :zero(path, _, _) | :resize(path, _) =>
        routes.push(Route { path, operation: at, changes_folder: false })
    }
  }

  routes
}

fn Probe.name(self, routes: [Route]) -> [u8] {
  from routes

  routes[@first].path[@start..@end]
}

// Follows the routes together, a name at a time, and then reads the Records that they lead to.
fn Draft.scout(self, edit reader: Reader, operations: [Operation], routes: [Route]) -> Scouted {
  var probes = List<Probe>(), ends = List<Size?>.filled(routes.size, none), ids = List<Id>()
  add_probes(edit probes, routes, layout.root, none, 0, routes.size, 0)
  var done = 0
  while done < probes.size {
    round_end = probes.size
    @resolve(edit reader, routes, edit probes[done..])
    for position in done..round_end {
      probe = probes[position]
      for at in probe.first..probe.after {
        if routes[at].path.size > probe.end { continue }
        ends[at] = position
        if probe.found is some(id) { ids.push(id) }
        if routes[at].changes_folder { ids.push(probe.folder) }
        if operations[routes[at].operation] is :create(_, id) { ids.push(id) }
      }

      if probe.found is some(id) and id.kind() == :folder {
        add_probes(edit probes, routes, id, position, probe.first, probe.after, probe.end + 1)
      }
    }

    done = round_end
  }

  ids.retain(id => not @objects.has(id))
  ids.sort_by_int(id => id.number)
  ids.dedup()
  values = reader.get_each(@base, ids.map(id => layout.record_key(id)))
  Scouted {
    probes,
    ends,
    objects: List.filled_by(ids.size, at => (ids[at], Object.of(values[at]))),
  }
}

// Adds a probe for each run of these routes that has the same name at `start`.
fn add_probes(
  edit probes: List<Probe>,
  routes: [Route],
  folder: Id,
  above: Size?,
  first: Size,
  after: Size,
  start: Size,
) {
  var at = first
  while at < after {
    rest = routes[at].path.slice(start, routes[at].path.size) else {
      at += 1
      continue
    }

    name = rest.cut('/').0
    var next = at + 1
    while next < after and has_name_at(routes[next].path, start, name) { next += 1 }
    probes.push(Probe { folder, above, first: at, after: next, start, end: start + name.size })
    at = next
  }
}

fn has_name_at(path: [u8], start: Size, name: [u8]) -> Bool {
  end = start + name.size
  end <= path.size and path[start..end] == name and (end == path.size or path[end] == '/')
}

// Finds what has each probe's name, in the draft or else in its base.
fn Draft.resolve(self, edit reader: Reader, routes: [Route], edit probes: [Probe]) {
  var unknown = List<(List<u8>, Size)>()
  for position in 0..probes.size {
    edit probe = probes[position]
    name = probe.name(routes)
    probe.slot = @entries.find(probe.folder, name)
    if probe.slot is some(slot) {
      probe.found = @entries.items[slot].now
    } else {
      unknown.push((layout.entry_key(probe.folder, name), position))
    }
  }

  unknown.sort_by(((key, _)) => key[..])
  var keys = List<List<u8>>()
  for edit each in unknown { keys.push(each.0.take()) }
  for at, value in reader.get_each(@base, keys) {
    probes[unknown[at].1].found = value.map(found => layout.as_id(found))
  }
}

// Returns the entry that a path's last step led to, if each folder on the way still has its name.
fn Trails.slot_at(self, entries: Entries, end: Size?) -> Slot? {
  var step = @steps[try end]
  slot = step.slot
  while step.above is some(above) {
    if entries.items[@steps[above].slot].now != entries.items[step.slot].folder { return none }
    step = @steps[above]
  }

  slot
}
