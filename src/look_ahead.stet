// Follows some operations' paths before they're applied, and reads what they're likely to need from
// the draft's base, on all cores. It sees the draft as it is now, so it can guess wrong, as it does
// below a folder that an earlier one of the operations moves. That only costs time.
part of draft

// Where the operations' paths led. `ends` has each operation's last step for its first path and for
// its second, if they could be followed that far.
type Trails { steps: List<Step> = [], ends: List<(Size?, Size?)> = [] }

// One name of a path, and the step before it. Paths that begin alike share their steps.
data Step { entry: EntryIndex, above: Size? }

// One path of an operation. If it `changes_folder`, the operation needs that folder's Record.
// `created` is the object that it creates.
data Route {
  path: [u8],
  operation: Size,
  is_second: Bool = false,
  changes_folder: Bool,
  created: Id? = none,
}

// One name, which is the bytes from `start` up to `end` of the routes from `first` up to `after`.
// It has an `entry` if the draft knew that already, and `found` is what has the name.
data Probe {
  folder: Id,
  above: Size?,
  first: Size,
  after: Size,
  start: Size,
  end: Size,
  entry: EntryIndex? = none,
  found: Id? = none,
}

// What one job found. `ends` has each route's last probe.
data Scouted { probes: List<Probe>, ends: List<Size?>, objects: List<(Id, Object)> }

// These say that every position is in range, in a draft that has `entry_count` entries.
spec fn Trails.fits(self, entry_count: Int) -> Bool {
  (every step in @steps {
    step.entry < entry_count and is_below(step.above, @steps.size)
  })
    and every ends in @ends {
      is_below(ends.0, @steps.size) and is_below(ends.1, @steps.size)
    }
}

fn Probe.fits(self, routes: [Route], entry_count: Int) -> Bool {
  @first < @after <= routes.size
    and @start <= @end <= routes[@first].path.size
    and is_below(@entry, entry_count)
}

fn Scouted.fits(self, routes: [Route], entry_count: Int) -> Bool {
  @probes.all(probe => probe.fits(routes, entry_count) and is_below(probe.above, @probes.size))
    and @ends.size == routes.size
    and @ends.all(end => is_below(end, @probes.size))
}

spec fn are_routes_of(routes: [Route], operation_count: Int) -> Bool {
  every route in routes { route.operation < operation_count }
}

fn Draft.look_ahead(edit self, edit forest: Forest, operations: [Operation]) -> Trails {
  claim if succeeds { result.fits(@entries.items.size) }

  if operations.size <= 1 or @base.size == 0 { return Trails {} }

  // If the operations do need a damaged block, applying them reports it.
  @follow_paths(edit forest, operations) catch Damaged(_) { Trails {} }
}

fn Draft.follow_paths(edit self, edit forest: Forest, operations: [Operation]) -> Trails {
  claim if succeeds { result.fits(@entries.items.size) }

  // In order, the jobs' routes have few folders in common. But they'd all read the same upper
  // nodes.
  routes = routes_of(operations).sorted_by(route => route.path)
  forest.load_upper_levels(@base, most_nodes: routes.size)
  runs = jobs.cut_for_each_core(routes, forest.scale.job_size)
  found = forest.run_each(runs, (edit reader, run) => @scout(edit reader, run))

  var trails = Trails { ends: List.filled(operations.size, (none, none)) }
  trails.steps.reserve(routes.size)
  for job, scouted in found {
    // `scout` is proved to return what fits, but a proof can't follow that from another core.
    if not scouted.fits(runs[job], @entries.items.size) {
      panic("jobs' results come back in order")
    }

    trails.add(edit @entries, scouted, runs[job])
    for (id, object) in scouted.objects { @objects[id] = object }
  }

  trails
}

fn Trails.add(edit self, edit entries: Entries, scouted: Scouted, routes: [Route]) {
  proved require @fits(entries.items.size) and scouted.fits(routes, entries.items.size)
  proved require are_routes_of(routes, @ends.size)
  claim @fits(entries.items.size) and @ends.size == old @ends.size
  claim entries.items.size >= old entries.items.size

  first_step = @steps.size
  for probe in scouted.probes {
    invariant every step in @steps {
      step.entry < entries.items.size and is_below(step.above, first_step + scouted.probes.size)
    }

    entry = probe.entry else entries.learn(probe.folder, probe.name(routes), probe.found)
    @steps.push(Step { entry, above: probe.above.map(above => first_step + above) })
  }

  for at, route in routes {
    edit ends = @ends[route.operation]
    step: Size? = scouted.ends[at].map(end => first_step + end)
    if route.is_second { ends.1 = step } else { ends.0 = step }
  }
}

fn routes_of(operations: [Operation]) -> List<Route> {
  claim are_routes_of(result, operations.size)

  var routes = List<Route>()
  for at, operation in operations {
    match operation {
      :create(path, id) =>
        routes.push(Route { path, operation: at, changes_folder: true, created: id })
      :remove(path) => routes.push(Route { path, operation: at, changes_folder: true })
      :move(first, second) | :link(first, second) => {
        routes.push(Route { path: first, operation: at, changes_folder: operation is :move(_, _) })
        routes.push(Route { path: second, operation: at, is_second: true, changes_folder: true })
      }
      :write(path, _, _) | :zero(path, _, _) | :resize(path, _) =>
        routes.push(Route { path, operation: at, changes_folder: false })
    }
  }

  routes
}

fn Probe.name(self, routes: [Route]) -> [u8] {
  from routes
  require @first < routes.size, @start <= @end <= routes[@first].path.size

  routes[@first].path[@start..@end]
}

// Follows the routes together, a name at a time, and then reads the Records that they lead to.
fn Draft.scout(self, edit reader: Reader, routes: [Route]) -> Scouted {
  claim if succeeds { result.fits(routes, @entries.items.size) }

  var probes = List<Probe>(), ends = List<Size?>.filled(routes.size, none), ids = List<Id>()
  add_probes(edit probes, routes, layout.root, none, 0, routes.size, 0)
  var done = 0
  while done < probes.size {
    invariant every probe in probes {
      probe.fits(routes, @entries.items.size) and is_below(probe.above, probes.size)
    }

    invariant ends.size == routes.size and every end in ends { is_below(end, probes.size) }

    round_end = probes.size
    @resolve(edit reader, routes, edit probes[done..])
    for position in done..round_end {
      invariant round_end <= probes.size
      invariant every probe in probes {
        probe.fits(routes, @entries.items.size) and is_below(probe.above, probes.size)
      }

      invariant ends.size == routes.size and every end in ends { is_below(end, probes.size) }

      probe = probes[position]
      for at in probe.first..probe.after {
        if routes[at].path.size > probe.end { continue }
        ends[at] = position
        if probe.found is some(id) { ids.push(id) }
        if routes[at].changes_folder { ids.push(probe.folder) }
        if routes[at].created is some(id) { ids.push(id) }
      }

      if probe.found is some(id) and id.kind() == :folder {
        add_probes(edit probes, routes, id, position, probe.first, probe.after, probe.end + 1)
      }
    }

    done = round_end
  }

  ids.retain(id => not @objects.has(id))
  ids.sort_by_int(id => id.number)
  ids.dedup()
  values = reader.get_each(@base, ids.map(id => layout.record_key(id)))
  Scouted {
    probes,
    ends,
    objects: List.filled_by(ids.size, at => (ids[at], Object.of(values[at]))),
  }
}

// Adds a probe for each run of these routes that has the same name at `start`.
fn add_probes(
  edit probes: List<Probe>,
  routes: [Route],
  folder: Id,
  above: Size?,
  first: Size,
  after: Size,
  start: Size,
) {
  require after <= routes.size
  claim (old probes).is_prefix_of(probes)
  claim every at in old probes.size..probes.size {
    probes[at].fits(routes, 0) and probes[at].above == above
  }

  var at = first
  while at < after {
    rest = routes[at].path.slice(start, routes[at].path.size) else {
      at += 1
      continue
    }

    name = rest.cut('/').0
    var next = at + 1
    while next < after and has_name_at(routes[next].path, start, name) { next += 1 }
    probes.push(Probe { folder, above, first: at, after: next, start, end: start + name.size })
    at = next
  }
}

fn has_name_at(path: [u8], start: Size, name: [u8]) -> Bool {
  end = start + name.size
  end <= path.size and path[start..end] == name and (end == path.size or path[end] == '/')
}

// Finds what has each probe's name, in the draft or else in its base.
fn Draft.resolve(self, edit reader: Reader, routes: [Route], edit probes: [Probe]) {
  proved require every probe in probes { probe.fits(routes, @entries.items.size) }
  claim every at, probe in probes {
    probe.fits(routes, @entries.items.size) and probe.above == (old probes)[at].above
  }

  var unknown = List<(List<u8>, Size)>()
  for position in 0..probes.size {
    edit probe = probes[position]
    name = probe.name(routes)
    probe.entry = @entries.find(probe.folder, name)
    if probe.entry is some(entry) {
      probe.found = @entries.items[entry].now
    } else {
      unknown.push((layout.entry_key(probe.folder, name), position))
    }
  }

  unknown.sort_by(((key, _)) => key[..])
  positions = unknown.map(((_, position)) => position)
  var keys = List<List<u8>>()
  for (key, _) in take unknown { keys.push(key) }
  for at, value in reader.get_each(@base, keys) {
    probes[positions[at]].found = value.map(found => layout.as_id(found))
  }
}

// Returns the entry that a path's last step led to, if each folder on the way still has its name.
fn Trails.entry_at(self, entries: Entries, end: Size?) -> EntryIndex? {
  proved require @fits(entries.items.size) and is_below(end, @steps.size)
  claim is_below(result, entries.items.size)

  var step = @steps[try end]
  entry = step.entry
  while step.above is some(above) {
    if entries.items[@steps[above].entry].now != entries.items[step.entry].folder { return none }
    step = @steps[above]
  }

  entry
}
