// Puts the changes to a tree's names in an order in which each one is possible.
//
// A step can be held up in four ways: its folder hasn't been created, its new name is still taken,
// it would put a folder inside itself, or it removes a folder that isn't empty yet. Steps run as
// soon as nothing holds them up. If all that are left are held up, some wait for each other in a
// circle, and one of those is parked under a temporary name at the top of the volume.
//
// Every circle has a step that waits for a name. That's because a wait to create or enter a folder
// is for one that ends up nearer the top, and a removal is waited for only by a step that wants its
// name, or by the removal of the folder above. Parking frees that name for good, so a plan ends.
part pairing

import ./layout { Id, Slot }
import ./operation { Operation }
import ./places { Forks, Places }
import ./store { Pointer }
import ./tree { Forest }

pub const temporary_prefix = ".carry-"

// A name that an object has in only one of the two snapshots.
pub data NameChange { id: Id, slot: Slot, is_added: Bool }

type StepId = index of Plan.steps

// A step with both slots is a move. With just `from` it's a removal, and with just `to` it's a
// link, or a creation if the object has no name yet.
type Step { id: Id, from: Slot?, to: Slot?, state: State = :queued }

// A step is `trapped` while it would put a folder inside itself. Moving any of the folders in
// between may free it, so it isn't among one step's waiters.
type State = queued | waiting | trapped | done

// A step that holds up another.
data Blocker { step: StepId, is_trap: Bool = false }

// - `places`: where everything is, after the operations so far.
// - `holders`: for each old or temporary name that's in use, the step that gives it up.
// - `leavers`: for each folder, the steps that take something out of it.
// - `folder_steps`: each folder's own step.
// - `waiters`: the steps to try again when a step runs or is parked.
// - `suspects`: where to look for a circle, starting from the last.
pub type Plan {
  pub readonly parked_count: Int = 0,
  steps: List<Step> = [],
  queue: Deque<StepId> = Deque(),
  places: Places,
  holders: Map<Slot, StepId> = Map(),
  leavers: Map<Id, List<StepId>> = Map(),
  folder_steps: Map<Id, StepId> = Map(),
  waiters: Map<StepId, List<StepId>> = Map(),
  suspects: List<StepId> = [],
  reserved_names: Set<Text>,
  last_temporary: Int = 0,
}
  // A step is done only once it has given up its old or temporary name, and taken its new one.
  claim every step in @steps {
    if step.state == :done { step.from is none and step.to is none }
  }
  claim every at, step in @steps { step.state == :done or is_among(at, @suspects) }
  claim every at, step in @steps {
    if step.from is some(slot) { is_recorded(@holders, @leavers, slot, at) }
  }
  claim every slot, step in @holders { @steps.get(Int(step))?.from == slot }
  claim every id, step in @folder_steps { @steps.get(Int(step))?.id == id }

spec fn is_among(at: Int, ids: [StepId]) -> Bool {
  any id in ids { Int(id) == at }
}

spec fn is_recorded(
  holders: Map<Slot, StepId>,
  leavers: Map<Id, List<StepId>>,
  slot: Slot,
  at: Int,
) -> Bool {
  holders.get(slot) is some(holder)
    and Int(holder) == at
    and leavers.get(slot.folder) is some(inside)
    and inside.has(holder)
}

// Whether a step can run now. A removal leaves nothing that was to come out of its folder. A new
// name isn't one that's still to be given up, and is in a folder that exists. No folder goes inside
// itself.
spec fn is_possible(step: Step, steps: [Step], places: Places) -> Bool {
  to = step.to else return every other in steps { other.from?.folder != step.id }
  places.has(to.folder)
    and (every other in steps { other.from != to })
    and (step.id.kind() != :folder or step.from is none or places.is_outside(to.folder, step.id))
}

// Whether a step is held up, in one of the four ways, by another that's still to run.
spec fn waits_for(step: Step, other: Step, places: Places) -> Bool {
  to = step.to else return other.from?.folder == step.id
  other.from == to
    or (other.id == to.folder and other.to is not none and not places.has(to.folder))
    or (other.state != :done
      and step.from is not none
      and places.is_between(other.id, to.folder, step.id))
}

spec fn Plan.is_held_up(self, step: StepId, by: StepId) -> Bool {
  @steps.get(Int(step)) is some(first)
    and @steps.get(Int(by)) is some(second)
    and second.state != :done
    and waits_for(first, second, @places)
}

spec fn Plan.is_circle(self, ids: [StepId]) -> Bool {
  ids.size > 0
    and (every at in 1..ids.size { @is_held_up(ids[at - 1], ids[at]) })
    and @is_held_up(ids[ids.size - 1], ids[0])
}

// Finds each object and folder that the changes mention, if the tree that they start from has it.
pub fn places_for(edit forest: Forest, start: Pointer, changes: [List<NameChange>]) -> Places {
  var places = Places.new(), ids = List<Id>()
  if start.size == 0 { return places }

  for part in changes {
    for change in part { ids.extend([change.id, change.slot.folder]) }
  }

  places.load(edit forest, start, ids)
  places
}

// The changes come in parts, with each object's one after another. `places` has to have all that
// `places_for` finds for them. No temporary name will be one of the `reserved_names`.
pub fn Plan.new(
  take changes: List<List<NameChange>>,
  take places: Places,
  take reserved_names: Set<Text>,
) -> Plan {
  claim every part in changes {
    every change in part { has_step_for(result.steps, change) }
  }

  var plan = Plan { steps: steps_for(changes), places, reserved_names }
  for step: StepId, _ in plan.steps {
    plan.queue.push_back(step)
    plan.suspects.push(step)
    id = plan.steps[step].id
    if id.kind() == :folder { plan.folder_steps[id] = step }
    if plan.steps[step].from is some(slot) {
      record(edit plan.holders, edit plan.leavers, slot, step)
    }
  }

  plan
}

// Notes that a step's object has this name.
fn record(
  edit holders: Map<Slot, StepId>,
  edit leavers: Map<Id, List<StepId>>,
  slot: Slot,
  step: StepId,
) {
  claim is_recorded(holders, leavers, slot, Int(step))
  claim every other, holder in holders {
    (other == slot and holder == step) or (old holders).get(other) == holder
  }

  claim every other, holder in old holders {
    if is_recorded(old holders, old leavers, other, Int(holder)) {
      is_recorded(holders, leavers, other, Int(holder))
    }
  }

  if holders.put(slot, step) is not none { panic("two objects have the same name") }
  leavers.get_or_insert(slot.folder, []).push(step)
}

// Returns the places of all that the plan dealt with. Once it has run, a folder's is its last.
pub fn Plan.into_places(take self) -> Places { take @places }

// Returns the next operation, or none once every name is in place.
pub fn Plan.next(edit self) -> Operation? {
  claim if result is some(operation) { not operation.is_about_contents() }
  claim never uses Plan.park except [Plan.break_circle]

  // A name that was to be taken, or given up, is still waiting unless this operation does that.
  claim @steps.size == old @steps.size
  claim every at, step in old @steps {
    if step.to is some(slot) and @steps[at].to != slot {
      result is some(operation) and operation.takes((old @places).path_to(slot))
    }
  }

  claim every at, step in old @steps {
    if step.from is some(slot) and @steps[at].from != slot {
      result is some(operation) and operation.gives_up((old @places).path_to(slot))
    }
  }

  // It doesn't end while any name is still to be taken or given up, so no temporary one is left.
  claim if result is none {
    every step in @steps { step.from is none and step.to is none }
  }

  while @queue.pop_front() is some(step) {
    invariant has_same_names(@steps, old @steps) and identical(@places, old @places)

    blocker = @blocker(step) else return @run(step)
    if @steps[step].state == :queued {
      @steps[step].state = if blocker.is_trap { :trapped } else { :waiting }
    }

    if not blocker.is_trap { @waiters.get_or_insert(blocker.step, []).push(step) }
  }

  while @suspects.last() is some(suspect) {
    if @steps[suspect].state != :done {
      circle = @find_circle(suspect)
      return @break_circle(circle)
    }

    _ = @suspects.pop()
  }

  none
}

// Returns none if the step can run.
fn Plan.blocker(edit self, step: StepId) -> Blocker? {
  claim identical(self, Plan { ..old self, leavers: @leavers })
  claim Int(step) < @steps.size
  claim if result is some(blocker) {
    @is_held_up(step, blocker.step)
  } else {
    is_possible(@steps[step], @steps, @places)
  }

  id = @steps[step].id
  to = @steps[step].to else return Blocker { step: try @next_leaver(id) }
  if not @places.has(to.folder) {
    creator = @folder_steps[to.folder]
    if @steps[creator].to is none { panic("the later snapshot has a name in no folder") }
    return Blocker { step: creator }
  }

  if @holders.get(to) is some(holder) { return Blocker { step: holder } }
  if id.kind() != :folder or @steps[step].from is none { return none }
  Blocker { step: try @mover_between(to.folder, id), is_trap: true }
}

// If `inner` is inside `outer`, returns the step of the lowest folder that could take it out.
fn Plan.mover_between(self, inner: Id, outer: Id) -> StepId? {
  claim if result is some(mover) {
    @steps.get(Int(mover)) is some(step)
      and step.state != :done
      and @places.is_between(step.id, inner, outer)
  } else {
    @places.is_outside(inner, outer)
  }

  var lowest: StepId? = none, above = inner
  spec var way: List<Id> = [inner]
  while above != outer {
    invariant @places.is_way_up(way, inner, above)
      and every at in 0..way.size - 1 { way[at] != outer }
    invariant if lowest is some(mover) {
      @steps.get(Int(mover)) is some(step)
        and step.state != :done
        and way.has(step.id)
        and step.id != outer
    }

    if above == layout.root { return none }
    if lowest is none and @folder_steps.get(above) is some(other) and @steps[other].state != :done {
      lowest = other
    }

    above = @places.slot_of(above).folder
    spec way = way + [above]
  }

  if lowest is none { panic("the later snapshot has a folder inside itself") }
  lowest
}

// Returns a step whose object is still in this folder.
fn Plan.next_leaver(edit self, folder: Id) -> StepId? {
  claim identical(self, Plan { ..old self, leavers: @leavers })
  claim if result is some(leaver) {
    @steps.get(Int(leaver)) is some(step) and step.from?.folder == folder
  } else {
    every step in @steps { step.from?.folder != folder }
  }

  while @leavers.get(folder)?.last() is some(leaver) {
    if @steps[leaver].from?.folder == folder { return leaver }
    _ = @leavers[folder].pop()
  }

  none
}

// Follows the waits from `start` into a circle. The steps on the way become suspects, so the next
// search doesn't walk the same way again.
fn Plan.find_circle(edit self, start: StepId) -> List<StepId> {
  claim @is_circle(result)
  claim identical(self, Plan { ..old self, leavers: @leavers, suspects: @suspects })

  var path: List<StepId> = [start], positions = Map<StepId, Size>(), step = start
  loop {
    invariant path.last() == step
    invariant every at in 1..path.size { @is_held_up(path[at - 1], path[at]) }
    invariant every passed, position in positions { path.get(position) == passed }

    positions[step] = path.size - 1
    step = @blocker(step)?.step else panic("a step that can run is in the queue")
    if positions.get(step) is some(position) { return copy path[position..] }
    path.push(step)
    @suspects.push(step)
  }
}

// Parks the first step of the circle whose name the one before it wants.
fn Plan.break_circle(edit self, circle: [StepId]) -> Operation {
  proved require @is_circle(circle)
  claim before Plan.park(_, parked) { circle.has(parked) }
  claim result is :move(_, _)

  for at, step in circle {
    next = circle[(at + 1) % circle.size]
    if @steps[step].to is some(wanted) and @steps[next].from == wanted { return @park(next) }
  }

  panic("every circle has a step that waits for a name")
}

spec fn has_same_names(steps: [Step], others: [Step]) -> Bool {
  steps.size == others.size
    and every at, step in steps { step.from == others[at].from and step.to == others[at].to }
}

fn Plan.run(edit self, step: StepId) -> Operation {
  proved require Int(step) < @steps.size and is_possible(@steps[step], @steps, @places)
  claim not result.is_about_contents()
  claim if (old self).steps[step].to is some(slot) { result.takes((old @places).path_to(slot)) }
  claim if (old self).steps[step].from is some(slot) {
    result.gives_up((old @places).path_to(slot))
  }

  claim has_same_names(@steps, (old @steps).with_item_at(Int(step), Step {
    ..(old self).steps[step],
    from: none,
    to: none,
  }))

  (id, source) = (@steps[step].id, @steps[step].from?.folder)
  operation = match @steps[step].to.take() {
    none => Operation.remove(@places.path_to(@vacate(step)))
    some(to) if @steps[step].from is not none => @move(step, to)
    some(to) if @places.has(id) => :link(@places.path_of(id), @places.path_to(to))
    some(to) => {
      path = @places.path_to(to)
      @places.put(id, to)
      :create(path, id)
    }
  }

  @steps[step].state = :done
  @wake_waiters(step, source)
  operation
}

fn Plan.park(edit self, step: StepId) -> Operation {
  claim result is :move(_, _)
  claim @steps[step].from is some(temporary)
    and result.takes((old @places).path_to(temporary))
    and not @reserved_names.has(temporary.name)

  claim (old self).steps[step].from is some(slot) and result.gives_up((old @places).path_to(slot))
  claim @steps.size == old @steps.size
  claim every at, other in old @steps {
    @steps[at].to == other.to and (at == Int(step) or @steps[at].from == other.from)
  }

  @parked_count += 1
  source = @steps[step].from?.folder
  slot = Slot { folder: layout.root, name: @temporary_name() }
  operation = @move(step, slot)
  record(edit @holders, edit @leavers, slot, step)
  @steps[step].from = slot
  @wake_waiters(step, source)
  operation
}

fn Plan.temporary_name(edit self) -> Text {
  claim not @reserved_names.has(result)

  loop {
    @last_temporary += 1
    name = "{temporary_prefix}{@last_temporary}"
    if not @reserved_names.has(name) { return name }
  }
}

fn Plan.move(edit self, step: StepId, to: Slot) -> Operation {
  claim result is :move(_, _)
  claim has_vacated(old @steps, @steps, step)
  claim result.takes((old @places).path_to(to))
  claim if (old self).steps[step].from is some(slot) {
    result.gives_up((old @places).path_to(slot))
  }

  from = @vacate(step)
  operation = Operation.move(@places.path_to(from), @places.path_to(to))
  if @places.slot_of(@steps[step].id) == from { @places.put(@steps[step].id, to) }
  operation
}

spec fn has_vacated(before: [Step], after: [Step], step: StepId) -> Bool {
  before.get(Int(step)) is some(was)
    and was.from is not none
    and after == before.with_item_at(Int(step), Step { ..was, from: none })
}

// Takes the step's object out of its slot, and returns that.
fn Plan.vacate(edit self, step: StepId) -> Slot {
  claim has_vacated(old @steps, @steps, step)

  from = @steps[step].from.take() else panic("only a move or a removal has a name to give up")
  _ = @holders.swap_remove(from)
  from
}

// The step has just run or been parked. `source` is the folder that its object has left.
fn Plan.wake_waiters(edit self, step: StepId, source: Id?) {
  claim has_same_names(@steps, old @steps)

  var woken = @waiters.swap_remove(step) else []
  if @steps[step].id.kind() == :folder and source is some(folder) { woken.append(@freed(folder)) }
  for waiter in woken {
    if @steps[waiter].state is :waiting | :trapped {
      @steps[waiter].state = :queued
      @queue.push_back(waiter)
    }
  }
}

// Returns the steps that are no longer trapped, now that a folder has left `source`. Only `source`
// and the folders above it have lost anything.
fn Plan.freed(self, source: Id) -> List<StepId> {
  way_up = @places.way_up(source)
  var freed = List<StepId>(), forks = Forks.new(way_up)
  for height, id in way_up {
    step = @folder_steps.get(id) else continue
    if @steps[step].state == :trapped
        and @steps[step].to is some(to)
        and forks.height_of(@places, to.folder) > height {
      freed.push(step)
    }
  }

  freed
}
