// Puts the changes to a tree's names in an order in which each one is possible.
//
// A step can be held up in four ways: its folder hasn't been created, its new name is still taken,
// it would put a folder inside itself, or it removes a folder that isn't empty yet. Steps run as
// soon as nothing holds them up. If all that are left are held up, some wait for each other in a
// circle, and one of those is parked under a temporary name at the top of the volume.
//
// Every circle has a step that waits for a name. That's because a wait to create or enter a folder
// is for one that ends up nearer the top, and a removal is waited for only by a step that wants its
// name, or by the removal of the folder above. Parking frees that name for good, so a plan ends.
import ./layout { Id, Slot }
import ./operation { Operation }
import ./places { Places }

pub const temporary_prefix = ".carry-"

// A name that an object has in only one of the two snapshots.
pub data NameChange { id: Id, slot: Slot, is_added: Bool }

type StepId = index of Plan.steps

// A step with both slots is a move. With just `from` it's a removal, and with just `to` it's a
// link, or a creation if the object has no name yet.
type Step { id: Id, from: Slot?, to: Slot?, state: State = :queued }

type State = queued | waiting | done

// - `places`: where everything is, after the operations so far.
// - `holders`: for each old name that's still in use, the step that gives it up.
// - `leavers`: for each folder, the steps that take something out of it.
// - `folder_steps`: each folder's own step.
// - `waiters`: the steps to try again when a step runs or is parked.
// - `searches`: the latest search for a circle that passed a step.
// - `suspects`: where to look for a circle, starting from the last.
pub type Plan {
  pub readonly parked_count: Int = 0,
  steps: List<Step> = [],
  queue: Deque<StepId> = Deque(),
  places: Places,
  holders: Map<Slot, StepId> = Map(),
  leavers: Map<Id, List<StepId>> = Map(),
  folder_steps: Map<Id, StepId> = Map(),
  waiters: Map<StepId, List<StepId>> = Map(),
  searches: Map<StepId, Int> = Map(),
  suspects: List<StepId> = [],
  reserved_names: Set<Text>,
  last_temporary: Int = 0,
}

// The changes come in parts, with each object's one after another. `places` has to locate, in the
// starting snapshot, each object and folder that they mention and that exists there. No temporary
// name will be one of the `reserved_names`.
pub fn Plan.new(
  take changes: List<List<NameChange>>,
  take places: Places,
  take reserved_names: Set<Text>,
) -> Plan {
  var plan = Plan { places, reserved_names }
  plan.steps.reserve_exact(changes.sum(part => part.size))

  // An object's first step has its first old name and its first new one, and so on.
  var next_from = 0, next_to = 0
  for part in take changes {
    for change in take part {
      if plan.steps.last()?.id != change.id {
        (next_from, next_to) = (plan.steps.size, plan.steps.size)
      }

      at = if change.is_added { next_to } else { next_from }
      if at == plan.steps.size {
        plan.steps.push(Step { id: change.id, from: none, to: none })
      }

      if change.is_added {
        plan.steps[at].to = take change.slot
        next_to += 1
      } else {
        plan.steps[at].from = take change.slot
        next_from += 1
      }
    }
  }

  for at in 0..plan.steps.size { plan.enlist(StepId.at(plan.steps, at)) }
  plan
}

// Returns the places of all that the plan dealt with. Once it has run, a folder's is its last.
pub fn Plan.into_places(take self) -> Places { take @places }

fn Plan.enlist(edit self, added: StepId) {
  @queue.push_back(added)
  @suspects.push(added)
  if @steps[added].id.kind() == :folder { @folder_steps[@steps[added].id] = added }
  if @steps[added].from is some(slot) {
    @holders[slot] = added
    @leavers.get_or_insert(slot.folder, []).push(added)
  }
}

// Returns the next operation, or none once every name is in place.
pub fn Plan.next(edit self) -> Operation? {
  while @queue.pop_front() is some(step) {
    blockers = @blockers(step)
    if blockers.is_empty() { return @run(step) }

    @steps[step].state = :waiting
    for blocker in blockers { @waiters.get_or_insert(blocker, []).push(step) }
  }

  while @suspects.pop() is some(suspect) {
    if @steps[suspect].state != :done { return @park(@holder_in_circle(suspect)) }
  }

  none
}

// Returns nothing if the step can run. Otherwise it can't until one of these runs or is parked.
fn Plan.blockers(edit self, step: StepId) -> List<StepId> {
  id = @steps[step].id
  to = @steps[step].to else return if @next_leaver(id) is some(leaver) { [leaver] } else { [] }
  if not @places.has(to.folder) { return [@folder_steps[to.folder]] }
  if @holders.get(to) is some(holder) { return [holder] }
  if id.kind() != :folder or @steps[step].from is none { return [] }

  // If the target is inside this folder, any folder between the two could take it out.
  var between = List<StepId>(), above = to.folder
  while above != id {
    if above == layout.root { return [] }
    if @folder_steps.get(above) is some(other) and @steps[other].state != :done {
      between.push(other)
    }

    above = @places.slot_of(above).folder
  }

  if between.is_empty() { panic("the later snapshot has a folder inside itself") }
  between
}

// Returns a step whose object is still in this folder.
fn Plan.next_leaver(edit self, folder: Id) -> StepId? {
  edit leavers = try @leavers.get(folder)
  while leavers.last() is some(leaver) {
    if @steps[leaver].from?.folder == folder { return leaver }
    _ = leavers.pop()
  }

  none
}

// Follows the waits from `start` into a circle, and returns a step there whose name another wants.
// The steps on the way become suspects, so the next search doesn't walk the same way again.
fn Plan.holder_in_circle(edit self, start: StepId) -> StepId {
  search = @parked_count + 1
  var step = start
  while @searches.put(step, search) != search {
    @suspects.push(step)
    step = @blockers(step)[0]
  }

  loop {
    blocker = @blockers(step)[0]
    if @steps[step].to is some(wanted) and @holders.get(wanted) == blocker { return blocker }
    step = blocker
  }
}

fn Plan.run(edit self, step: StepId) -> Operation {
  id = @steps[step].id
  @steps[step].state = :done
  @wake_waiters(step)
  to = @steps[step].to.take() else return :remove(@places.path_to(@vacate(step)))
  if @steps[step].from is not none { return @move(step, to) }
  if @places.has(id) { return :link(@places.path_of(id), @places.path_to(to)) }

  path = @places.path_to(to)
  @places.put(id, to)
  :create(path, id)
}

fn Plan.park(edit self, step: StepId) -> Operation {
  @parked_count += 1
  @wake_waiters(step)
  slot = Slot { folder: layout.root, name: @temporary_name() }
  operation = @move(step, slot)
  @steps[step].from = slot
  operation
}

fn Plan.temporary_name(edit self) -> Text {
  loop {
    @last_temporary += 1
    name = "{temporary_prefix}{@last_temporary}"
    if not @reserved_names.has(name) { return name }
  }
}

fn Plan.move(edit self, step: StepId, to: Slot) -> Operation {
  from = @vacate(step)
  operation = Operation.move(@places.path_to(from), @places.path_to(to))
  if @places.slot_of(@steps[step].id) == from { @places.put(@steps[step].id, to) }
  operation
}

// Takes the step's object out of its slot, and returns that.
fn Plan.vacate(edit self, step: StepId) -> Slot {
  from = @steps[step].from.take() else panic("only a move or a removal has a name to give up")
  _ = @holders.swap_remove(from)
  from
}

fn Plan.wake_waiters(edit self, step: StepId) {
  for waiter in @waiters.swap_remove(step) else [] {
    if @steps[waiter].state == :waiting {
      @steps[waiter].state = :queued
      @queue.push_back(waiter)
    }
  }
}
