// Pairs each object's old names with its new ones, to make a plan's steps.
part of plan

spec fn has_step_for(steps: [Step], change: NameChange) -> Bool {
  any step in steps {
    step.id == change.id and change.slot == if change.is_added { step.to } else { step.from }
  }
}

fn steps_for(take changes: List<List<NameChange>>) -> List<Step> {
  claim every step in result { step.state != :done }
  claim every part in changes {
    every change in part { has_step_for(result, change) }
  }

  var pairing = Pairing {}
  pairing.steps.reserve_exact(changes.sum(part => part.size))
  for part in take changes { pairing.add_all(part) }

  take pairing.steps
}

// An object's first step has its first old name and its first new one, and so on. The steps from
// `next_from` on have no old name yet, and those from `next_to` on have no new one.
type Pairing { steps: List<Step> = [], next_from: Size = 0, next_to: Size = 0 }
  claim @next_from <= @steps.size and @next_to <= @steps.size
  claim every at, step in @steps {
    step.state != :done
      and (at < @next_from or (step.from is none and step.id == @steps.last()?.id))
      and (at < @next_to or (step.to is none and step.id == @steps.last()?.id))
  }

fn Pairing.add_all(edit self, take changes: List<NameChange>) {
  claim every change in changes { has_step_for(@steps, change) }
  claim every other: NameChange {
    if has_step_for(old @steps, other) { has_step_for(@steps, other) }
  }

  for change in take changes { @add(change) }
}

fn Pairing.add(edit self, take change: NameChange) {
  claim has_step_for(@steps, change)
  claim every other: NameChange {
    if has_step_for(old @steps, other) { has_step_for(@steps, other) }
  }

  if @steps.last()?.id != change.id { (@next_from, @next_to) = (@steps.size, @steps.size) }

  at = if change.is_added { @next_to } else { @next_from }
  if at == @steps.size { @steps.push(Step { id: change.id, from: none, to: none }) }
  if change.is_added {
    @steps[at].to = take change.slot
    @next_to += 1
  } else {
    @steps[at].from = take change.slot
    @next_from += 1
  }
}
