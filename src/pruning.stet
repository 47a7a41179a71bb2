// Removes the steps that can't affect a label, and finds which slots are still needed at each
// point. Worlds multiply with each slot that's tracked, so most of a service has to be ignored.
import ./program { Function, Operand, Program, Slot, Step }

// `after` has the slots that a later step may read, in order.
pub data PlannedStep { step: Step, after: List<Slot> }

pub data PlannedBlock {
  entry: List<Slot>,
  steps: List<PlannedStep>,
  next: List<Size>,
  is_loop: Bool,
}

pub data Plan { blocks: List<PlannedBlock> }

// What a function's callers need to know. Each field only grows as more of the program is read.
data Traits {
  is_called: Bool = false,
  has_effect: Bool = false,
  may_stop: Bool = false,
  read_slots: Set<Slot> = Set(),
  used_results: Set<Size> = Set(),  // by position
}

data Facts { functions: List<Traits>, read_cells: Set<Size> = Set() }

// What the rest of a path needs. It doesn't matter at all if it stops without having an effect.
data Needs { slots: Set<Slot> = Set(), matters: Bool = false }

// Returns a plan for each function. That of a function which is never called is empty.
pub fn plan(whole: Program) -> List<Plan> {
  var facts = Facts {
    functions: whole.functions.map(function => Traits { may_stop: stops(function) }),
  }

  // Which table a lookup will read isn't known yet.
  facts.read_cells.extend(whole.table_cells())
  facts.functions[0].is_called = true
  var plans = List.filled(whole.functions.size, Plan { blocks: [] })
  var order: List<Size> = List.filled_by(whole.functions.size, index => index)
  loop {
    before = copy facts
    for index in order {
      function = whole.functions[index]
      facts.learn_from_steps(index, function)
      if facts.functions[index].is_called { plans[index] = facts.plan_function(index, function) }
    }

    if facts == before { return plans }
    order.reverse()  // Facts pass both up and down a chain of calls.
  }
}

// A helper that panics on a bad value restricts that value for its caller.
fn stops(function: Function) -> Bool {
  function.blocks[..function.blocks.size - 1].any(block => block.next.is_empty())
}

fn Facts.learn_from_steps(edit self, index: Size, function: Function) {
  for block in function.blocks {
    for step in block.steps {
      if @has_effect(step) { @functions[index].has_effect = true }
      if step.action is :call(callee) and @functions[callee].may_stop {
        @functions[index].may_stop = true
      }
    }
  }
}

fn Facts.has_effect(self, step: Step) -> Bool {
  match step.action {
    :record(_) => true
    :call(callee) => @functions[callee].has_effect
    :store(cell) => @read_cells.has(cell)
    :assign
      | :unknown(_)
      | :compute(_, _)
      | :assume(_)
      | :load(_)
      | :change(_)
      | :item_at(_)
      | :look_up => false
  }
}

// Works backward through the blocks until what each one needs has settled.
fn Facts.plan_function(edit self, index: Size, function: Function) -> Plan {
  exit = function.blocks.size - 1
  results = List.filled_by(function.result_count, at => Slot(function.parameter_count + at))

  // A label set can take many worlds, so one that no caller uses is returned empty.
  unused = results.filter(slot => {
    function.slots[slot].is_set()
      and not @functions[index].used_results.has(slot - function.parameter_count)
  })

  var needed = List.filled(function.blocks.size, Needs {})
  loop {
    var blocks = List<PlannedBlock>(), loop_starts = Set<Size>(), is_settled = true
    for at, block in reverse function.blocks {
      var needs = if at == exit {
        Needs { slots: Set.of(results), matters: true }
      } else {
        Needs {}
      }

      for next in block.next {
        needs.slots.add_all(needed[next].slots)
        if needed[next].matters { needs.matters = true }
      }

      steps = @plan_steps(block.steps, unused, edit needs)
      loop_starts.extend(block.next.filter(next => next <= at))
      entry = needs.slots.keys().sorted()
      blocks.push(PlannedBlock { entry, steps, next: block.next, is_loop: loop_starts.has(at) })
      if needs != needed[at] { is_settled = false }
      needed[at] = needs
    }

    if is_settled {
      @functions[index].read_slots.add_all(needed[0].slots)
      return Plan { blocks: blocks.reversed() }
    }
  }
}

// Takes what's needed after the steps, and leaves what's needed before them.
fn Facts.plan_steps(
  edit self,
  steps: [Step],
  unused: [Slot],
  edit needs: Needs,
) -> List<PlannedStep> {
  var planned = List<PlannedStep>()
  for original in reverse steps {
    if not @is_needed(original, needs) { continue }
    step = @without_unread_inputs(original, unused, needs)
    planned.push(PlannedStep { step, after: needs.slots.keys().sorted() })
    needs.matters = true
    for at, slot in step.outputs {
      if step.action is :call(callee) and needs.slots.has(slot) {
        @functions[callee].used_results.add(at)
      }

      _ = needs.slots.swap_remove(slot)
    }

    needs.slots.extend(step.input_slots())
    if step.action is :call(callee) { @functions[callee].is_called = true }
    if step.action is :load(cell) { @read_cells.add(cell) }
  }

  planned.reversed()
}

fn Facts.is_needed(self, step: Step, needs: Needs) -> Bool {
  if @has_effect(step) or step.outputs.any(slot => needs.slots.has(slot)) { return true }
  needs.matters and match step.action {
    :assume(_) => true
    :call(callee) => @functions[callee].may_stop
    else => false
  }
}

// An input that isn't read becomes a constant, which costs nothing to track.
fn Facts.without_unread_inputs(self, step: Step, unused: [Slot], needs: Needs) -> Step {
  var trimmed = step
  for at, edit input in trimmed.inputs {
    is_read = match step.action {
      :assign => needs.slots.has(step.outputs[at]) and not unused.has(step.outputs[at])
      :call(callee) => @functions[callee].read_slots.has(at)
      else => true
    }

    if not is_read { input = Operand.constant(0) }
  }

  trimmed
}
