// A parser or a codec has counters and offsets that take thousands of values and never become
// labels. Forgetting their arithmetic leaves most ceilings as they were, for far less work.
import ./program { Kind, Program, Slot, Step }

type Holder = slot(function: Size, slot: Slot) | cell(Size) | any_table

// Returns the program with an unknown number in place of each computed one that no label is made
// of.
pub fn without_arithmetic(take whole: Program) -> Program {
  in_labels = holders_in_labels(whole)
  for index, edit function in whole.functions {
    for edit block in function.blocks {
      for edit step in block.steps {
        :compute(_, origin) = step.action else continue
        output = step.outputs[0]
        if is_integer(function.slots[output]) and not in_labels.has(:slot(index, output)) {
          step = Step { action: :unknown(origin), inputs: [], outputs: [output] }
        }
      }
    }
  }

  whole
}

fn is_integer(kind: Kind) -> Bool { kind is :number(range) and range.high > 1 }

// Follows values backward from the recorders, in any order of steps.
fn holders_in_labels(whole: Program) -> Set<Holder> {
  var sources = Map<Holder, List<Holder>>(), waiting = List<Holder>(), reached = Set<Holder>()
  for cell in whole.table_cells() { sources.get_or_insert(:any_table, []).push(:cell(cell)) }
  for index, function in whole.functions {
    for block in function.blocks {
      for step in block.steps {
        if step.action is :record(_) {
          waiting.extend(step.input_slots().map(slot => Holder.slot(index, slot)))
        }

        for (from, to) in moves(whole, index, step) { sources.get_or_insert(to, []).push(from) }
      }
    }
  }

  while waiting.pop() is some(holder) {
    if reached.has(holder) { continue }
    reached.add(holder)
    if sources.get(holder) is some(earlier) { waiting.extend(earlier) }
  }

  reached
}

// Returns where the step takes values from, and where it puts each.
fn moves(whole: Program, function: Size, step: Step) -> List<(Holder, Holder)> {
  var found = List<(Holder, Holder)>()
  for at, input in step.inputs {
    :slot(slot) = input else continue
    to: Holder = match step.action {
      :assign => :slot(function, step.outputs[at])
      :compute(_, _) | :change(_) => :slot(function, step.outputs[0])
      :item_at(_) => :slot(function, step.outputs[1])
      :store(cell) => :cell(cell)
      :call(callee) => :slot(callee, at)
      else => continue
    }

    found.push((:slot(function, slot), to))
  }

  for at, slot in step.outputs {
    from: Holder = match step.action {
      :load(cell) => :cell(cell)
      :look_up => :any_table
      :call(callee) => :slot(callee, whole.functions[callee].parameter_count + at)
      else => continue
    }

    found.push((from, :slot(function, slot)))
  }

  found
}
