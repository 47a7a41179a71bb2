// Draws programs in the small language, runs them on single values, and checks that the analysis
// finds all that they record. Unlike a Go program of this size, they can be given tight limits.
import random { Rng }
import ./flow { Limits }
import ./program {
  Block, Cell, Comparison, Function, Item, Kind, Operand, Operation, Program, Row, Slot, Step,
  Table,
}
import ./values { Range }
import ./worlds { World }

// That's enough values for a counter to be widened, and for arithmetic on two to be estimated.
const value_count = 40
const number = Kind.number(Range { low: 0, high: value_count - 1 })
const function_count = 4
const cell_count = 3

// A function has two parameters, a result and two more numbers, and then a reference to a table.
const result_slot = 2
const table_slot = 5

fn pick_one<T: Copy>(edit rng: Rng, choices: [T]) -> T { choices[rng.below(choices.size)] }

fn draw_value(edit rng: Rng) -> i128 {
  rng.below(if rng.below(6) == 0 { value_count } else { 3 })
}

fn draw_slot(edit rng: Rng) -> Size { rng.below(table_slot) }

fn draw_operand(edit rng: Rng) -> Operand {
  if rng.below(4) == 0 { :constant(draw_value(edit rng)) } else { :slot(draw_slot(edit rng)) }
}

fn draw_table_choice(edit rng: Rng) -> Step {
  reference = pick_one(edit rng, [0, program.first_table, program.first_table + 1])
  Step { action: :assign, inputs: [:constant(reference)], outputs: [table_slot] }
}

fn draw_call(edit rng: Rng) -> Step {
  Step {
    action: :call(1 + rng.below(function_count - 1)),
    inputs: [draw_operand(edit rng), draw_operand(edit rng)],
    outputs: [draw_slot(edit rng)],
  }
}

fn draw_step(edit rng: Rng) -> Step {
  (a, b) = (draw_operand(edit rng), draw_operand(edit rng))
  output = draw_slot(edit rng)
  other = Size((output + 1 + rng.below(table_slot - 1)) % table_slot)
  operation = pick_one(edit rng, [Operation.add, :subtract, :multiply, :remainder])
  match rng.below(14) {
    0 => Step { action: :assign, inputs: [a], outputs: [output] }
    1 => Step { action: :assign, inputs: [a, b], outputs: [output, other] }
    2 => Step { action: :unknown(0), inputs: [], outputs: [output] }
    3 => Step { action: :compute(operation, 0), inputs: [a, b], outputs: [output] }
    4 => Step {
      action: :compute(:add, 0),
      inputs: [:slot(output), :constant(1)],
      outputs: [output],
    }
    5 => Step { action: :assume(pick_one(edit rng, Comparison.all)), inputs: [a, b], outputs: [] }
    6 => Step { action: :load(rng.below(cell_count)), inputs: [], outputs: [output] }
    7 => Step { action: :store(rng.below(cell_count)), inputs: [a], outputs: [] }
    8 => draw_table_choice(edit rng)
    9 => Step { action: :look_up, inputs: [:slot(table_slot), a], outputs: [other, output] }
    10 => draw_call(edit rng)
    else => Step { action: :record(rng.below(2)), inputs: [a, b], outputs: [] }
  }
}

// The first block sets each slot that isn't a parameter. Any other may jump back, or stop. The
// function that starts the program makes a call in each.
fn draw_function(edit rng: Rng, parameter_count: Size) -> Function {
  var setup: List<Step> = [draw_table_choice(edit rng)]
  for slot in parameter_count..table_slot {
    setup.push(Step { action: :assign, inputs: [:constant(draw_value(edit rng))], outputs: [slot] })
  }

  var blocks: List<Block> = [Block { steps: setup, next: [1] }]
  exit = 2 + rng.below(4)
  for at in 1..exit {
    var next = List<Size>()
    if rng.below(10) > 0 { next.push(at + 1) }
    if rng.below(2) > 0 { next.push_unique(1 + rng.below(exit)) }
    var steps = List.filled_by(1 + rng.below(5), _ => draw_step(edit rng))
    if parameter_count == 0 { steps.push(draw_call(edit rng)) }
    blocks.push(Block { steps, next })
  }

  Function {
    name: "drawn",
    origin: 0,
    slots: List.filled(table_slot, number) + [Kind.reference],
    parameter_count,
    result_count: if parameter_count == 0 { 0 } else { 1 },
    passed_on: List.filled_by(parameter_count, slot => Slot(slot)).filter(_ => rng.below(3) == 0),
    blocks: blocks + [Block { steps: [], next: [] }],
  }
}

fn draw_table(edit rng: Rng) -> Table {
  Table {
    rows: List.filled_by(rng.below(4), key => {
      item: Item = if rng.below(2) == 0 {
        :constant(draw_value(edit rng))
      } else {
        :cell(rng.below(cell_count))
      }

      Row { key, items: [item] }
    }),
  }
}

fn draw_program(edit rng: Rng) -> Program {
  Program {
    functions: List.filled_by(
      function_count,
      at => draw_function(edit rng, if at == 0 { 0 } else { 2 }),
    ),
    cells: List.filled_by(cell_count, _ => Cell {
      kind: number,
      starts: pick_one(edit rng, program.Start.all),
      origin: 0,
    }),
    tables: [draw_table(edit rng), draw_table(edit rng)],
    texts: [[]],
    origins: ["drawn"],
    public_recorders: [],
  }
}

// Runs of one program share their cells, as goroutines would.
type Machine {
  whole: read Program,
  rng: Rng,
  cells: Map<Size, i128> = Map(),
  recorded: Set<(Size, List<i128>)> = Set(),
  steps_left: Int = 0,
}

fn Machine.load(edit self, cell: Size) -> i128? {
  if @cells.get(cell) is some(value) { return value }
  match @whole.cells[cell].starts {
    :empty => none
    :zero => 0
    :unknown => draw_value(edit @rng)
  }
}

// Returns the function's result, or none if the run has ended.
fn Machine.call(edit self, function: Size, arguments: [i128]) -> i128? {
  blocks = @whole.functions[function].blocks
  var slots = copy arguments, at = 0
  slots.grow_to(table_slot + 1, 0)
  while at < blocks.size - 1 {
    @steps_left -= 1
    if @steps_left < 0 { return none }
    for step in blocks[at].steps {
      inputs = step.inputs.map(input => match input {
        :slot(slot) => slots[slot]
        :constant(value) => value
      })

      for position, value in try @outputs(step, inputs) { slots[step.outputs[position]] = value }
    }

    at = try @rng.choice(blocks[at].next)
  }

  slots[result_slot]
}

fn Machine.outputs(edit self, step: Step, inputs: [i128]) -> List<i128>? {
  match step.action {
    :assign => copy inputs
    :unknown(_) => [draw_value(edit @rng)]
    :compute(operation, _) => [arithmetic(operation, inputs[0], inputs[1]).floor_mod(value_count)]
    :assume(comparison) => if holds(comparison, inputs[0], inputs[1]) { [] } else { none }
    :load(cell) => [try @load(cell)]
    :store(cell) => {
      @cells[cell] = inputs[0]
      []
    }
    :look_up => {
      table = @whole.tables.get(Int(inputs[0]) - program.first_table) else return [0, 0]
      row = table.rows.first_where(row => row.key == inputs[1]) else return [0, 0]
      match row.items[0] {
        :constant(value) => [1, value]
        :cell(cell) => [1, try @load(cell)]
      }
    }
    :change(_) | :item_at(_) => panic("no label set is drawn")
    :call(callee) => [try @call(callee, inputs)]
    :record(recorder) => {
      @recorded.add((recorder, copy inputs))
      []
    }
  }
}

fn arithmetic(operation: Operation, a: i128, b: i128) -> i128 {
  match operation {
    :add => a + b
    :subtract => a - b
    :multiply => a * b
    :remainder => if b == 0 { 0 } else { a % b }
    else => panic("no other operation is drawn")
  }
}

fn holds(comparison: Comparison, a: i128, b: i128) -> Bool {
  match comparison {
    :equal => a == b
    :not_equal => a != b
    :less => a < b
    :at_most => a <= b
  }
}

fn has_pair(world: World, pair: [i128]) -> Bool {
  world.values(0).has(pair[0])
    and world.values(1).has(pair[1])
    and (pair[0] == pair[1] or world.root(0) != world.root(1))
}

// Returns how many different calls of a recorder the runs made.
fn check(seed: Int, limits: Limits) -> Size {
  var rng = random.new(seed)
  whole = draw_program(edit rng)
  var machine = Machine { whole, rng }
  for _ in 0..40 {
    machine.steps_left = 100
    _ = machine.call(0, [])
  }

  findings = flow.analyze(whole, limits)
  for (recorder, pair) in machine.recorded {
    expect findings.recorded.get(recorder) is some(found)
      and found.any(calls => has_pair(calls.world, pair))
  }

  machine.recorded.size
}

test "whatever its limits, the analysis finds all that a run records" (seed: u32) {
  limits = each(
    Limits { worlds: 32, contexts: 32, work: 20_000 },
    Limits { worlds: 1, contexts: 8 },
    Limits { worlds: 4, contexts: 0 },
    Limits { work: 0 },
  )

  _ = check(seed, limits)
}

test "the drawn programs record enough to test the analysis" {
  counts = List.filled_by(40, seed => check(seed, Limits { worlds: 2, contexts: 2 }))
  expect counts.count(count => count > 1) > 15
}
