// Runs a program on sets of values, to find every combination that may reach each recorder.
import ./cells { Cells }
import ./comparisons
import ./labels { LabelName }
import ./loops
import ./operations
import ./program { Program, Slot, Step }
import ./pruning { Plan, PlannedStep }
import ./simplify
import ./tables
import ./texts { Texts }
import ./values { Values }
import ./worlds { World }

// Past these limits, less is remembered about which values occur together. That can raise a
// ceiling, but never lower it.
pub data Limits {
  worlds: Size = 4096,     // at one point in a function
  contexts: Size = 4096,   // different calls of one function
  work: Int? = 5_000_000,  // columns of worlds that are made, before the analysis starts again
}

data TooMuchWork {}

// A deeper call is pooled, so that the stack here can't overflow.
const max_call_depth = 500

// Calls of a recorder. The world has a column for any name that's passed, for each ordinary label,
// and then for each of these keys.
pub data Calls { world: World, keys: List<LabelName> = [] }

pub data Findings {
  recorded: Map<Size, List<Calls>> = Map(),  // by the recorder's position in the list
  texts: Texts,
  blurred: Set<Size> = Set(),  // the functions that met a limit
  is_simplified: Bool = false,
}

// A function's arguments, and the positions of those that its caller goes on using. A helper such
// as isKnown(device) has to report what it learns about those, along with its results.
data Context { function: Size, arguments: World, kept: List<Size> }

type Analysis {
  whole: read Program,
  plans: [Plan],
  limits: Limits,
  findings: Findings,
  cells: Cells,
  work: Int,
  summaries: Map<Context, List<World>> = Map(),
  context_counts: Map<Size, Int> = Map(),
  stack: List<Size> = [],
  pooled: List<Size> = [],
}

// The worlds at a point in a function. They have a column for each of the slots, and after those,
// one for each kept argument.
data State { function: Size, slots: List<Slot>, kept_count: Size, worlds: List<World> }

// The worlds that are waiting at a block, and whether any came from the end of a loop.
data Arrivals { worlds: List<World> = [], is_turn: Bool = false }

// Work is counted and not timed, so that a package gets the same answer on every machine.
pub fn analyze(whole: Program, limits: Limits = Limits {}) -> Findings {
  if attempt(whole, limits) is some(findings) { return findings }
  simpler = simplify.without_arithmetic(whole)
  more = Limits { ..limits, work: limits.work.map(work => 4 * work) }
  findings = attempt(simpler, more)
    else attempt(simpler, Limits { worlds: 16, contexts: 16, work: none })
    else panic("the last attempt has no limit on its work")

  Findings { ..findings, is_simplified: true }
}

fn attempt(whole: Program, limits: Limits) -> Findings? {
  run_rounds(whole, limits) catch TooMuchWork(_) { none }
}

// Runs the program in rounds, until one has read each cell's final values. Only that round counts.
fn run_rounds(whole: Program, limits: Limits) -> Findings {
  plans = pruning.plan(whole)
  var cells = Cells(), texts = Texts.of(whole.texts), work = 0
  loop {
    var analysis = Analysis { whole, plans, limits, cells, work, findings: Findings { texts } }
    _ = analysis.enter(Context { function: 0, arguments: World.of([]), kept: [] })

    // One pooled function may pool another.
    var done = 0
    while done < analysis.pooled.size {
      analysis.run_pooled(analysis.pooled[done])
      done += 1
    }

    if not analysis.cells.end_round() { return analysis.findings }
    cells = analysis.cells
    work = analysis.work
    texts = analysis.findings.texts
  }
}

fn State.column(self, slot: Slot) -> Size {
  @slots.find(slot) else panic("a slot that's read is in the plan")
}

fn State.kept_columns(self) -> List<Size> { positions(@slots.size, @kept_count) }

fn positions(first: Size, count: Size) -> List<Size> { List.filled_by(count, at => first + at) }

// Returns the worlds in which the function returns, with its results and then the kept arguments.
fn Analysis.run(edit self, context: Context) -> List<World> {
  function = @whole.functions[context.function]
  blocks = @plans[context.function].blocks
  var waiting = List.filled(blocks.size, Arrivals {}), heads = Map<Size, loops.Head>()
  waiting[0].worlds.push(context.arguments.select(blocks[0].entry + context.kept))

  // The earliest block goes first, so a loop is finished before the code that follows it.
  var at = Size(0)
  while at < blocks.size - 1 {
    current = at
    block = blocks[current]
    at += 1
    if waiting[current].worlds.is_empty() { continue }
    Arrivals { worlds: arrived, is_turn } = replace(edit waiting[current], Arrivals {})
    var state = State {
      function: context.function,
      slots: block.entry,
      kept_count: context.kept.size,
      worlds: @tidy(context.function, arrived, @limits.worlds),
    }

    if block.is_loop {
      edit head = heads.get_or_insert_by(
        current,
        () => loops.Head(block.entry.map(slot => function.slots[slot])),
      )
      state.worlds = head.admit(state.worlds, is_turn, function.origin, @limits.worlds)
      if head.is_blurred { @findings.blurred.add(context.function) }
    }

    for planned in block.steps { @advance(edit state, planned) }
    if state.worlds.is_empty() { continue }
    for next in block.next {
      columns = blocks[next].entry.map(slot => state.column(slot)) + state.kept_columns()
      waiting[next].worlds.append(state.worlds.map(world => world.select(columns)))
      if next <= current { waiting[next].is_turn = true }
      at = min(at, next)
    }
  }

  @tidy(context.function, waiting[at].worlds, @limits.worlds)
}

fn Analysis.spend(edit self, made: [World]) {
  @work += made.sum(world => world.width() + 1)
  if @limits.work is some(limit) and @work > limit { fail TooMuchWork {} }
}

fn Analysis.tidy(edit self, function: Size, take untidy: List<World>, limit: Size) -> List<World> {
  @spend(untidy)
  merged = worlds.merge(untidy)
  if merged.size <= limit { return merged }
  @findings.blurred.add(function)
  worlds.shrink(merged, limit)
}

// Does a step in every world. The step sees only its inputs, so worlds that agree on those share
// its outcomes.
fn Analysis.advance(edit self, edit state: State, planned: PlannedStep) {
  step = planned.step
  survivors = planned.after
      .filter(slot => not step.outputs.has(slot))
      .map(slot => state.column(slot))
    + state.kept_columns()

  read_columns: List<Size?> = step.inputs.map(input => {
    if input is :slot(slot) { state.column(slot) } else { none }
  })

  var known = Map<(World, List<Size>), List<World>>(), advanced = List<World>()
  for world in state.worlds {
    var kept = List<Size>(), kept_columns = List<Size>()
    for at, read_column in read_columns {
      column = read_column else continue
      if survivors.any(survivor => world.root(survivor) == world.root(column)) {
        kept.push(at)
        kept_columns.push(column)
      }
    }

    key = (inputs_of(step, read_columns, world), kept)
    if not known.has(key) {
      // Every world is paired with each outcome, so the product needs a limit too.
      limit = min(@limits.worlds, max(1, 4 * @limits.worlds / state.worlds.size))
      outcomes = @outcomes(state.function, planned, key.0, kept)
      known[key] = @tidy(state.function, outcomes, limit)
    }

    columns = columns_after(state, planned, world.width() + kept.size)
    for outcome in known[key] {
      advanced.push(world.joined(kept_columns, outcome).select(columns))
    }
  }

  state.worlds = @tidy(state.function, advanced, @limits.worlds)
  state.slots = planned.after
}

// Returns a world that has a column for each of the step's inputs.
fn inputs_of(step: Step, read_columns: [Size?], world: World) -> World {
  var inputs = world.select(read_columns.filter_map(column => column))
  var order = List<Size>(), slots_seen = Size(0)
  for input in step.inputs {
    if input is :constant(value) {
      order.push(inputs.width())
      inputs.add(Values.only(value))
    } else {
      order.push(slots_seen)
      slots_seen += 1
    }
  }

  inputs.select(order)
}

// Says where each column of the next state is, in a world that has been joined to an outcome.
fn columns_after(state: State, planned: PlannedStep, first_output: Size) -> List<Size> {
  outputs = planned.step.outputs.filter(slot => planned.after.has(slot))
  planned.after.map(slot => {
    if outputs.find(slot) is some(at) { Size(first_output + at) } else { state.column(slot) }
  }) + state.kept_columns()
}

// Returns worlds that have the kept inputs, and then the outputs that are needed later.
fn Analysis.outcomes(
  edit self,
  function: Size,
  planned: PlannedStep,
  inputs: World,
  kept: [Size],
) -> List<World> {
  step = planned.step
  needed = positions(0, step.outputs.size).filter(at => { planned.after.has(step.outputs[at]) })

  kinds = @whole.functions[function].slots
  var extended = inputs
  done: List<World> = match step.action {
    :assign => {
      for at in 0..step.inputs.size { extended.add_copy(at) }
      [extended]
    }
    :unknown(origin) => {
      extended.add(kinds[step.outputs[0]].anything(origin))
      [extended]
    }
    :compute(operation, origin) => {
      operations.compute(operation, inputs, kinds[step.outputs[0]], origin, edit @findings.texts)
    }
    :assume(comparison) => comparisons.assume(comparison, inputs)
    :load(cell) => {
      extended.add(@cells.load(:declared(cell), @whole.cells[cell]))
      if extended.values(0).is_empty() { [] } else { [extended] }
    }
    :store(cell) => {
      @cells.store(:declared(cell), @whole.cells[cell], inputs.values(0))
      [extended]
    }
    :look_up => tables.look_up(inputs, step.outputs.size - 1, @whole, edit @cells)
    :record(recorder) => {
      has_set = step.inputs.last() is some(:slot(slot)) and kinds[slot] is :label_set
      calls = Calls { world: inputs, keys: if has_set { [:any_key] } else { [] } }
      @findings.recorded.get_or_insert(recorder, []).push(calls)
      [extended]
    }
    :call(callee) => {
      columns = positions(step.outputs.size, kept.size) + needed
      returned = @call(Context { function: callee, arguments: inputs, kept })
      return returned.map(world => world.select(columns))
    }
  }

  columns = kept + needed.map(at => Size(step.inputs.size + at))
  done.map(world => world.select(columns))
}

// Returns worlds that have the results, and then the kept arguments.
fn Analysis.call(edit self, context: Context) -> List<World> {
  if @summaries.get(context) is some(returned) { return returned }
  if @stack.has(context.function) { return @call_pooled(context) }
  if @stack.size >= max_call_depth
      or @context_counts.get_or_insert(context.function, 0) >= @limits.contexts {
    @findings.blurred.add(context.function)
    return @call_pooled(context)
  }

  @context_counts.increment(context.function)
  returned = @enter(context)
  @summaries[context] = returned
  returned
}

fn Analysis.enter(edit self, context: Context) -> List<World> {
  @stack.push(context.function)
  returned = @run(context)
  _ = @stack.pop()
  returned
}

// All of a function's pooled calls share one run, by way of cells. That ends any recursion, but
// forgets which arguments and results go together.
fn Analysis.call_pooled(edit self, context: Context) -> List<World> {
  function = @whole.functions[context.function]
  @pooled.push_unique(context.function)
  @store_slots(context.function, 0, [context.arguments])
  var results =
    @load_slots(context.function, function.parameter_count, function.result_count) else return []
  for position in context.kept { results.add(context.arguments.values(position)) }
  [results]
}

fn Analysis.run_pooled(edit self, index: Size) {
  parameter_count = @whole.functions[index].parameter_count
  arguments = @load_slots(index, 0, parameter_count) else panic("a pooled function has been called")
  returned = @enter(Context { function: index, arguments, kept: [] })
  @store_slots(index, parameter_count, returned)
}

fn Analysis.store_slots(edit self, function: Size, first: Slot, stored: [World]) {
  for world in stored {
    for column in 0..world.width() {
      slot = first + column
      @cells.store(
        :slot(function, slot),
        @whole.functions[function].cell_for(slot),
        world.values(column),
      )
    }
  }
}

// Returns none if nothing has been stored yet.
fn Analysis.load_slots(edit self, function: Size, first: Slot, count: Size) -> World? {
  var world = World.of([])
  for slot in positions(first, count) {
    values = @cells.load(:slot(function, slot), @whole.functions[function].cell_for(slot))
    if values.is_empty() { return none }
    world.add(values)
  }

  world
}
