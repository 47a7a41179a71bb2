// Runs a program on sets of values, to find every combination that may reach each recorder.
import ./cells { Cells }
import ./comparisons
import ./frames { Frame, Place }
import ./labels { LabelName }
import ./loops
import ./operations
import ./pools { Pool, Pools }
import ./program { Kind, Program, Slot, Step }
import ./pruning { Plan, PlannedStep }
import ./sets
import ./simplify
import ./stored_sets { StoredSets }
import ./tables
import ./texts { Texts }
import ./values { Values }
import ./worlds { World }

// Past these limits, less is remembered about which values occur together. That can raise a
// ceiling, but never lower it.
pub data Limits {
  worlds: Size = 4096,     // at one point in a function
  contexts: Size = 4096,   // different calls of one function
  work: Int? = 5_000_000,  // columns of worlds that are made, before the analysis starts again
}

data TooMuchWork {}

// A deeper call is pooled, so that the stack here can't overflow.
const max_call_depth = 500

// Each call of a sink may go through its wrapper, which so gets this many times the usual contexts.
const wrapper_share = 16

// Lists are paired up once there are more worlds than this, or one has more items.
const max_unpaired_worlds = 16
const max_unpaired_items = 64

// Calls of a recorder. The world has a column for any name that's passed, for each ordinary label,
// and then for each of these keys.
pub data Calls { world: World, keys: List<LabelName> = [] }

pub data Findings {
  recorded: Map<Size, List<Calls>> = Map(),  // by the recorder's position in the list
  texts: Texts,
  blurred: Set<Size> = Set(),  // the functions that met a limit
  is_simplified: Bool = false,
}

// A function's arguments, and the positions of those that its caller goes on using. A helper such
// as isKnown(device) has to report what it learns about those, along with its results.
data Context { function: Size, arguments: Frame, kept: List<Size> }

type Analysis {
  whole: read Program,
  plans: [Plan],
  limits: Limits,
  findings: Findings,
  cells: Cells,
  stored: StoredSets,
  work: Int,
  summaries: Map<Context, Frame> = Map(),
  context_counts: Map<Size, Int> = Map(),
  stack: List<Size> = [],
  pools: Pools = Pools(),
}

// The worlds at a point in a function. They have a column for each of the slots, then one for each
// kept argument, and then those for the parts of label sets.
data State { function: Size, slots: List<Slot>, kept_count: Size, frame: Frame }

// The worlds that are waiting at a block, and whether any came from the end of a loop.
data Arrivals { frames: List<Frame> = [], is_turn: Bool = false }

data Loop { head: loops.Head, places: List<Place> }

// Work is counted and not timed, so that a package gets the same answer on every machine.
pub fn analyze(whole: Program, limits: Limits = Limits {}) -> Findings {
  if attempt(whole, limits) is some(findings) { return findings }
  simpler = simplify.without_arithmetic(whole)
  more = Limits { ..limits, work: limits.work.map(work => 4 * work) }
  findings = attempt(simpler, more)
    else attempt(simpler, Limits { worlds: 16, contexts: 16, work: none })
    else panic("the last attempt has no limit on its work")

  Findings { ..findings, is_simplified: true }
}

fn attempt(whole: Program, limits: Limits) -> Findings? {
  run_rounds(whole, limits) catch TooMuchWork(_) { none }
}

// Runs the program in rounds, until one has read each cell's final values. Only that round counts.
fn run_rounds(whole: Program, limits: Limits) -> Findings {
  plans = pruning.plan(whole)
  var cells = Cells(), stored = StoredSets(), texts = Texts.of(whole.texts), work = 0
  loop {
    var analysis = Analysis {
      whole,
      plans,
      limits,
      cells,
      stored,
      work,
      findings: Findings { texts, blurred: Set.of(whole.blurred) },
    }

    _ = analysis.enter(Context {
      function: 0,
      arguments: Frame { worlds: [World.of([])] },
      kept: [],
    })

    // One pool's run may add another.
    while analysis.pools.start_next() is some(pool) { analysis.run_pool(pool) }

    if not analysis.cells.end_round() { return analysis.findings }
    cells = analysis.cells
    stored = analysis.stored
    work = analysis.work
    texts = analysis.findings.texts
  }
}

fn State.column(self, slot: Slot) -> Size {
  @slots.find(slot) else panic("a slot that's read is in the plan")
}

fn State.kept_columns(self) -> List<Size> { positions(@slots.size, @kept_count) }

fn positions(first: Size, count: Size) -> List<Size> { List.filled_by(count, at => first + at) }

// Returns the worlds in which the function returns, with its results and then the kept arguments.
fn Analysis.run(edit self, context: Context) -> Frame {
  blocks = @plans[context.function].blocks
  var waiting = List.filled(blocks.size, Arrivals {}), started = Map<Size, Loop>()
  waiting[0].frames.push(context.arguments.select(blocks[0].entry + context.kept))

  // The earliest block goes first, so a loop is finished before the code that follows it.
  var at = Size(0)
  while at < blocks.size - 1 {
    current = at
    block = blocks[current]
    at += 1
    if waiting[current].frames.is_empty() { continue }
    Arrivals { frames: arrived, is_turn } = replace(edit waiting[current], Arrivals {})
    var state = State {
      function: context.function,
      slots: block.entry,
      kept_count: context.kept.size,
      frame: @tidy(context.function, arrived, @limits.worlds),
    }

    if block.is_loop { @admit(edit state, edit started, current, is_turn) }
    for planned in block.steps {
      @pair_up(edit state, state.lists_to_pair(planned.step))
      @advance(edit state, planned)
    }

    if state.frame.worlds.is_empty() { continue }
    for next in block.next {
      columns = blocks[next].entry.map(slot => state.column(slot)) + state.kept_columns()
      waiting[next].frames.push(state.frame.select(columns))
      if next <= current { waiting[next].is_turn = true }
      at = min(at, next)
    }
  }

  @tidy(context.function, waiting[at].frames, @limits.worlds)
}

// Leaves the worlds that a loop's body has yet to run in. If a set has gained a part, the loop
// starts afresh. That comes to an end, since parts are limited and are never taken away here.
fn Analysis.admit(
  edit self,
  edit state: State,
  edit started: Map<Size, Loop>,
  block: Size,
  is_turn: Bool,
) {
  function = @whole.functions[state.function]
  @pair_up(edit state, copy state.slots)
  if state.frame.worlds.is_empty() { return }
  if started.get(block) is some(earlier) {
    state.frame = frames.join([state.frame], function.crowded, earlier.places)
    if state.frame.places != earlier.places { started.swap_remove(block) }
  }

  edit entered = started.get_or_insert_by(block, () => {
    var kinds: List<Kind?> = state.slots.map(slot => function.slots[slot])
    kinds.grow_by(state.kept_count, none)
    kinds.grow_by(state.frame.places.size, Kind.text)
    Loop { head: loops.Head(kinds), places: state.frame.places }
  })

  state.frame.worlds =
    entered.head.admit(state.frame.worlds, is_turn, function.origin, @limits.worlds)
  if entered.head.is_blurred { @findings.blurred.add(state.function) }
}

// A list keeps its items in order for as long as that's cheap, in case it's appended to one that
// ends with a key. Returns the slots whose lists have to be paired up before this step.
fn State.lists_to_pair(self, step: Step) -> List<Slot> {
  if @frame.places.is_empty() { return [] }
  if @frame.worlds.size > max_unpaired_worlds
      or @frame.places.any(place => place.part == :item(max_unpaired_items)) {
    return @slots
  }

  has_entries = step.inputs.last() is some(:slot(last))
    and @frame.parts_of(@column(last)).any(part => part is :key(_) | :any_key)
  match step.action {
    :record(_) | :change(:put | :delete | :overlay) => step.input_slots()
    :change(:append(_)) if has_entries => step.input_slots()
    else => []
  }
}

// Turns the items of any lists in these slots into entries, but for an odd one at the end.
fn Analysis.pair_up(edit self, edit state: State, slots: [Slot]) {
  for slot in slots {
    if @whole.functions[state.function].slots[slot] is not :label_set { continue }
    while state.frame.parts_of(state.column(slot)).has(:item(1)) {
      step = Step { action: :change(:pair), inputs: [:slot(slot)], outputs: [slot] }
      @advance(edit state, PlannedStep { step, after: copy state.slots })
    }
  }
}

fn Analysis.spend(edit self, made: [World]) {
  @work += made.sum(world => world.width() + 1)
  if @limits.work is some(limit) and @work > limit { fail TooMuchWork {} }
}

fn Analysis.tidy(edit self, function: Size, take untidy: List<Frame>, limit: Size) -> Frame {
  Frame { places, worlds: joined } = frames.join(untidy, @whole.functions[function].crowded)
  @spend(joined)
  merged = worlds.merge(joined)
  if merged.size <= limit { return Frame { places, worlds: merged } }
  @findings.blurred.add(function)
  Frame { places, worlds: worlds.shrink(merged, limit) }
}

// What a step gives for some inputs. Once a world is joined to one, the next state is in `columns`.
data Outcomes { worlds: List<World>, columns: List<Size>, frame: Size }

// Does a step in every world. The step sees only its inputs, so worlds that agree on those share
// its outcomes.
fn Analysis.advance(edit self, edit state: State, planned: PlannedStep) {
  step = planned.step
  unchanged =
    planned.after.filter(slot => not step.outputs.has(slot)).map(slot => state.column(slot))
  (_, survivors) = frames.selection(state.frame.places, unchanged + state.kept_columns())
  input_columns: List<Size?> = step.inputs.map(input => {
    if input is :slot(slot) { state.column(slot) } else { none }
  })

  has_sets = (step.input_slots() + step.outputs.filter(slot => planned.after.has(slot))).any(
    slot => @whole.functions[state.function].slots[slot].is_set()
  )

  var known = Map<(List<Place>, World, List<Size>), Outcomes>()
  var advanced = Map<List<Place>, List<World>>()
  for world in state.frame.worlds {
    (places, read_columns) = with_parts(input_columns, state.frame.places, world)
    var kept = List<Size>(), kept_columns = List<Size>()
    for at, read_column in read_columns {
      column = read_column else continue

      // There's nothing to learn about one value, and a part that's a copy keeps worlds apart.
      if has_sets and world.values(column).size() == 1 { continue }
      if survivors.any(survivor => world.root(survivor) == world.root(column)) {
        kept.push(at)
        kept_columns.push(column)
      }
    }

    key = (places, inputs_of(step, read_columns, world), kept)
    edit outcomes = known.get_or_insert_by(key, () => {
      // Every world is paired with each outcome, so the product needs a limit too.
      limit = min(@limits.worlds, max(1, 4 * @limits.worlds / state.frame.worlds.size))
      given = Frame { places: copy key.0, worlds: [copy key.1] }
      found = @tidy(state.function, @outcomes(state.function, planned, given, key.2), limit)
      (moved, columns) = frames.selection(
        copy state.frame.places + frames.shifted(found.places, world.width()),
        columns_after(state, planned, world.width() + key.2.size),
      )

      Outcomes { worlds: found.worlds, columns, frame: advanced.position_or_insert(moved, []) }
    })

    for outcome in outcomes.worlds {
      advanced.value_at(outcomes.frame)
        .push(world.joined(kept_columns, outcome).select(outcomes.columns))
    }
  }

  untidy = advanced.into_list().map(((places, made)) => Frame { places, worlds: made })
  state.frame = @tidy(state.function, untidy, @limits.worlds)
  state.slots = planned.after
}

// Adds to a step's inputs the parts that their sets may have in this world, and says which they
// are.
fn with_parts(inputs: [Size?], places: [Place], world: World) -> (List<Place>, List<Size?>) {
  var added = List<Place>(), columns = copy inputs
  for owner, input in inputs {
    for place in places {
      if place.owner != input or frames.is_absent(world, place.column) { continue }
      added.push(Place { owner, part: place.part, column: columns.size })
      columns.push(place.column)
    }
  }

  (added, columns)
}

// Returns a world that has a column for each of the step's inputs, and then for their parts.
fn inputs_of(step: Step, read_columns: [Size?], world: World) -> World {
  var inputs = world.select(read_columns.filter_map(column => column))
  var order = List<Size>(), slots_seen = Size(0)
  for input in step.inputs {
    if input is :constant(value) {
      order.push(inputs.width())
      inputs.add(Values.only(value))
    } else {
      order.push(slots_seen)
      slots_seen += 1
    }
  }

  order.append(positions(slots_seen, read_columns.size - step.inputs.size))
  inputs.select(order)
}

// Says where each column of the next state is, in a world that has been joined to an outcome.
fn columns_after(state: State, planned: PlannedStep, first_output: Size) -> List<Size> {
  outputs = planned.step.outputs.filter(slot => planned.after.has(slot))
  planned.after.map(slot => {
    if outputs.find(slot) is some(at) { Size(first_output + at) } else { state.column(slot) }
  }) + state.kept_columns()
}

// Returns worlds that have the kept inputs, and then the outputs that are needed later.
fn Analysis.outcomes(
  edit self,
  function: Size,
  planned: PlannedStep,
  given: Frame,
  kept: [Size],
) -> List<Frame> {
  step = planned.step
  inputs = given.worlds[0]
  needed = positions(0, step.outputs.size).filter(at => { planned.after.has(step.outputs[at]) })

  kinds = @whole.functions[function].slots
  columns = kept + needed.map(at => Size(inputs.width() + at))
  var extended = inputs
  done: List<World> = match step.action {
    :assign => return [given.select(kept + needed)]
    :unknown(origin) if kinds[step.outputs[0]].is_set() => {
      return [sets.lost(given, origin).select(columns)]
    }
    :unknown(origin) => {
      extended.add(kinds[step.outputs[0]].anything(origin))
      [extended]
    }
    :compute(operation, origin) => {
      operations.compute(operation, inputs, kinds[step.outputs[0]], origin, edit @findings.texts)
    }
    :assume(comparison) => comparisons.assume(comparison, inputs)
    :load(cell) if @whole.cells[cell].kind.is_set() => {
      ids = @cells.load(:declared(cell), @whole.cells[cell])
      return @stored.find(ids, @whole.cells[cell].origin)
    }
    :load(cell) => {
      extended.add(@cells.load(:declared(cell), @whole.cells[cell]))
      if extended.values(0).is_empty() { [] } else { [extended] }
    }
    :store(cell) => {
      stored = if @whole.cells[cell].kind.is_set() {
        @stored.id(given)
      } else {
        copy inputs.values(0)
      }

      @cells.store(:declared(cell), @whole.cells[cell], stored)
      [extended]
    }
    :change(how) => {
      changed = sets.change(how, given, kinds[step.outputs[0]], @whole.functions[function].crowded)
      return changed.map(frame => frame.select(columns))
    }
    :item_at(position) => sets.item_at(given, position)
    :look_up => tables.look_up(inputs, step.outputs.size - 1, @whole, edit @cells)
    :record(recorder) => {
      calls: List<Calls> = if step.inputs.last() is some(:slot(slot))
          and kinds[slot] is :label_set {
        set_column = step.inputs.size - 1
        sets.closed(given, set_column, @whole.functions[function].crowded)
          .map(frame => @calls_with_set(frame, set_column))
      } else {
        [Calls { world: inputs }]
      }

      @findings.recorded.get_or_insert(recorder, []).append(calls)
      [extended]
    }
    :call(callee) => {
      returned = @call(Context { function: callee, arguments: given, kept })
      return [returned.select(positions(step.outputs.size, kept.size) + needed)]
    }
  }

  [Frame { worlds: done.map(world => world.select(columns)) }]
}

// Takes a recorder's inputs, the last of which is a set that has been closed.
fn Analysis.calls_with_set(self, inputs: Frame, set_column: Size) -> Calls {
  var columns = positions(0, set_column), keys = List<LabelName>()
  for place in inputs.places {
    keys.push(match place.part {
      :key(id) => :named(@findings.texts.text(id))
      :any_key | :rest => :any_key
      :item(_) => panic("a closed set has no items")
    })

    columns.push(place.column)
  }

  Calls { world: inputs.worlds[0].select(columns), keys }
}

// Returns worlds that have the results, and then the kept arguments.
fn Analysis.call(edit self, context: Context) -> Frame {
  if @summaries.get(context) is some(returned) { return returned }
  if @stack.has(context.function) { return @call_pooled(context) }
  if @stack.size >= max_call_depth or not @add_context(context.function) {
    @findings.blurred.add(context.function)
    return @call_pooled(context)
  }

  returned = @enter(context)
  @summaries[context] = returned
  returned
}

// Returns false if the function has had as many as it may.
fn Analysis.add_context(edit self, function: Size) -> Bool {
  share = if @whole.functions[function].is_wrapper() { wrapper_share } else { 1 }
  if @context_counts.get_or_insert(function, 0) >= share * @limits.contexts { return false }
  @context_counts.increment(function)
  true
}

fn Analysis.enter(edit self, context: Context) -> Frame {
  @stack.push(context.function)
  returned = @run(context)
  _ = @stack.pop()
  returned
}

// Adds the arguments to a pool's, and returns the results that its runs have had so far.
fn Analysis.call_pooled(edit self, context: Context) -> Frame {
  function = @whole.functions[context.function]
  pool = @pool_for(context)
  @pools.add(pool)
  shared = pool.shared_slots(function)
  @store_slots(context.function, shared, context.arguments.select(shared))
  results = positions(function.parameter_count, function.result_count)
  kept = context.kept.map(position => copy context.arguments.worlds[0].values(position))
  @load_slots(context.function, results, kept) else Frame {}
}

// A wrapper's call goes in the ordinary pool if the limits leave no room for one of its own.
fn Analysis.pool_for(edit self, context: Context) -> Pool {
  function = @whole.functions[context.function]
  ordinary = Pool { function: context.function, members: :ordinary }
  if not function.is_wrapper() { return ordinary }

  own = Pool { ..ordinary, members: :wrapper(context.arguments.select(function.passed_on)) }
  if @pools.has(own) { return own }
  if not @pools.may_add_wrapper() { return ordinary }
  if @add_context(context.function) { return own }
  @findings.blurred.add(context.function)
  ordinary
}

fn Analysis.run_pool(edit self, pool: Pool) {
  function = @whole.functions[pool.function]
  shared = pool.shared_slots(function)
  loaded = @load_slots(pool.function, shared, []) else panic("a pooled function has been called")
  arguments = match pool.members {
    :ordinary => loaded
    :wrapper(passed_on) => in_slot_order(passed_on, loaded, function.passed_on, shared)
  }

  returned = @enter(Context { function: pool.function, arguments, kept: [] })
  @store_slots(pool.function, positions(function.parameter_count, function.result_count), returned)
}

// Joins two frames of one world each, which between them have all of a function's parameters.
fn in_slot_order(first: Frame, second: Frame, first_slots: [Slot], second_slots: [Slot]) -> Frame {
  width = first.worlds[0].width()
  both = Frame {
    places: first.places + frames.shifted(second.places, width),
    worlds: [first.worlds[0].joined([], second.worlds[0])],
  }

  columns: List<Size> = positions(0, first_slots.size + second_slots.size).map(slot => {
    first_slots.find(slot) else (width + (second_slots.find(slot) else panic("one has each slot")))
  })

  both.select(columns)
}

fn Analysis.store_slots(edit self, function: Size, slots: [Slot], stored: Frame) {
  for world in stored.worlds {
    for column, slot in slots {
      cell = @whole.functions[function].cell_for(slot)
      values = if cell.kind.is_set() {
        @stored.id((Frame { places: copy stored.places, worlds: [copy world] }).select([column]))
      } else {
        copy world.values(column)
      }

      @cells.store(:slot(function, slot), cell, values)
    }
  }
}

// Returns one world, with the slots and then `more`. It's none if nothing has been stored yet.
fn Analysis.load_slots(edit self, function: Size, slots: [Slot], more: [Values]) -> Frame? {
  var columns = List<Values>(), places = List<Place>(), parts = List<Values>()
  for owner, slot in slots {
    cell = @whole.functions[function].cell_for(slot)
    values = @cells.load(:slot(function, slot), cell)
    if values.is_empty() { return none }
    if not cell.kind.is_set() {
      columns.push(values)
      continue
    }

    frame = @tidy(function, @stored.find(values, cell.origin), @limits.worlds)
    var state = State { function, slots: [slot], kept_count: 0, frame }
    @pair_up(edit state, [slot])
    columns.push(Values.only(0))
    for place in state.frame.places {
      places.push(Place { owner, part: place.part, column: slots.size + more.size + parts.size })
      parts.push(worlds.hull(state.frame.worlds, place.column))
    }
  }

  Frame { places, worlds: [World.of(columns + more + parts)] }
}
