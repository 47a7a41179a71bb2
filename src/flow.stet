// Runs a program on sets of values, to find every combination that may reach each recorder.
part flow/calls, flow/steps

import ./cells { Cells }
import ./comparisons
import ./frames { Frame, Place }
import ./labels { LabelName }
import ./loops
import ./operations
import ./pools { Pool, Pools }
import ./program { Kind, Program, Slot, Step }
import ./pruning { Plan, PlannedStep }
import ./sets
import ./simplify
import ./stored_sets { StoredSets }
import ./tables
import ./texts { Texts }
import ./values { Values }
import ./worlds { World }

// Past these limits, less is remembered about which values occur together. That can raise a
// ceiling, but never lower it.
pub data Limits {
  worlds: Size = 4096,     // at one point in a function
  contexts: Size = 4096,   // different calls of one function
  work: Int? = 5_000_000,  // columns of worlds that are made, before the analysis starts again
}

data TooMuchWork {}

// Lists are paired up once there are more worlds than this, or one has more items.
const max_unpaired_worlds = 16
const max_unpaired_items = 64

// Calls of a recorder. The world has a column for any name that's passed, for each ordinary label,
// and then for each of these keys.
pub data Calls { world: World, keys: List<LabelName> = [] }

pub data Findings {
  recorded: Map<Size, List<Calls>> = Map(),  // by the recorder's position in the list
  texts: Texts,
  blurred: Set<Size> = Set(),  // the functions that met a limit
  is_simplified: Bool = false,
}

// A function's arguments, and the positions of those that its caller goes on using. A helper such
// as isKnown(device) has to report what it learns about those, along with its results.
data Context { function: Size, arguments: Frame, kept: List<Size> }

type Analysis {
  whole: read Program,
  plans: [Plan],
  limits: Limits,
  findings: Findings,
  cells: Cells,
  stored: StoredSets,
  work: Int,
  summaries: Map<Context, Frame> = Map(),
  context_counts: Map<Size, Int> = Map(),
  stack: List<Size> = [],
  pools: Pools = Pools(),
}

// The worlds at a point in a function. They have a column for each of the slots, then one for each
// kept argument, and then those for the parts of label sets.
data State { function: Size, slots: List<Slot>, kept_count: Size, frame: Frame }

// The worlds that are waiting at a block, and whether any came from the end of a loop.
data Arrivals { frames: List<Frame> = [], is_turn: Bool = false }

data Loop { head: loops.Head, places: List<Place> }

// Work is counted and not timed, so that a package gets the same answer on every machine.
pub fn analyze(whole: Program, limits: Limits = Limits {}) -> Findings {
  if attempt(whole, limits) is some(findings) { return findings }
  simpler = simplify.without_arithmetic(whole)
  more = Limits { ..limits, work: limits.work.map(work => 4 * work) }
  findings = attempt(simpler, more)
    else attempt(simpler, Limits { worlds: 16, contexts: 16, work: none })
    else panic("the last attempt has no limit on its work")

  Findings { ..findings, is_simplified: true }
}

fn attempt(whole: Program, limits: Limits) -> Findings? {
  run_rounds(whole, limits) catch TooMuchWork(_) { none }
}

// Runs the program in rounds, until one has read each cell's final values. Only that round counts.
fn run_rounds(whole: Program, limits: Limits) -> Findings {
  plans = pruning.plan(whole)
  var cells = Cells(), stored = StoredSets(), texts = Texts.of(whole.texts), work = 0
  loop {
    var analysis = Analysis {
      whole,
      plans,
      limits,
      cells,
      stored,
      work,
      findings: Findings { texts, blurred: Set.of(whole.blurred) },
    }

    _ = analysis.enter(Context {
      function: 0,
      arguments: Frame { worlds: [World.of([])] },
      kept: [],
    })

    // One pool's run may add another.
    while analysis.pools.start_next() is some(pool) { analysis.run_pool(pool) }

    if not analysis.cells.end_round() { return analysis.findings }
    cells = analysis.cells
    stored = analysis.stored
    work = analysis.work
    texts = analysis.findings.texts
  }
}

fn State.column(self, slot: Slot) -> Size {
  @slots.find(slot) else panic("a slot that's read is in the plan")
}

fn State.kept_columns(self) -> List<Size> { positions(@slots.size, @kept_count) }

fn positions(first: Size, count: Size) -> List<Size> { List.filled_by(count, at => first + at) }

// Returns the worlds in which the function returns, with its results and then the kept arguments.
fn Analysis.run(edit self, context: Context) -> Frame {
  blocks = @plans[context.function].blocks
  var waiting = List.filled(blocks.size, Arrivals {}), started = Map<Size, Loop>()
  waiting[0].frames.push(context.arguments.select(blocks[0].entry + context.kept))

  // The earliest block goes first, so a loop is finished before the code that follows it.
  var at = Size(0)
  while at < blocks.size - 1 {
    current = at
    block = blocks[current]
    at += 1
    if waiting[current].frames.is_empty() { continue }
    Arrivals { frames: arrived, is_turn } = replace(edit waiting[current], Arrivals {})
    var state = State {
      function: context.function,
      slots: block.entry,
      kept_count: context.kept.size,
      frame: @tidy(context.function, arrived, @limits.worlds),
    }

    if block.is_loop { @admit(edit state, edit started, current, is_turn) }
    for planned in block.steps {
      @pair_up(edit state, state.lists_to_pair(planned.step))
      @advance(edit state, planned)
    }

    if state.frame.worlds.is_empty() { continue }
    for next in block.next {
      columns = blocks[next].entry.map(slot => state.column(slot)) + state.kept_columns()
      waiting[next].frames.push(state.frame.select(columns))
      if next <= current { waiting[next].is_turn = true }
      at = min(at, next)
    }
  }

  @tidy(context.function, waiting[at].frames, @limits.worlds)
}

// Leaves the worlds that a loop's body has yet to run in. If a set has gained a part, the loop
// starts afresh. That comes to an end, since parts are limited and are never taken away here.
fn Analysis.admit(
  edit self,
  edit state: State,
  edit started: Map<Size, Loop>,
  block: Size,
  is_turn: Bool,
) {
  function = @whole.functions[state.function]
  @pair_up(edit state, copy state.slots)
  if state.frame.worlds.is_empty() { return }
  if started.get(block) is some(earlier) {
    state.frame = frames.join([state.frame], function.crowded, earlier.places)
    if state.frame.places != earlier.places { started.swap_remove(block) }
  }

  edit entered = started.get_or_insert_by(block, () => {
    var kinds: List<Kind?> = state.slots.map(slot => function.slots[slot])
    kinds.grow_by(state.kept_count, none)
    kinds.grow_by(state.frame.places.size, Kind.text)
    Loop { head: loops.Head(kinds), places: state.frame.places }
  })

  state.frame.worlds =
    entered.head.admit(state.frame.worlds, is_turn, function.origin, @limits.worlds)
  if entered.head.is_blurred { @findings.blurred.add(state.function) }
}

// A list keeps its items in order for as long as that's cheap, in case it's appended to one that
// ends with a key. Returns the slots whose lists have to be paired up before this step.
fn State.lists_to_pair(self, step: Step) -> List<Slot> {
  if @frame.places.is_empty() { return [] }
  if @frame.worlds.size > max_unpaired_worlds
      or @frame.places.any(place => place.part == :item(max_unpaired_items)) {
    return @slots
  }

  has_entries = step.inputs.last() is some(:slot(last))
    and @frame.parts_of(@column(last)).any(part => part is :key(_) | :any_key)
  match step.action {
    :record(_) | :change(:put | :delete | :overlay) => step.input_slots()
    :change(:append(_)) if has_entries => step.input_slots()
    else => []
  }
}

// Turns the items of any lists in these slots into entries, but for an odd one at the end.
fn Analysis.pair_up(edit self, edit state: State, slots: [Slot]) {
  for slot in slots {
    if @whole.functions[state.function].slots[slot] is not :label_set { continue }
    while state.frame.parts_of(state.column(slot)).has(:item(1)) {
      step = Step { action: :change(:pair), inputs: [:slot(slot)], outputs: [slot] }
      @advance(edit state, PlannedStep { step, after: copy state.slots })
    }
  }
}

fn Analysis.spend(edit self, made: [World]) {
  @work += made.sum(world => world.width() + 1)
  if @limits.work is some(limit) and @work > limit { fail TooMuchWork {} }
}

fn Analysis.tidy(edit self, function: Size, take untidy: List<Frame>, limit: Size) -> Frame {
  Frame { places, worlds: joined } = frames.join(untidy, @whole.functions[function].crowded)
  @spend(joined)
  merged = worlds.merge(joined)
  if merged.size <= limit { return Frame { places, worlds: merged } }
  @findings.blurred.add(function)
  Frame { places, worlds: worlds.shrink(merged, limit) }
}
