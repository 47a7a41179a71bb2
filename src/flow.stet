// Runs a program on sets of values, to find every combination that may reach each recorder. This
// file has the rounds, the limits and the state that its parts share.
part flow/blocks, flow/calls, flow/pairing, flow/steps

import ./cells { Cells }
import ./comparisons
import ./frames { Frame, Place }
import ./labels { LabelName }
import ./loops
import ./operations
import ./pools { Pool, Pools }
import ./program { Kind, Program, Slot, Step }
import ./pruning { Plan, PlannedStep }
import ./sets
import ./simplify
import ./stored_sets { StoredSets }
import ./tables
import ./texts { Texts }
import ./values { Values }
import ./worlds { World }

// Past these limits, less is remembered about which values occur together. That can raise a
// ceiling, but never lower it.
pub data Limits {
  worlds: Size = 4096,     // at one point in a function
  contexts: Size = 4096,   // different calls of one function
  work: Int? = 5_000_000,  // columns of worlds that are made, before the analysis starts again
}

data TooMuchWork {}

// Calls of a recorder. The world has a column for any name that's passed, for each ordinary label,
// and then for each of these keys.
pub data Calls { world: World, keys: List<LabelName> = [] }

pub data Findings {
  recorded: Map<Size, List<Calls>> = Map(),  // by the recorder's position in the list
  texts: Texts,
  blurred: Set<Size> = Set(),  // the functions that met a limit
  is_simplified: Bool = false,
}

// A function's arguments, and the positions of those that its caller goes on using. A helper such
// as isKnown(device) has to report what it learns about those, along with its results.
data Context { function: Size, arguments: Frame, kept: List<Size> }

type Analysis {
  whole: read Program,
  plans: [Plan],
  limits: Limits,
  findings: Findings,
  cells: Cells,
  stored: StoredSets,
  work: Int,
  summaries: Map<Context, Frame> = Map(),
  context_counts: Map<Size, Int> = Map(),
  stack: List<Size> = [],
  pools: Pools = Pools(),
}

// The worlds at a point in a function. They have a column for each of the slots, then one for each
// kept argument, and then those for the parts of label sets.
data State { function: Size, slots: List<Slot>, kept_count: Size, frame: Frame }

// Work is counted and not timed, so that a package gets the same answer on every machine.
pub fn analyze(whole: Program, limits: Limits = Limits {}) -> Findings {
  if attempt(whole, limits) is some(findings) { return findings }
  simpler = simplify.without_arithmetic(whole)
  more = Limits { ..limits, work: limits.work.map(work => 4 * work) }
  findings = attempt(simpler, more)
    else attempt(simpler, Limits { worlds: 16, contexts: 16, work: none })
    else panic("the last attempt has no limit on its work")

  Findings { ..findings, is_simplified: true }
}

fn attempt(whole: Program, limits: Limits) -> Findings? {
  run_rounds(whole, limits) catch TooMuchWork(_) { none }
}

// Runs the program in rounds, until one has read each cell's final values. Only that round counts.
fn run_rounds(whole: Program, limits: Limits) -> Findings {
  plans = pruning.plan(whole)
  var cells = Cells(), stored = StoredSets(), texts = Texts.of(whole.texts), work = 0
  loop {
    var analysis = Analysis {
      whole,
      plans,
      limits,
      cells,
      stored,
      work,
      findings: Findings { texts, blurred: Set.of(whole.blurred) },
    }

    _ = analysis.enter(Context {
      function: 0,
      arguments: Frame { worlds: [World.of([])] },
      kept: [],
    })

    // One pool's run may add another.
    while analysis.pools.start_next() is some(pool) { analysis.run_pool(pool) }

    if not analysis.cells.end_round() { return analysis.findings }
    cells = analysis.cells
    stored = analysis.stored
    work = analysis.work
    texts = analysis.findings.texts
  }
}

fn State.column(self, slot: Slot) -> Size {
  @slots.find(slot) else panic("a slot that's read is in the plan")
}

fn State.kept_columns(self) -> List<Size> { positions(@slots.size, @kept_count) }

fn positions(first: Size, count: Size) -> List<Size> { List.filled_by(count, at => first + at) }

fn Analysis.spend(edit self, made: [World]) {
  @work += made.sum(world => world.width() + 1)
  if @limits.work is some(limit) and @work > limit { fail TooMuchWork {} }
}

fn Analysis.tidy(edit self, function: Size, take untidy: List<Frame>, limit: Size) -> Frame {
  Frame { places, worlds: joined } = frames.join(untidy, @whole.functions[function].crowded)
  @spend(joined)
  merged = worlds.merge(joined)
  if merged.size <= limit { return Frame { places, worlds: merged } }
  @findings.blurred.add(function)
  Frame { places, worlds: worlds.shrink(merged, limit) }
}
