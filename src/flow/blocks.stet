// Chooses the order in which a function's blocks run, and brings its loops to an end.
part of flow

// The worlds that are waiting at a block, and whether any came from the end of a loop.
data Arrivals { frames: List<Frame> = [], is_turn: Bool = false }

data Loop { head: loops.Head, places: List<Place> }

// Returns the worlds in which the function returns, with its results and then the kept arguments.
fn Analysis.run(edit self, context: Context) -> Frame {
  blocks = @plans[context.function].blocks
  var waiting = List.filled(blocks.size, Arrivals {}), started = Map<Size, Loop>()
  waiting[0].frames.push(context.arguments.select(blocks[0].entry + context.kept))

  // The earliest block goes first, so a loop is finished before the code that follows it.
  var at = Size(0)
  while at < blocks.size - 1 {
    current = at
    block = blocks[current]
    at += 1
    if waiting[current].frames.is_empty() { continue }
    Arrivals { frames: arrived, is_turn } = replace(edit waiting[current], Arrivals {})
    var state = State {
      function: context.function,
      slots: block.entry,
      kept_count: context.kept.size,
      frame: @tidy(context.function, arrived, @limits.worlds),
    }

    if block.is_loop { @admit(edit state, edit started, current, is_turn) }
    for planned in block.steps {
      @pair_up(edit state, state.lists_to_pair(planned.step))
      @advance(edit state, planned)
    }

    if state.frame.worlds.is_empty() { continue }
    for next in block.next {
      columns = blocks[next].entry.map(slot => state.column(slot)) + state.kept_columns()
      waiting[next].frames.push(state.frame.select(columns))
      if next <= current { waiting[next].is_turn = true }
      at = min(at, next)
    }
  }

  @tidy(context.function, waiting[at].frames, @limits.worlds)
}

// Leaves the worlds that a loop's body has yet to run in. If a set has gained a part, the loop
// starts afresh. That comes to an end, since parts are limited and are never taken away here.
fn Analysis.admit(
  edit self,
  edit state: State,
  edit started: Map<Size, Loop>,
  block: Size,
  is_turn: Bool,
) {
  function = @whole.functions[state.function]
  @pair_up(edit state, copy state.slots)
  if state.frame.worlds.is_empty() { return }
  if started.get(block) is some(earlier) {
    state.frame = frames.join([state.frame], function.crowded, earlier.places)
    if state.frame.places != earlier.places { started.swap_remove(block) }
  }

  edit entered = started.get_or_insert_by(block, () => {
    var kinds: List<Kind?> = state.slots.map(slot => function.slots[slot])
    kinds.grow_by(state.kept_count, none)
    kinds.grow_by(state.frame.places.size, Kind.text)
    Loop { head: loops.Head(kinds), places: state.frame.places }
  })

  state.frame.worlds =
    entered.head.admit(state.frame.worlds, is_turn, function.origin, @limits.worlds)
  if entered.head.is_blurred { @findings.blurred.add(state.function) }
}
