// Runs a function once for each different call, or else pools the call, as pools.stet explains.
part of flow

// A deeper call is pooled, so that the stack here can't overflow.
const max_call_depth = 500

// Each call of a sink may go through its wrapper, which so gets this many times the usual contexts.
const wrapper_share = 16

// Returns worlds that have the results, and then the kept arguments.
fn Analysis.call(edit self, context: Context) -> Frame {
  if @summaries.get(context) is some(returned) { return returned }
  if @stack.has(context.function) { return @call_pooled(context) }
  if @stack.size >= max_call_depth or not @add_context(context.function) {
    @findings.blurred.add(context.function)
    return @call_pooled(context)
  }

  returned = @enter(context)
  @summaries[context] = returned
  returned
}

// Returns false if the function has had as many as it may.
fn Analysis.add_context(edit self, function: Size) -> Bool {
  share = if @whole.functions[function].is_wrapper() { wrapper_share } else { 1 }
  if @context_counts.get_or_insert(function, 0) >= share * @limits.contexts { return false }
  @context_counts.increment(function)
  true
}

fn Analysis.enter(edit self, context: Context) -> Frame {
  @stack.push(context.function)
  returned = @run(context)
  _ = @stack.pop()
  returned
}

// Adds the arguments to a pool's, and returns the results that its runs have had so far.
fn Analysis.call_pooled(edit self, context: Context) -> Frame {
  function = @whole.functions[context.function]
  pool = @pool_for(context)
  @pools.add(pool)
  shared = pool.shared_slots(function)
  @store_slots(context.function, shared, context.arguments.select(shared))
  results = positions(function.parameter_count, function.result_count)
  kept = context.kept.map(position => copy context.arguments.worlds[0].values(position))
  @load_slots(context.function, results, kept) else Frame {}
}

// A wrapper's call goes in the ordinary pool if the limits leave no room for one of its own.
fn Analysis.pool_for(edit self, context: Context) -> Pool {
  function = @whole.functions[context.function]
  ordinary = Pool { function: context.function, members: :ordinary }
  if not function.is_wrapper() { return ordinary }

  own = Pool { ..ordinary, members: :wrapper(context.arguments.select(function.passed_on)) }
  if @pools.has(own) { return own }
  if not @pools.may_add_wrapper() { return ordinary }
  if @add_context(context.function) { return own }
  @findings.blurred.add(context.function)
  ordinary
}

fn Analysis.run_pool(edit self, pool: Pool) {
  function = @whole.functions[pool.function]
  shared = pool.shared_slots(function)
  loaded = @load_slots(pool.function, shared, []) else panic("a pooled function has been called")
  arguments = match pool.members {
    :ordinary => loaded
    :wrapper(passed_on) => in_slot_order(passed_on, loaded, function.passed_on, shared)
  }

  returned = @enter(Context { function: pool.function, arguments, kept: [] })
  @store_slots(pool.function, positions(function.parameter_count, function.result_count), returned)
}

// Joins two frames of one world each, which between them have all of a function's parameters.
fn in_slot_order(first: Frame, second: Frame, first_slots: [Slot], second_slots: [Slot]) -> Frame {
  width = first.worlds[0].width()
  both = Frame {
    places: first.places + frames.shifted(second.places, width),
    worlds: [first.worlds[0].joined([], second.worlds[0])],
  }

  columns: List<Size> = positions(0, first_slots.size + second_slots.size).map(slot => {
    first_slots.find(slot) else (width + (second_slots.find(slot) else panic("one has each slot")))
  })

  both.select(columns)
}

fn Analysis.store_slots(edit self, function: Size, slots: [Slot], stored: Frame) {
  for world in stored.worlds {
    for column, slot in slots {
      cell = @whole.functions[function].cell_for(slot)
      values = if cell.kind.is_set() {
        @stored.id((Frame { places: copy stored.places, worlds: [copy world] }).select([column]))
      } else {
        copy world.values(column)
      }

      @cells.store(:slot(function, slot), cell, values)
    }
  }
}

// Returns one world, with the slots and then `more`. It's none if nothing has been stored yet.
fn Analysis.load_slots(edit self, function: Size, slots: [Slot], more: [Values]) -> Frame? {
  var columns = List<Values>(), places = List<Place>(), parts = List<Values>()
  for owner, slot in slots {
    cell = @whole.functions[function].cell_for(slot)
    values = @cells.load(:slot(function, slot), cell)
    if values.is_empty() { return none }
    if not cell.kind.is_set() {
      columns.push(values)
      continue
    }

    frame = @tidy(function, @stored.find(values, cell.origin), @limits.worlds)
    var state = State { function, slots: [slot], kept_count: 0, frame }
    @pair_up(edit state, [slot])
    columns.push(Values.only(0))
    for place in state.frame.places {
      places.push(Place { owner, part: place.part, column: slots.size + more.size + parts.size })
      parts.push(worlds.hull(state.frame.worlds, place.column))
    }
  }

  Frame { places, worlds: [World.of(columns + more + parts)] }
}
