// Does one step, in all of the worlds at a point in a function.
part of flow

// What a step gives for some inputs. Once a world is joined to one, the next state is in `columns`.
data Outcomes { worlds: List<World>, columns: List<Size>, frame: Size }

// Does a step in every world. The step sees only its inputs, so worlds that agree on those share
// its outcomes.
fn Analysis.advance(edit self, edit state: State, planned: PlannedStep) {
  step = planned.step
  unchanged =
    planned.after.filter(slot => not step.outputs.has(slot)).map(slot => state.column(slot))
  (_, survivors) = frames.selection(state.frame.places, unchanged + state.kept_columns())
  input_columns: List<Size?> = step.inputs.map(input => {
    if input is :slot(slot) { state.column(slot) } else { none }
  })

  has_sets = (step.input_slots() + step.outputs.filter(slot => planned.after.has(slot))).any(
    slot => @whole.functions[state.function].slots[slot].is_set()
  )

  var known = Map<(List<Place>, World, List<Size>), Outcomes>()
  var advanced = Map<List<Place>, List<World>>()
  for world in state.frame.worlds {
    (places, read_columns) = with_parts(input_columns, state.frame.places, world)
    var kept = List<Size>(), kept_columns = List<Size>()
    for at, read_column in read_columns {
      column = read_column else continue

      // There's nothing to learn about one value, and a part that's a copy keeps worlds apart.
      if has_sets and world.values(column).size() == 1 { continue }
      if survivors.any(survivor => world.root(survivor) == world.root(column)) {
        kept.push(at)
        kept_columns.push(column)
      }
    }

    key = (places, inputs_of(step, read_columns, world), kept)
    edit outcomes = known.get_or_insert_by(key, () => {
      // Every world is paired with each outcome, so the product needs a limit too.
      limit = min(@limits.worlds, max(1, 4 * @limits.worlds / state.frame.worlds.size))
      given = Frame { places: copy key.0, worlds: [copy key.1] }
      found = @tidy(state.function, @outcomes(state.function, planned, given, key.2), limit)
      (moved, columns) = frames.selection(
        copy state.frame.places + frames.shifted(found.places, world.width()),
        columns_after(state, planned, world.width() + key.2.size),
      )

      Outcomes { worlds: found.worlds, columns, frame: advanced.position_or_insert(moved, []) }
    })

    for outcome in outcomes.worlds {
      advanced.value_at(outcomes.frame)
        .push(world.joined(kept_columns, outcome).select(outcomes.columns))
    }
  }

  untidy = advanced.into_list().map(((places, made)) => Frame { places, worlds: made })
  state.frame = @tidy(state.function, untidy, @limits.worlds)
  state.slots = planned.after
}

// Adds to a step's inputs the parts that their sets may have in this world, and says which they
// are.
fn with_parts(inputs: [Size?], places: [Place], world: World) -> (List<Place>, List<Size?>) {
  var added = List<Place>(), columns = copy inputs
  for owner, input in inputs {
    for place in places {
      if place.owner != input or frames.is_absent(world, place.column) { continue }
      added.push(Place { owner, part: place.part, column: columns.size })
      columns.push(place.column)
    }
  }

  (added, columns)
}

// Returns a world that has a column for each of the step's inputs, and then for their parts.
fn inputs_of(step: Step, read_columns: [Size?], world: World) -> World {
  var inputs = world.select(read_columns.filter_map(column => column))
  var order = List<Size>(), slots_seen = Size(0)
  for input in step.inputs {
    if input is :constant(value) {
      order.push(inputs.width())
      inputs.add(Values.only(value))
    } else {
      order.push(slots_seen)
      slots_seen += 1
    }
  }

  order.append(positions(slots_seen, read_columns.size - step.inputs.size))
  inputs.select(order)
}

// Says where each column of the next state is, in a world that has been joined to an outcome.
fn columns_after(state: State, planned: PlannedStep, first_output: Size) -> List<Size> {
  outputs = planned.step.outputs.filter(slot => planned.after.has(slot))
  planned.after.map(slot => {
    if outputs.find(slot) is some(at) { Size(first_output + at) } else { state.column(slot) }
  }) + state.kept_columns()
}

// Returns worlds that have the kept inputs, and then the outputs that are needed later.
fn Analysis.outcomes(
  edit self,
  function: Size,
  planned: PlannedStep,
  given: Frame,
  kept: [Size],
) -> List<Frame> {
  step = planned.step
  inputs = given.worlds[0]
  needed = positions(0, step.outputs.size).filter(at => { planned.after.has(step.outputs[at]) })

  kinds = @whole.functions[function].slots
  columns = kept + needed.map(at => Size(inputs.width() + at))
  var extended = inputs
  done: List<World> = match step.action {
    :assign => return [given.select(kept + needed)]
    :unknown(origin) if kinds[step.outputs[0]].is_set() => {
      return [sets.lost(given, origin).select(columns)]
    }
    :unknown(origin) => {
      extended.add(kinds[step.outputs[0]].anything(origin))
      [extended]
    }
    :compute(operation, origin) => {
      operations.compute(operation, inputs, kinds[step.outputs[0]], origin, edit @findings.texts)
    }
    :assume(comparison) => comparisons.assume(comparison, inputs)
    :load(cell) if @whole.cells[cell].kind.is_set() => {
      ids = @cells.load(:declared(cell), @whole.cells[cell])
      return @stored.find(ids, @whole.cells[cell].origin)
    }
    :load(cell) => {
      extended.add(@cells.load(:declared(cell), @whole.cells[cell]))
      if extended.values(0).is_empty() { [] } else { [extended] }
    }
    :store(cell) => {
      stored = if @whole.cells[cell].kind.is_set() {
        @stored.id(given)
      } else {
        copy inputs.values(0)
      }

      @cells.store(:declared(cell), @whole.cells[cell], stored)
      [extended]
    }
    :change(how) => {
      changed = sets.change(how, given, kinds[step.outputs[0]], @whole.functions[function].crowded)
      return changed.map(frame => frame.select(columns))
    }
    :item_at(position) => sets.item_at(given, position)
    :look_up => tables.look_up(inputs, step.outputs.size - 1, @whole, edit @cells)
    :record(recorder) => {
      calls: List<Calls> = if step.inputs.last() is some(:slot(slot))
          and kinds[slot] is :label_set {
        set_column = step.inputs.size - 1
        sets.closed(given, set_column, @whole.functions[function].crowded)
          .map(frame => @calls_with_set(frame, set_column))
      } else {
        [Calls { world: inputs }]
      }

      @findings.recorded.get_or_insert(recorder, []).append(calls)
      [extended]
    }
    :call(callee) => {
      returned = @call(Context { function: callee, arguments: given, kept })
      return [returned.select(positions(step.outputs.size, kept.size) + needed)]
    }
  }

  [Frame { worlds: done.map(world => world.select(columns)) }]
}

// Takes a recorder's inputs, the last of which is a set that has been closed.
fn Analysis.calls_with_set(self, inputs: Frame, set_column: Size) -> Calls {
  var columns = positions(0, set_column), keys = List<LabelName>()
  for place in inputs.places {
    keys.push(match place.part {
      :key(id) => :named(@findings.texts.text(id))
      :any_key | :rest => :any_key
      :item(_) => panic("a closed set has no items")
    })

    columns.push(place.column)
  }

  Calls { world: inputs.worlds[0].select(columns), keys }
}
