// Turns a list's items into keys and values, once their order is no longer worth keeping.
part of flow

// Lists are paired up once there are more worlds than this, or one has more items.
const max_unpaired_worlds = 16
const max_unpaired_items = 64

// A list keeps its items in order for as long as that's cheap, in case it's appended to one that
// ends with a key. Returns the slots whose lists have to be paired up before this step.
fn State.lists_to_pair(self, step: Step) -> List<Slot> {
  if @frame.places.is_empty() { return [] }
  if @frame.worlds.size > max_unpaired_worlds
      or @frame.places.any(place => place.part == :item(max_unpaired_items)) {
    return @slots
  }

  has_entries = step.inputs.last() is some(:slot(last))
    and @frame.parts_of(@column(last)).any(part => part is :key(_) | :any_key)
  match step.action {
    :record(_) | :change(:put | :delete | :overlay) => step.input_slots()
    :change(:append(_)) if has_entries => step.input_slots()
    else => []
  }
}

// Turns the items of any lists in these slots into entries, but for an odd one at the end.
fn Analysis.pair_up(edit self, edit state: State, slots: [Slot]) {
  for slot in slots {
    if @whole.functions[state.function].slots[slot] is not :label_set { continue }
    while state.frame.parts_of(state.column(slot)).has(:item(1)) {
      step = Step { action: :change(:pair), inputs: [:slot(slot)], outputs: [slot] }
      @advance(edit state, PlannedStep { step, after: copy state.slots })
    }
  }
}
