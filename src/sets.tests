// Draws steps on label sets, follows every path through them on plain lists, and compares what's
// recorded with what the analysis finds.
import random { Rng }
import ./flow { Calls, Limits }
import ./program { Block, Function, Operand, Program, Step }

// There are two slots of each of these kinds.
const text_slot = 0
const map_slot = 2
const list_slot = 4
const words: List<Text> = ["", "a", "b", "c"]

// A text is one number, and a set is its keys and values in turn.
type Slots = List<List<i128>>

// An ordinary label, and then each word's value as a key.
type Series = List<i128>

fn draw_text(edit rng: Rng) -> Operand {
  if rng.below(2) == 0 { :slot(text_slot + rng.below(2)) } else { :constant(rng.below(words.size)) }
}

fn changing(how: Change, inputs: [Operand], output: Size) -> Step {
  Step { action: :change(how), inputs, outputs: [output] }
}

fn draw_step(edit rng: Rng) -> Step {
  (a, b) = (draw_text(edit rng), draw_text(edit rng))
  (first, second) = (Size(rng.below(2)), Size(rng.below(2)))
  (map, list) = (Size(map_slot + first), Size(list_slot + first))
  match rng.below(11) {
    0 | 1 => Step { action: :assign, inputs: [a], outputs: [text_slot + first] }
    2 => Step { action: :assign, inputs: [:slot(map_slot + second)], outputs: [map] }
    3 | 4 => changing(:put, [:slot(map), a, b], map)
    5 => changing(:delete, [:slot(map), a], map)
    6 => changing(:overlay, [:slot(map), :slot(map_slot + second)], map)
    7 | 8 => changing(:list, List.filled_by(rng.below(5), _ => draw_text(edit rng)), list)
    9 => changing(:append(0), [:slot(list), :slot(list_slot + second)], list_slot + rng.below(2))
    else => Step { action: :record(0), inputs: [a, :slot(map_slot + rng.below(4))], outputs: [] }
  }
}

// Each block has one step, and some may skip the next.
fn draw_blocks(edit rng: Rng) -> List<Block> {
  setup = Step {
    action: :assign,
    inputs: List.filled(6, Operand.constant(0)),
    outputs: [0, 1, 2, 3, 4, 5],
  }

  ending = List.filled_by(4, at => {
    Step { action: :record(0), inputs: [:slot(text_slot), :slot(map_slot + at)], outputs: [] }
  })

  var blocks: List<Block> = [Block { steps: [setup], next: [1] }]
  for at in 1..20 {
    next: List<Size> = if at < 19 and rng.below(3) == 0 { [at + 1, at + 2] } else { [at + 1] }
    blocks.push(Block { steps: [draw_step(edit rng)], next })
  }

  blocks + [Block { steps: ending, next: [21] }, Block { steps: [], next: [] }]
}

fn plain_step(step: Step, edit slots: Slots, edit seen: Set<Series>) {
  inputs: Slots = step.inputs.map(input => match input {
    :slot(slot) => copy slots[slot]
    :constant(value) => [value]
  })

  match step.action {
    :assign => for at, slot in step.outputs {
      slots[slot] = if slot >= map_slot and step.inputs[at] is :constant(_) {
        []
      } else {
        inputs[at]
      }
    }
    :change(:delete) => {
      slots[step.outputs[0]] =
        inputs[0].chunks(2).filter(pair => pair[0] != inputs[1][0]).flat_map(pair => copy pair)
    }
    :change(_) => slots[step.outputs[0]] = inputs.flatten()
    else => {
      var series = inputs[0] + List.filled(words.size, i128(absent))
      for pair in inputs[1].chunks(2) { series[1 + Int(pair[0])] = pair.get(1) else 0 }
      seen.add(series)
    }
  }
}

fn follow(blocks: [Block], at: Size, take slots: Slots, edit seen: Set<Series>) {
  for step in blocks[at].steps { plain_step(step, edit slots, edit seen) }
  for next in blocks[at].next { follow(blocks, next, slots, edit seen) }
}

// Returns none if the calls may have any key.
fn series_of(calls: Calls) -> List<Series>? {
  if calls.keys.has(:any_key) { return none }
  var picks: List<World> = [calls.world]
  for column in 0..calls.world.width() { picks = worlds.split_all(picks, column) }
  picks.map(pick => {
    values: Series = words.map(word => {
      if calls.keys.find(:named(word.bytes)) is some(at) { pick.only_value(1 + at) } else { absent }
    })

    [pick.only_value(0)] + values
  })
}

// Returns what's really recorded, and what's found, which is none if a list was lost.
fn compare(seed: Int, limits: Limits) -> (Set<Series>, Set<Series>?) {
  var rng = random.new(seed), real = Set<Series>(), found = Set<Series>()
  blocks = draw_blocks(edit rng)
  follow(blocks, 0, List.filled(6, List<i128>()), edit real)
  slots = List.filled(2, Kind.text) + List.filled(4, Kind.label_set)
  whole = Program {
    functions: [
      Function { name: "drawn", origin: 0, slots, parameter_count: 0, result_count: 0, blocks },
    ],
    cells: [],
    tables: [],
    texts: words.map(word => copy word.bytes),
    origins: ["drawn"],
    public_recorders: [],
  }

  for calls in flow.analyze(whole, limits).recorded[0] {
    found.extend(series_of(calls) else return (real, none))
  }

  (real, found)
}

test "the analysis finds exactly the series that the paths record" (seed: u32) {
  (real, found) = compare(seed, Limits {})
  if found is some(series) { expect series == real }
}

test "under tight limits, the analysis still finds every series that the paths record" (seed: u32) {
  (real, found) = compare(seed, Limits { worlds: each(1, 3) })
  if found is some(series) { expect series.has_all(real) }
}

// That takes a list that ends with a key, and one that was paired up before it's appended.
test "few of the drawn programs lose a list" {
  expect List.filled_by(200, seed => compare(seed, Limits {}).1).count(found => found is none) < 20
}
