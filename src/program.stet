// The small language that a Go package is turned into. It has no structs, closures or statements,
// only steps on slots that hold one value each. It can do all that the Go code can, and where it
// doesn't follow Go exactly, it does more: a value is unknown, or either branch is taken.
import ./values { Origin, Range, Values }

// A Bool is a number from 0 to 1. Any other type is a reference, which is 0 if it's nil. A label
// set has parts, as frames.stet explains, and the constant 0 is an empty one.
pub type Kind =
  | text
  | reference
  | number(Range)
  | label_set
  | first_items(Size)  // a list that's a set of just this many items, which are never paired up

pub type Slot = Size
pub type Operand = slot(Slot) | constant(i128)

// Only numbers are ordered.
pub type Comparison = equal | not_equal | less | at_most

pub type Operation =
  | add
  | subtract
  | multiply
  | divide
  | remainder
  | bit_and
  | convert
  | concatenate
  | slice
  | length
  | decimal
  | lower_case
  | upper_case
  | trim_space
  | has_prefix
  | has_suffix
  | contains

// Each of these gives a label set.
pub type Change =
  | list            // The inputs are its items, or a map's keys and values in turn.
  | pair            // The input is a list, whose first items become entries.
  | put             // The inputs are a map, a key and a value.
  | delete          // The inputs are a map and a key.
  | overlay         // The inputs are two maps, and the second's entries win.
  | append(Origin)  // The inputs are two lists. The origin is for when they can't be joined.

pub type Action =
  | assign           // Copies each input to its output, all at once.
  | unknown(Origin)  // The output may be anything of its kind.
  | compute(Operation, Origin)
  | assume(Comparison)  // The path goes on only if this holds of the two inputs.
  | load(Size)          // The output is any value of the cell at this position.
  | store(Size)
  | change(Change)
  // Gives 0 if the list is lost by then, or else 1 and the item, which may be missing.
  | item_at(Size)
  | look_up       // See tables.stet.
  | call(Size)    // Calls the function at this position.
  | record(Size)  // The inputs are texts, and then any set, for the recorder at this position.

pub data Step { action: Action, inputs: List<Operand>, outputs: List<Slot> }

pub fn Step.input_slots(self) -> List<Slot> {
  @inputs.filter_map(input => if input is :slot(slot) { slot } else { none })
}

// Any of the next blocks may follow, and one that doesn't come later starts a loop. With none, the
// function never returns from here, unless this is its last block, which has no steps.
pub data Block { steps: List<Step>, next: List<Size> }

// The parameters have the first slots, and the results have the next.
pub data Function {
  name: Text,
  origin: Origin,       // for a value that grows without end here
  crowded: Origin = 0,  // for a label set that has too many keys here
  slots: List<Kind>,
  parameter_count: Size,
  result_count: Size,
  passed_on: List<Slot> = [],  // the parameters that its recursion passes back unchanged, if any
  blocks: List<Block>,
}

// What a cell holds before anything is stored. It's unknown if code that can't be seen may set it.
pub type Start = empty | zero | unknown

// `origin` is for a value that's unknown from the start, or that grows without end.
pub data Cell { kind: Kind, starts: Start, origin: Origin }

// A wrapper may answer its own call of an interface's method, with the arguments that it was given.
pub fn Function.is_wrapper(self) -> Bool { not @passed_on.is_empty() }

pub fn Function.cell_for(self, slot: Slot) -> Cell {
  Cell { kind: @slots[slot], starts: :empty, origin: @origin }
}

// A map, a slice or an array that's never changed. A row has an item for each part of a struct.
pub data Table { rows: List<Row> }
pub data Row { key: i128, items: List<Item> }
pub type Item = constant(i128) | cell(Size)

// The references that aren't nil: one for every object that isn't followed, and then the tables.
pub const some_object = 1
pub const first_table = 2

// The first function does all that the package's own start-up and its callers could do. A text is
// a position in `texts`, and the first of those is empty, so 0 is the zero value of every kind.
pub data Program {
  functions: List<Function>,
  cells: List<Cell>,
  tables: List<Table>,
  texts: List<List<u8>>,
  origins: List<Text>,
  public_recorders: List<Text>,  // those that other packages can call
  left_out: List<Text> = [],     // the source files that this build doesn't use
  blurred: List<Size> = [],      // the functions that got too many counters to keep apart
}

pub fn Program.table_cells(self) -> List<Size> {
  items = @tables.flat_map(table => table.rows.flat_map(row => row.items))
  items.filter_map(item => if item is :cell(cell) { cell } else { none })
}

// No text or object is ever given this id, so only unknown values include it.
pub const last_id: i128 = 1 << 64

pub fn Kind.is_set(self) -> Bool { self is :label_set | :first_items(_) }

pub fn Kind.range(self) -> Range {
  if self is :number(range) { range } else { Range { low: 0, high: last_id } }
}

pub spec fn Kind.allows(self, value: i128) -> Bool {
  if self is :number(range) { range.low <= value <= range.high } else { 0 <= value <= last_id }
}

pub fn Kind.anything(self, origin: Origin) -> Values {
  claim every value: i128 { result.holds(value) == @allows(value) }

  Values.between(@range().low, @range().high, origin)
}

pub fn has_unknown_text(texts: Values) -> Bool { texts.has(last_id) }
