// Memory that several functions share, such as a package's variables. A cell has every value that's
// ever stored in it, in no order, so its readers are right however goroutines interleave.
import ./loops
import ./program { Cell }
import ./values { Values }

// A function that can't be followed separately for each call gets cells for its slots.
pub type Key = declared(Size) | slot(function: Size, slot: Size)

type Contents {
  cell: Cell,
  values: Values,
  before_round: Values,
  growth: Size = 0,
  was_read: Bool = false,
}

pub type Cells { contents: Map<Key, Contents> = Map(), is_stale: Bool = false }

pub fn Cells.new() -> Cells { Cells {} }

fn first_contents(cell: Cell) -> Contents {
  values = match cell.starts {
    :empty => Values.empty()
    :zero => Values.only(0)
    :unknown => cell.kind.anything(cell.origin)
  }

  Contents { cell, values, before_round: values }
}

pub fn Cells.load(edit self, key: Key, cell: Cell) -> Values {
  edit contents = @contents.get_or_insert_by(key, () => first_contents(cell))
  contents.was_read = true
  contents.values
}

pub fn Cells.store(edit self, key: Key, cell: Cell, values: Values) {
  edit contents = @contents.get_or_insert_by(key, () => first_contents(cell))
  if contents.values.has_all(values) { return }
  contents.values = Values.union_of([contents.values, values])
  if contents.was_read { @is_stale = true }
}

// Returns true if a cell grew after it was read, so that the program has to be run again.
pub fn Cells.end_round(edit self) -> Bool {
  for _, edit contents in @contents {
    if contents.values != contents.before_round {
      contents.growth += 1
      if contents.growth > loops.max_growth {
        Cell { kind, origin, .. } = contents.cell
        contents.values = loops.widen(contents.before_round, contents.values, kind, origin)
      }
    }

    contents.before_round = contents.values
    contents.was_read = false
  }

  replace(edit @is_stale, false)
}
