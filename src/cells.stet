// Memory that several functions share, such as a package's variables. A cell has every value that's
// ever stored in it, in no order, so its readers are right however goroutines interleave.
import ./loops
import ./program { Cell }
import ./values { Values }

// A function that can't be followed separately for each call gets cells for its slots.
pub type Key = declared(Size) | slot(function: Size, slot: Size)

type Contents {
  cell: Cell,
  values: Values,
  before_round: Values,
  growth: Size = 0,
  was_read: Bool = false,
}

pub type Cells { contents: Map<Key, Contents> = Map(), is_stale: Bool = false }

pub fn Cells.new() -> Cells { Cells {} }

pub spec fn Cells.holds(self, key: Key, value: i128) -> Bool {
  @contents.get(key) is some(contents) and contents.values.holds(value)
}

pub spec fn Cells.keeps(self, before: Cells) -> Bool {
  every key: Key, value: i128 {
    if before.holds(key, value) { @holds(key, value) }
  }
}

// Whether a reader that was given these values has missed nothing, or else will get another round.
pub spec fn Cells.is_fair_to(self, key: Key, given: Values) -> Bool {
  @is_stale
    or (@contents.get(key) is some(contents) and contents.was_read and every value: i128 {
      if contents.values.holds(value) { given.holds(value) }
    })
}

fn first_contents(cell: Cell) -> Contents {
  claim every value: i128 {
    if cell.starts is :unknown and cell.kind.allows(value) or cell.starts is :zero and value == 0 {
      result.values.holds(value)
    }
  }

  values = match cell.starts {
    :empty => Values.empty()
    :zero => Values.only(0)
    :unknown => cell.kind.anything(cell.origin)
  }

  Contents { cell, values, before_round: values }
}

pub fn Cells.load(edit self, key: Key, cell: Cell) -> Values {
  claim every value: i128 { result.holds(value) == @holds(key, value) }
  claim @is_fair_to(key, result)
  claim @keeps(old self)
  claim every other: Key, given: Values {
    if (old self).is_fair_to(other, given) { @is_fair_to(other, given) }
  }

  edit contents = @contents.get_or_insert_by(key, () => first_contents(cell))
  contents.was_read = true
  contents.values
}

pub fn Cells.store(edit self, key: Key, cell: Cell, values: Values) {
  claim every value: i128 {
    if values.holds(value) { @holds(key, value) }
  }

  claim @keeps(old self)
  claim every other: Key, given: Values {
    if (old self).is_fair_to(other, given) { @is_fair_to(other, given) }
  }

  edit contents = @contents.get_or_insert_by(key, () => first_contents(cell))
  if contents.values.has_all(values) { return }
  contents.values = Values.union_of([contents.values, values])
  if contents.was_read { @is_stale = true }
}

// Returns true if a cell grew after it was read, so that the program has to be run again.
pub fn Cells.end_round(edit self) -> Bool {
  claim result == old @is_stale
  claim @keeps(old self)

  for _, edit contents in @contents {
    if contents.values != contents.before_round {
      contents.growth += 1
      if contents.growth > loops.max_growth {
        Cell { kind, origin, .. } = contents.cell
        contents.values = loops.widen(contents.before_round, contents.values, kind, origin)
      }
    }

    contents.before_round = contents.values
    contents.was_read = false
  }

  replace(edit @is_stale, false)
}
