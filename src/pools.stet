// A call that's recursive, or past a limit, isn't run by itself. It joins a pool, whose calls share
// one run by way of cells. That ends any recursion, but forgets which arguments and results go
// together.
import ./frames { Frame }
import ./program { Function, Slot }

// An ordinary pool takes any call of its function, and all of the arguments go in cells. A
// wrapper's takes just the calls that pass on these arguments, so no other call's mix with them.
pub type Members = ordinary | wrapper(passed_on: Frame)

pub data Pool { function: Size, members: Members }

// Returns the parameters whose arguments go in cells.
pub fn Pool.shared_slots(self, function: Function) -> List<Slot> {
  parameters: List<Slot> = List.filled_by(function.parameter_count, slot => slot)
  match @members {
    :ordinary => parameters
    :wrapper(_) => parameters.filter(slot => not function.passed_on.has(slot))
  }
}

// The run of a wrapper's pool may make another, with values from cells that are still growing. A
// pool's depth is the number of wrappers' pools in the chain that ends with it.
type Depth = Size

const max_depth = 4

// The pools of one round, in the order that they were made.
pub type Pools {
  depths: Map<Pool, Depth> = Map(),
  started_count: Size = 0,
  running_depth: Depth = 0,
}

pub fn Pools.new() -> Pools { Pools {} }

pub fn Pools.has(self, pool: Pool) -> Bool { @depths.has(pool) }

pub fn Pools.may_add_wrapper(self) -> Bool { @running_depth < max_depth }

// A pool that's there already keeps its depth.
pub fn Pools.add(edit self, pool: Pool) {
  depth = match pool.members {
    :ordinary => 0
    :wrapper(_) => @running_depth + 1
  }

  _ = @depths.get_or_insert(pool, depth)
}

// Returns a pool that has yet to run. Those that are added from now on come from its run.
pub fn Pools.start_next(edit self) -> Pool? {
  position = @started_count
  if position == @depths.size { return none }
  @started_count += 1
  @running_depth = @depths.value_at(position)
  copy @depths.key_at(position)
}
