// A crane's lifting table, and the cautious way to read one.
import json { Json }
import ./units { Kilograms, Reach }

pub data Row is Json { reach: Reach, capacity: Kilograms }

// Each row reaches further than those before it, and lifts no more.
pub type LiftingTable { pub readonly rows: List<Row> }
  claim @rows.size > 0
  // allow(slow-guard): A table is typed in by hand, and has a dozen rows or so.
  claim every far in 0..@rows.size {
    every near in 0..far {
      @rows[near].reach < @rows[far].reach and @rows[near].capacity >= @rows[far].capacity
    }
  }

pub LiftingTable is Json

pub type TableError = empty | repeated(Reach) | rises(Reach)

// The rows may come in any order. A capacity that rises with the reach is refused, since it's most
// likely a typing mistake, and one that would let the crane be overloaded.
pub fn LiftingTable.new(entered: [Row]) -> LiftingTable {
  claim if succeeds { is_permutation(result.rows, entered) }

  rows = entered.sorted_by(row => row.reach.units)
  if rows.is_empty() { fail TableError.empty }
  for far in 0..rows.size {
    for near in 0..far {
      if rows[near].reach >= rows[far].reach { fail TableError.repeated(rows[far].reach) }
      if rows[near].capacity < rows[far].capacity { fail TableError.rises(rows[far].reach) }
    }
  }

  LiftingTable { rows }
}

// A table that's written out, as each row's reach and capacity.
pub fn table_of(rows: [(Reach, Kilograms)]) -> LiftingTable {
  LiftingTable(rows.map(((reach, capacity)) => Row { reach, capacity }))
}

// The row that an operator goes by. A reach between two rows takes the further one, and is never
// interpolated. Beyond the last row there's none.
pub fn LiftingTable.row_for(self, reach: Reach) -> Row? {
  claim (result is none) == @rows.all(row => row.reach < reach)
  claim if result is some(found) {
    @rows.has(found)
      and found.reach >= reach
      and @rows.all(row => row.reach < reach or row.reach >= found.reach)
  }

  @rows.first_where(row => row.reach >= reach)
}

pub fn LiftingTable.allows(self, weight: Kilograms, reach: Reach) -> Bool {
  // A lift is allowed just when some row vouches for that much weight, that far out.
  claim result == @rows.any(row => row.reach >= reach and row.capacity >= weight)

  // No row forbids an allowed lift, whether it's for that reach or for a shorter one.
  claim if result {
    every row in @rows {
      if row.reach <= reach { row.capacity >= weight }
    }
  }

  @row_for(reach) is some(row) and row.capacity >= weight
}

pub fn LiftingTable.longest_reach(self) -> Reach { @rows[@rows.size - 1].reach }
