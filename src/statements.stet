// The money for a whole stand, and how its species share the roads.
import ./cruise { TooLarge }
import ./units { Usd }

// What the mills would pay for sound wood, and each thing that comes off that.
pub data Statement {
  gross: Usd = 0,
  defects: Usd = 0,
  felling: Usd = 0,
  hauling: Usd = 0,
  margin: Usd = 0,
  roads: Usd = 0,
}

// Returns what the standing timber is worth. It's negative if it can't pay for the roads.
pub fn Statement.value(self) -> Usd {
  claim result.units == before_roads(self) - @roads.units

  @value_before_roads() - @roads
}

internal fn Statement.value_before_roads(self) -> Usd {
  claim result.units == before_roads(self)

  @gross - @defects - @felling - @hauling - @margin
}

pub spec fn before_roads(statement: Statement) -> Int {
  statement.gross.units
    - statement.defects.units
    - statement.felling.units
    - statement.hauling.units
    - statement.margin.units
}

// Adds up the species, and charges the roads in full, whatever shares the species have.
pub fn total_of(species: [Statement], roads: Usd) -> Statement fails TooLarge {
  claim if succeeds { result.roads == roads and adds_up(species, result) }
  claim if can_add_up(species) { succeeds }

  var total = Statement { roads }
  for each in species {
    total = Statement {
      gross: add(total.gross, each.gross),
      defects: add(total.defects, each.defects),
      felling: add(total.felling, each.felling),
      hauling: add(total.hauling, each.hauling),
      margin: add(total.margin, each.margin),
      roads,
    }
  }

  total
}

pub spec fn adds_up(species: [Statement], total: Statement) -> Bool {
  total.gross.units == species.sum(each => each.gross.units)
    and total.defects.units == species.sum(each => each.defects.units)
    and total.felling.units == species.sum(each => each.felling.units)
    and total.hauling.units == species.sum(each => each.hauling.units)
    and total.margin.units == species.sum(each => each.margin.units)
}

// Says that no line is negative, and that each line's sum can be held.
spec fn can_add_up(species: [Statement]) -> Bool {
  can_add(species, each => each.gross.units)
    and can_add(species, each => each.defects.units)
    and can_add(species, each => each.felling.units)
    and can_add(species, each => each.hauling.units)
    and can_add(species, each => each.margin.units)
}

spec fn can_add(species: [Statement], line_of: fn(Statement) -> Int) -> Bool {
  (every each in species { line_of(each) >= 0 })
    and species.sum(each => line_of(each)) <= Int.max_value()
}

fn add(a: Usd, b: Usd) -> Usd fails TooLarge { a.checked_add(b) else fail TooLarge {} }

// Shares the roads among the species, by their value before roads. If none has any value, none gets
// a share.
pub fn share_roads(species: [Statement], roads: Usd) -> List<Statement> {
  claim result.size == species.size
  claim every i in 0..species.size {
    result[i] == Statement { ..species[i], roads: result[i].roads }
  }

  claim result.sum(each => each.roads.units)
    == if species.any(each => before_roads(each) > 0) { roads.units } else { 0 }

  claim are_fair_shares(result, roads.units)

  weights = species.map(each => max(each.value_before_roads().units, 0))
  shares = roads.split_by_weights(weights) else List.filled(species.size, Usd(0))
  List.filled_by(species.size, i => Statement { ..species[i], roads: shares[i] })
}

// Says that each species' share is within a cent of its part of the value before roads. So none is
// paid for the roads, and one with no value bears nothing.
pub spec fn are_fair_shares(species: [Statement], roads: Int) -> Bool {
  whole = species.sum(each => max(before_roads(each), 0))
  every each in species {
    if before_roads(each) <= 0 {
      each.roads == 0
    } else {
      -whole < each.roads.units * whole - roads * before_roads(each) < whole
    }
  }
}
