// All of the pool's cells.
import ./cell { Cell }
import ./luck { Luck }
import ./map
import ./pool { Pool }
import ./species { Species }
import ./steering { Dice }

pub type Colony { pub readonly cells: List<Cell> = [], next_id: Size = 0, luck: Luck }

pub fn Colony.new(seed: u32) -> Colony { Colony { luck: Luck(seed) } }

// A spore lands anywhere on the map, and wakes if it finds itself in water.
pub fn Colony.drop_spore(edit self, species: Species, pool: Pool) {
  at = map.place(@luck.fraction() * map.width, @luck.fraction() * map.height)
  if not pool.basin.is_water(at) { return }
  @cells.push(Cell(@next_id, species, at, Dice.throw(edit @luck).heading, pool.heat.at(at)))
  @next_id += 1
}

pub fn Colony.swim(edit self, pool: Pool) {
  for edit cell in @cells {
    cell.swim(pool.heat.at(cell.at), Dice.throw(edit @luck), pool.basin)
  }
}
