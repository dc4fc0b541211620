// The tools that the viewer can choose, and what the four brushes do to the world.
import ./map { Place }
import ./world { World }

// `reach` is the radius of a tool's brush, in tiles.
pub table Tool | label: Str | reach: F64 {
  vent         | "Vent"     | 2.0
  trickle      | "Trickle"  | 2.0
  dig          | "Dig"      | 6.0
  rock         | "Rock"     | 3.5
  stir         | "Stir"     | 7.0
  seed         | "Seed"     | 4.0
  follow       | "Follow"   | 0.5
  race         | "Race"     | 1.0
}

// A tool that works wherever it's dragged.
pub type Brush = dig | rock | stir | seed

// `stride` is how far the brush has come since its last dab.
pub fn Brush.dab(self, at: Place, stride: Place, edit world: World) {
  match self {
    :dig => world.pool.dig(at, Tool.dig.reach)
    :rock => world.pool.fill(at, Tool.rock.reach)
    :stir => world.stir(at, Tool.stir.reach, stride)
    :seed => world.sprinkle(at, Tool.seed.reach)
  }

  world.judge_race()
}

// A quick drag is filled in with dabs, so that it leaves no gaps.
pub fn Brush.sweep(self, from: Place, to: Place, edit world: World) {
  count = ((to - from).length() / 2.5).ceil().to_int_clamped(0, 60)
  for step in 1..=count {
    stride = (to - from) / F64(count)
    @dab(from + stride * F64(step), stride, edit world)
  }
}
