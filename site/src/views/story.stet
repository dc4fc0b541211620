// A followed cell's journey, in words.
import ../rules/colony { Split }
import ../rules/journey { Journey, Tally }

pub fn status(seen: Journey) -> Str {
  cell = seen.cell
  if not seen.is_alive { return "It has run out of food, and died." }
  water = seen.water else return "Rock has covered it, and it can't feed."
  is_comfortable = cell.species.is_comfortable(water)
  match cell.stage {
    :buried => "Sinter has grown over it, and it can't feed."
    :settled if is_comfortable => "Home! It has settled into the mat."
    :settled => "The water has changed, and it will soon let go."
    :swimming if is_comfortable => "Comfortable, and looking for a place to settle."
    :swimming if not seen.has_memory => "It has no memory, so it can't tell better from worse."
    :swimming if cell.pilot.is_improving => "Better than a moment ago, so it tends to run on."
    :swimming => "No better than a moment ago, so it will soon tumble."
  }
}

pub fn pace(tally: Tally) -> Text {
  seconds = tally.seconds_per_tumble() else return "not yet"
  "every {seconds.to_fixed(2)} s"
}

pub fn division(split: Split) -> Text {
  "It divided {split.before} crumbs: {split.kept} stayed, and {split.given} swam off with its sister."
}

expect pace(Tally { ticks: 90, tumbles: 4 }) == "every 0.75 s"
expect pace(Tally { ticks: 90 }) == "not yet"
