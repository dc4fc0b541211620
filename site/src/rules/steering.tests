fn count_tumbles(change: Int) -> Int {
  var luck = Luck(1), pilot = Pilot(0, 1_000_000), count = 0
  for tick in 1..=25_600 {
    if pilot.steer(1_000_000 + change * tick, Dice.throw(edit luck)) { count += 1 }
  }

  count
}

test "runs are nearly three times as long while things improve" {
  expect 1100 < count_tumbles(-10) < 1300
  expect 3050 < count_tumbles(10) < 3350
}

test "no change counts as no improvement" { expect count_tumbles(0) == count_tumbles(10) }

test "new headings are spread evenly, whether things are improving or not" {
  change = each(-1, 1)
  var luck = Luck(2), pilot = Pilot(0, 1_000_000), eighths = [0; 8]
  for tick in 1..=200_000 {
    if pilot.steer(1_000_000 + change * tick, Dice.throw(edit luck)) {
      eighths[pilot.heading / 32] += 1
    }
  }

  share = eighths.sum() / 8
  expect eighths.all(count => (count - share).abs() < share / 8)
}

// Chance alone seldom takes a count five square roots from its share.
fn are_even(counts: [Int]) -> Bool {
  share = counts.sum() / counts.size
  counts.all(count => (count - share).pow(2) < 25 * share)
}

test "the dice are fair, and a heading depends on neither its roll nor the heading before it" {
  var luck = Luck(each(0, 1, 999_999)), last = Dice.throw(edit luck)
  var rolls = [0; 256], headings = [0; 256], by_roll = [0; 256], by_last = [0; 256]
  for _ in 0..256_000 {
    dice = Dice.throw(edit luck)
    rolls[dice.roll] += 1
    headings[dice.heading] += 1
    by_roll[dice.roll / 16 * 16 + dice.heading / 16] += 1
    by_last[last.heading / 16 * 16 + dice.heading / 16] += 1
    last = dice
  }

  expect are_even(rolls) and are_even(headings)
  expect are_even(by_roll) and are_even(by_last)
}
