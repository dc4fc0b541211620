fn count_tumbles(change: Int) -> Int {
  var luck = Luck(1), pilot = Pilot(0, 1_000_000), count = 0
  for tick in 1..=25_600 {
    if pilot.steer(1_000_000 + change * tick, Dice.throw(edit luck)) { count += 1 }
  }

  count
}

test "runs are nearly three times as long while things improve" {
  expect 1100 < count_tumbles(-10) < 1300
  expect 3050 < count_tumbles(10) < 3350
}

test "no change counts as no improvement" { expect count_tumbles(0) == count_tumbles(10) }

test "new headings are spread evenly, whether things are improving or not" {
  change = each(-1, 1)
  var luck = Luck(2), pilot = Pilot(0, 1_000_000), eighths = [0; 8]
  for tick in 1..=200_000 {
    if pilot.steer(1_000_000 + change * tick, Dice.throw(edit luck)) {
      eighths[pilot.heading / 32] += 1
    }
  }

  share = eighths.sum() / 8
  expect eighths.all(count => (count - share).abs() < share / 8)
}
