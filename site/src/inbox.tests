import ./rules/map { place }

const spot = place(55.0, 41.0)

// A finger lands at 1,000 ms, and is held and dragged for two frames.
fn stroking(tool: Tool) -> Inbox {
  var inbox = Inbox()
  expect not inbox.land(1, 1000.0)
  inbox.touch(tool, spot, 1000.0)
  for request in [Request.hold(spot, 0.1), :drag, :hold(spot + 5.0, 0.1)] { inbox.add(request) }
  inbox
}

// Each frame's time is kept, so a finger widens a new source just as a mouse does.
fn whole_stroke(tool: Tool) -> List<Request> {
  [:press(tool, spot), :hold(spot, 0.1), :drag, :hold(spot + 5.0, 0.1)]
}

test "a stroke comes out whole once a quarter of a second has passed" {
  var inbox = stroking(:vent)
  expect inbox.collect(1250.0) == []
  expect inbox.collect(1251.0) == whole_stroke(:vent)
  inbox.add(:drag)
  expect inbox.collect(1252.0) == [:drag]
}

test "a stroke comes out whole as soon as it ends" {
  var inbox = stroking(:rock)
  ending = each(Request.release(spot, 0.3), Request.cancel)
  inbox.add(ending)
  expect inbox.collect(1010.0) == whole_stroke(:rock) + [ending]
}

test "a second finger drops the stroke at 250 ms, and not at 251" {
  var soon = stroking(:rock), late = stroking(:rock)
  expect soon.land(2, 1250.0) and soon.collect(9000.0) == [:cancel]
  expect not late.land(2, 1251.0) and late.collect(9000.0) == whole_stroke(:rock)
}

test "a finger makes no pinch with itself, or with one that has been lifted" {
  var inbox = stroking(:rock)
  expect not inbox.land(1, 1000.0)
  inbox.lift(1)
  expect not inbox.land(2, 1100.0)
}

test "Follow picks its swimmer as the finger lands" {
  var inbox = stroking(:follow)
  expect inbox.collect(1000.0) == whole_stroke(:follow)
}

test "a stroke that's held isn't carried into the next pool" {
  var inbox = stroking(:rock)
  inbox.start_over(:twins)
  expect inbox.collect(9000.0) == [:start_over(:twins)]
}
