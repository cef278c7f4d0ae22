fn after_reading(strokes: u32) -> Wear {
  var wear = Wear.new()
  wear.record(Reading { session: "a", strokes: 0 })
  _ = wear.order(100)
  wear.record(Reading { session: "a", strokes })
  wear
}

test "a reading that's repeated is counted once" {
  var wear = after_reading(40)
  wear.record(Reading { session: "a", strokes: 40 })
  expect wear.confirmed == 40 and wear.at_most() == 40
}

test "a reset keeps what was read, and leaves the rest of the order in doubt" {
  var wear = after_reading(40)
  wear.record(Reading { session: "b", strokes: 0 })
  expect wear.confirmed == 40 and wear.at_most() == 100

  expect wear.order(100) == 100
  wear.record(Reading { session: "b", strokes: 70 })
  expect wear.confirmed == 110 and wear.at_most() == 170
}

test "a new session's count is never confirmed, even if it's above the old one's" {
  var wear = after_reading(40)
  wear.record(Reading { session: "b", strokes: 55 })
  expect wear.confirmed == 40 and wear.at_most() == 155
}

test "a counter that runs backward or passes its order has miscounted" {
  wear = after_reading(40)
  expect wear.is_miscount(Reading { session: "a", strokes: each(0, 39, 101) })
  expect not wear.is_miscount(Reading { session: "a", strokes: each(40, 100) })
}

test "a smaller order doesn't take back a larger one" {
  var wear = after_reading(40)
  expect wear.order(10) == 50
  expect not wear.is_miscount(Reading { session: "a", strokes: 100 })
}
