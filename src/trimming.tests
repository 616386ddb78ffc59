fn block(sets: Sets, least: Sets, minutes_each: Int = 1) -> Want {
  Want { sets, least, set_seconds: minutes_each * 60, rest_seconds: 0, is_started: false }
}

fn kept(wants: [Want], minutes: Size) -> List<Sets> {
  fit(wants, minutes * 60).map(grant => grant.sets)
}

test "later blocks lose their extra sets first, and then go altogether" {
  wants = [block(4, 2), block(3, 2), block(3, 1)]
  expect kept(wants, 10) == [4, 3, 3]
  expect kept(wants, 8) == [4, 3, 1]
  expect kept(wants, 6) == [3, 2, 1]
  expect kept(wants, 4) == [2, 2, 0]
  expect kept(wants, 0) == [0, 0, 0]
}

test "a block that's too long gives way to a shorter one, unless it has been started" {
  long = block(3, 3, 5)
  expect kept([long, block(2, 1)], 11) == [0, 2]
  expect kept([Want { ..long, is_started: true }, block(2, 1)], 11) == [2, 1]
}
