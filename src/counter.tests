fn reading(last: Int, forks: Size, limit: Limit = 32768) -> Reading {
  Reading { last, limit, forks, tasks: 100 }
}

fn passed_among(swept: Sweep?, pids: [Pid]) -> List<Pid> {
  known = swept else panic("the sweep should be known")
  pids.filter(pid => known.passed(pid))
}

test "a counter that stood still passed nothing" {
  expect passed_among(sweep(reading(500, 7), reading(500, 7)), [499, 500, 501]).is_empty()
}

test "a counter passes the numbers after its old place, up to its new one" {
  expect passed_among(sweep(reading(500, 7), reading(503, 9)), [500, 501, 503, 504]) == [501, 503]
}

test "a counter starts again at the bottom" {
  swept = sweep(reading(32766, 7), reading(301, 10))
  expect passed_among(swept, [32766, 32767, 300, 301, 302]) == [32767, 300, 301]
}

test "enough forks for a whole lap could have used any number" {
  expect sweep(reading(500, 0), reading(501, 32167)) is not none
  expect sweep(reading(500, 0), reading(501, 32168)) is none
}

test "a counter that can't be trusted could have used any number" {
  // It went further than the forks explain.
  expect sweep(reading(500, 7), reading(9000, 8)) is none
  expect sweep(reading(500, 7), reading(499, 8)) is none  // It was set back.
  expect sweep(reading(500, 7), reading(501, 6)) is none
  expect sweep(reading(500, 7), reading(501, 8, limit: 65536)) is none
  expect sweep(reading(0, 7), reading(0, 7)) is none  // Some sandboxes always report 0.
}
