part of counter

// A lap is always noticed. So a sweep has the counter's true steps, and every number on its way.
pub proof fn sweep_is_true(before: Reading, after: Reading, from: Int, to: Int) {
  require moved(before, after, from, to)

  claim if sweep(before, after) is some(swept) {
    swept.steps == to - from and swept.limit == after.limit
  }

  claim if sweep(before, after) is some(swept) {
    every pid: Pid, place: Int {
      if from < place <= to and place % after.limit == pid { swept.passed(pid) }
    }
  }

  limit = after.limit
  prove every seen: List<Int> {
    if limit > 300 and every place in from + 1..=from + limit {
      place % limit < 300 or seen.has(place % limit)
    } {
      seen.size >= limit - 300
    }
  } by {
    lap_comes_to_all(from, limit, seen)
  }

  // A lap takes more forks and numbers in use than `sweep` allows.
  prove if sweep(before, after) is not none { to - from < limit }
}

proof fn lap_comes_to_all(from: Int, limit: Int, seen: [Int]) {
  require from >= 0, limit > 300
  require every place in from + 1..=from + limit { place % limit < 300 or seen.has(place % limit) }

  claim seen.size >= limit - 300

  prove every number in 300..limit { seen.has(number) } by {
    place = from + number - from % limit + if number <= from % limit { limit } else { 0 }
    prove place % limit == number
  }

  pigeonhole(range_list(300, limit), number => number, seen)
}
