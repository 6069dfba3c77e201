import ./fixtures { sample }

// Returns the watch after the last sample, and what each later sample released. Every process that
// ends is taken to be a recorded one.
fn watch_over(all: [Sample]) -> (Watch, List<List<Pid>>) {
  var watch = Watch.new(all[0]), released = List<List<Pid>>()
  for at in 1..all.size {
    earlier = all[at - 1]
    gone = earlier.processes.keys().filter(pid => {
      not is_still_there(pid, earlier.processes, all[at].processes)
    })

    released.push(watch.advance(earlier, all[at], gone))
  }

  (watch, released)
}

test "a new process was alone from the first sample, if its number has been free since" {
  (watch, _) = watch_over([
    sample(100, 400, []),
    sample(200, 450, []),
    sample(300, 500, [(500, 250, 1, "new")]),
  ])

  expect watch.alone_from(500, 250) == 102
}

test "a process is only alone once the last holder of its number is known to have ended" {
  (watch, _) = watch_over([
    sample(100, 400, [(500, 10, 1, "old")]),
    sample(200, 450, []),
    sample(300, 500, [(500, 250, 1, "new")]),
  ])

  expect watch.alone_from(500, 250) == 202
}

test "a slow lap of the counter could hide an earlier holder" {
  (watch, _) = watch_over([
    sample(100, 400, []),
    sample(200, 900, []),
    sample(300, 400, [], laps: 1),
    sample(400, 500, [(500, 350, 1, "new")], laps: 1),
  ])

  expect watch.alone_from(500, 350) == 202
}

test "after a lap between two samples, a process is only alone from its own start" {
  (watch, _) = watch_over([sample(100, 400, []), sample(200, 500, [(500, 150, 1, "new")], laps: 1)])
  expect watch.alone_from(500, 150) == 160
}

test "a number is released when the counter passes it, though nobody was seen to have it" {
  (_, released) = watch_over([
    sample(100, 400, [(500, 10, 1, "a"), (600, 10, 1, "b")]),
    sample(200, 499, []),
    sample(300, 501, []),
    sample(400, 502, []),
  ])

  expect released == [[], [500], []]
}

test "a number is released if it was given out while either sample was being taken" {
  var earlier = sample(100, 499, [(500, 10, 1, "a")]), later = sample(200, 500, [])
  if each(true, false) {
    earlier.counter_after = later.counter_after
  } else {
    later.counter_before = earlier.counter_before
  }

  expect watch_over([earlier, later]).1 == [[500]]
}

test "every number is released when a process has one that the counter didn't pass" {
  (_, released) = watch_over([
    sample(100, 400, [(500, 10, 1, "a")]),
    sample(200, 400, [(700, 150, 1, "restored")]),
  ])

  expect released == [[500]]
}

test "nothing is kept for much longer than the horizon" {
  all = [sample(100, 400, [(500, 10, 1, "a")])]
    + List.filled_by(5, at => { sample(200 + at * 50_000, 400, []) })

  (watch, released) = watch_over(all)
  expect released == [[], [], [], [500], []]
  expect watch.marks.size == 4 and watch.vacated.is_empty() and watch.unused.is_empty()
}
