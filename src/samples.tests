// Each row has a number, a start, a parent and a session.
fn members(rows: [(Pid, Millis, Int, Int)], roots: [Pid]) -> List<Pid> {
  processes = Map.of(rows, ((pid, started, parent, session)) => {
    (pid, Process { started, parent, session, name: "p" })
  })

  trees(processes, roots).keys().sorted()
}

test "a tree has its root's descendants, whatever their numbers, and no other relatives" {
  expect members([(1, 0, 0, 1), (5, 40, 9, 1), (8, 10, 1, 1), (9, 20, 8, 1), (10, 20, 1, 1)], [8])
    == [5, 8, 9]
}

test "trees may overlap, and a root may be missing" {
  expect members([(8, 10, 1, 1), (9, 20, 8, 1), (20, 5, 1, 1)], [9, 8, 20, 30]) == [8, 9, 20]
}

test "an orphan is found by its session" {
  expect members([(1, 0, 0, 1), (8, 10, 1, 8), (12, 50, 1, 8), (13, 50, 1, 1)], [8]) == [8, 12]
}

test "a process isn't the child of a younger one that has its parent's number" {
  expect members([(8, 90, 1, 1), (9, 20, 8, 1)], [8]) == [8]
}
