// What the kernel's counter of process numbers says about the time between two samples.
//
// Linux gives each new process or thread the next free number after the last one that it gave out,
// and starts again from the bottom at pid_max. So if the counter hasn't passed a number, no new
// process has had that number, however briefly it lived.
part proofs/counter

// The kernel doesn't let pid_max be higher than this.
const highest_limit = 1 << 22

// After its first lap, the counter starts again from here.
const reserved_numbers = 300

pub type Pid = Int where 0 < it < highest_limit
pub type Limit = Int where 0 < it <= highest_limit

pub data Reading {
  last: Int,     // the number that was given out last
  limit: Limit,  // pid_max
  forks: Size,   // how many processes and threads have been started since the boot
  tasks: Size,   // how many there are now
}

// The numbers that the counter passed: the `steps` that follow `after`, in a cycle of `limit`.
pub data Sweep { after: Pid, steps: Size, limit: Limit } where after < limit and steps < limit

pub fn Sweep.passed(self, pid: Pid) -> Bool {
  // No number that the counter stepped onto is overlooked, even where it went past the top.
  claim every step in 1..=@steps {
    if (@after + step) % @limit == pid { result }
  }

  end = @after + @steps
  @after < pid <= end or pid + @limit <= end
}

// Returns none if any number at all may have been given out between the two readings.
pub fn sweep(before: Reading, after: Reading) -> Sweep? {
  claim if result is some(swept) {
    swept.after == before.last and (swept.after + swept.steps) % after.limit == after.last
  }

  limit = after.limit
  if before.limit != limit or after.forks < before.forks { return none }
  if not (0 < before.last < limit and 0 < after.last < limit) { return none }

  // Each step of the counter either starts a task or skips a number that's in use. A task keeps at
  // most three in use: its own, its group's and its session's.
  most_steps = after.forks - before.forks + 3 * before.tasks
  if most_steps >= limit - reserved_numbers { return none }

  // If it went further than that, forks are failing or someone has set it, and it may have lapped.
  has_wrapped = after.last < before.last
  steps = after.last - before.last + if has_wrapped { limit } else { 0 }
  if steps > most_steps + if has_wrapped { reserved_numbers } else { 0 } { return none }

  Sweep { after: before.last, steps, limit }
}

// What the proofs assume of the kernel between two readings. `from` and `to` are the counter's true
// places, which count on through every lap, so the number at a place is `place % limit`.
pub spec fn moved(before: Reading, after: Reading, from: Int, to: Int) -> Bool {
  opaque

  any given: List<Int>, kept: List<Int> { moved_past(before, after, from, to, given, kept) }
}

// Each number that it first comes to is either given to a new task, or kept in use by an older one.
pub spec fn moved_past(
  before: Reading,
  after: Reading,
  from: Int,
  to: Int,
  given: [Int],
  kept: [Int],
) -> Bool {
  limit = after.limit
  0 <= from <= to
    and from % limit == before.last
    and to % limit == after.last
    and given.size <= after.forks - before.forks
    and kept.size <= 3 * before.tasks
    and every place in from + 1..=min(to, from + limit) {
      place % limit < 300 or (given + kept).has(place % limit)
    }
}
