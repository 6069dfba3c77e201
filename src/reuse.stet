// Works out how long before and after a lifetime nobody else can have had its number.
//
// A line about a process is most often written as it starts or ends, so a coarse timestamp reaches
// past the lifetime. Samples alone can't say who had the number there, but with the kernel's
// counter they can. Every process counts here, and not only those in the trees.
import ./counter { Pid, Sweep }
import ./entries { tick }
import ./samples { Sample, is_still_there }

// How far to look before and after a lifetime, in milliseconds. The coarsest timestamp is a minute.
const horizon = 120_000

// When a sample ended, and how many steps the counter had taken by then, at most.
data Mark { ended: Int, steps: Int }

pub type Watch {
  // The recent samples since which the counter hasn't made a whole lap. There's always one.
  marks: Deque<Mark>,
  steps: Int = 0,

  // For a number whose holder has ended lately, the uptime by which it had.
  vacated: Map<Pid, Int> = Map(),

  // The same, for the numbers of recorded lifetimes that are known to be unused since.
  unused: Map<Pid, Int> = Map(),
}

pub fn Watch.new(first: Sample) -> Watch {
  Watch { marks: Deque.of([Mark { ended: first.taken.to, steps: 0 }]) }
}

// Returns none if any number may have been given out, as when one was that the counter didn't pass.
fn sweep_between(earlier: Sample, later: Sample) -> Sweep? {
  swept = try counter.sweep(earlier.counter_before, later.counter_after)
  is_explained = later.processes.all((pid, _) => {
    is_still_there(pid, earlier.processes, later.processes) or swept.passed(pid)
  })

  if is_explained { swept } else { none }
}

// Moves on to the next sample, by which the recorded lifetimes in `gone` have ended. Returns the
// numbers that were known to be unused until the earlier sample began, and no longer are.
pub fn Watch.advance(edit self, earlier: Sample, later: Sample, gone: [Pid]) -> List<Pid> {
  now = later.taken.to
  swept = sweep_between(earlier, later)
  @add_mark(swept, now)

  for pid, _ in earlier.processes {
    if not is_still_there(pid, earlier.processes, later.processes) { @vacated[pid] = now }
  }

  oldest = @marks[0].ended
  @vacated.retain((_, time) => time > oldest)

  for pid in gone { @unused[pid] = now }
  released = @unused.filter_map((pid, since) => {
    is_unused = swept is some(known) and not known.passed(pid)
    if is_unused and now - since <= horizon { none } else { pid }
  })

  for pid in released { _ = @unused.swap_remove(pid) }
  released
}

fn Watch.add_mark(edit self, swept: Sweep?, now: Int) {
  if swept is some(known) {
    @steps += known.steps
    while @marks.first() is some(oldest) and @steps - oldest.steps >= known.limit {
      @marks.pop_front()
    }
  } else {
    @marks.clear()
  }

  @marks.push_back(Mark { ended: now, steps: @steps })
  while @marks.get(1) is some(second) and now - second.ended > horizon { @marks.pop_front() }
}

// For a process in the latest sample, returns the uptime from which no earlier one had its number.
// An earlier holder can't have got the number since the oldest mark, as that would take a whole
// lap. So it was there in that mark's sample, and we saw when it ended.
pub fn Watch.alone_from(self, pid: Pid, started: Int) -> Int {
  min(@vacated.get(pid) else @marks[0].ended, started + tick)
}
