// Works out how long before and after a lifetime nobody else can have had its number.
//
// A line about a process is most often written as it starts or ends, so a coarse timestamp reaches
// past the lifetime. Samples alone can't say who had the number there, but with the kernel's
// counter they can. Every process counts here, and not only those in the trees.
import ./counter { Pid, Sweep }
import ./entries { tick }
import ./samples { Sample, is_still_there }
import ./truth { Holder, Places, is_true_sample, is_true_step }

part proofs/reuse

// How far to look before and after a lifetime, in milliseconds. The coarsest timestamp is a minute.
const horizon = 120_000

// When a sample ended, and how many steps the counter had taken by then, at most.
data Mark { ended: Int, steps: Int }

pub type Watch {
  // The recent samples since which the counter hasn't made a whole lap. There's always one.
  marks: Deque<Mark>,
  steps: Int = 0,

  // For a number whose holder has ended lately, the uptime by which it had.
  vacated: Map<Pid, Int> = Map(),

  // The same, for the numbers of recorded lifetimes that are known to be unused since.
  unused: Map<Pid, Int> = Map(),
}

pub fn Watch.new(first: Sample) -> Watch {
  claim every who: Holder, at: Places {
    if is_true_sample(first, at, who) { result.accounts_for(who, first, at) }
  }

  Watch { marks: Deque.of([Mark { ended: first.taken.to, steps: 0 }]) }
}

// Returns none if any number may have been given out, as when one was that the counter didn't pass.
fn sweep_between(earlier: Sample, later: Sample) -> Sweep? {
  // It runs from before the earlier sample's processes were read until after the later one's were.
  claim every who: Holder, from: Places, to: Places {
    if is_true_step(earlier, from, later, to, who) and result is some(swept) {
      swept.steps == to.after - from.before
        and swept.limit == later.counter_after.limit
        and if from.before < who.place <= to.after { swept.passed(who.pid) }
    }
  } by {
    counter.sweep_is_true(earlier.counter_before, later.counter_after, from.before, to.after)
  }

  swept = try counter.sweep(earlier.counter_before, later.counter_after)
  is_explained = later.processes.all((pid, _) => {
    is_still_there(pid, earlier.processes, later.processes) or swept.passed(pid)
  })

  if is_explained { swept } else { none }
}

// Moves on to the next sample, by which the recorded lifetimes in `gone` have ended. Returns the
// numbers that were known to be unused until the earlier sample began, and no longer are.
pub fn Watch.advance(edit self, earlier: Sample, later: Sample, gone: [Pid]) -> List<Pid> {
  // A number stays on record as unused until it's released.
  claim every pid: Pid {
    @is_unused(pid) == (((old self).is_unused(pid) or gone.has(pid)) and not result.has(pid))
  }

  // It's released if any process got it since the earlier sample began, however briefly.
  claim every who: Holder, from: Places, to: Places {
    if is_true_step(earlier, from, later, to, who) and from.before < who.place <= to.after {
      not @is_unused(who.pid)
    }
  }

  claim every who: Holder, from: Places, to: Places {
    if is_true_step(earlier, from, later, to, who) and (old self).accounts_for(who, earlier, from) {
      @accounts_for(who, later, to)
    }
  }

  now = later.taken.to
  swept = sweep_between(earlier, later)
  @add_mark(swept, now)
  note_vacated(edit @vacated, earlier, later, @marks[0].ended)
  release(edit @unused, gone, swept, now)
}

// Adds the numbers whose holders ended between the samples, and forgets those from before `oldest`.
fn note_vacated(edit vacated: Map<Pid, Int>, earlier: Sample, later: Sample, oldest: Int) {
  claim every pid: Pid {
    has_ended =
      earlier.processes.has(pid) and not is_still_there(pid, earlier.processes, later.processes)
    time = if has_ended { some(later.taken.to) } else { (old vacated).get(pid) }
    vacated.get(pid) == if time is some(known) and known > oldest { time } else { none }
  }

  for pid, _ in earlier.processes {
    invariant every number: Pid {
      is_noted = earlier.processes.has(number)
        and not _rest.has(number)
        and not is_still_there(number, earlier.processes, later.processes)
      vacated.get(number) == if is_noted { some(later.taken.to) } else { (old vacated).get(number) }
    }

    if not is_still_there(pid, earlier.processes, later.processes) { vacated[pid] = later.taken.to }
  }

  vacated.retain((_, time) => time > oldest)
}

// Adds `gone`, and then removes and returns the numbers that may have been given out or are too
// old.
fn release(edit unused: Map<Pid, Int>, gone: [Pid], swept: Sweep?, now: Int) -> List<Pid> {
  claim every pid: Pid {
    unused.has(pid) == (((old unused).has(pid) or gone.has(pid)) and not result.has(pid))
  }

  claim every pid: Pid {
    if unused.has(pid) { swept is some(known) and not known.passed(pid) }
  }

  for pid in gone { unused[pid] = now }
  released = unused.filter_map((pid, since) => {
    is_unused = swept is some(known) and not known.passed(pid)
    if is_unused and now - since <= horizon { none } else { pid }
  })

  for pid in released { _ = unused.swap_remove(pid) }
  released
}

fn Watch.add_mark(edit self, swept: Sweep?, now: Int) {
  claim identical(@vacated, old @vacated) and identical(@unused, old @unused)
  claim @marks.size > 0 and @steps == old @steps + (swept?.steps else 0)
  claim every mark in @marks.items() {
    (mark.ended == now and mark.steps == @steps)
      or (swept is not none and (old @marks).items().has(mark))
  }

  claim every before: Int {
    if before <= now and (old self).is_in_order(before) {
      @is_in_order(now)
        and every mark in @marks.items() { @steps - mark.steps < (swept?.limit else 1) }
    }
  }

  if swept is some(known) {
    @steps += known.steps
    while @marks.first() is some(oldest) and @steps - oldest.steps >= known.limit {
      @marks.pop_front()
    }
  } else {
    @marks.clear()
  }

  @marks.push_back(Mark { ended: now, steps: @steps })
  while @marks.get(1) is some(second) and now - second.ended > horizon { @marks.pop_front() }
}

// For a process in the latest sample, returns the uptime from which no earlier one had its number.
// An earlier holder can't have got the number since the oldest mark, as that would take a whole
// lap. So it was there in that mark's sample, and we saw when it ended.
pub fn Watch.alone_from(self, pid: Pid, started: Int) -> Int {
  // Every earlier holder had ended by then, even one that no sample saw.
  claim every who: Holder, latest: Sample, at: Places {
    if @accounts_for(who, latest, at) and is_true_sample(latest, at, who) {
      if who.pid == pid
          and who.started < started
          and latest.processes.get(pid)?.started == started {
        who.held.to < result
      }
    }
  }

  min(@vacated.get(pid) else @marks[0].ended, started + tick)
}
