// What really happened on a machine, for proofs to compare a history with. None of this is built.
//
// Each proof is about one real process, `who`, which may be any at all, recorded or not. The rules
// here are what the proofs assume of Linux.
import ./counter { Pid }
import ./entries { tick }
import ./samples { Sample }
import ./spans { Span, end_of_time }

// A real process, of which the history may have a `Lifetime`. `started` is what /proc would say,
// `held` is the uptimes at which it had its number, and `place` is where the counter was when it
// gave that out (see `counter.moved`).
pub data Holder { pid: Pid, started: Int, held: Span, place: Int }
  where started <= held.from <= held.to <= end_of_time

// Where the counter really was at a sample's two readings.
pub data Places { before: Int, after: Int }

pub spec fn Holder.is_in(self, sample: Sample) -> Bool {
  sample.processes.get(@pid) is some(process) and process.started == @started
}

// Whether Linux could have given this sample, on a machine that had `who`.
pub spec fn is_true_sample(sample: Sample, at: Places, who: Holder) -> Bool {
  limit = sample.counter_after.limit
  at.before <= at.after
    and who.place % limit == who.pid
    // A number that's given out after the first reading is given out after the sample began.
    and (if who.place > at.before { who.held.from > sample.taken.from })
    // A process that lives through the whole sample is in it.
    and (if who.place <= at.before and who.held.to >= sample.taken.to { who.is_in(sample) })
    and if sample.processes.get(who.pid) is some(seen) {
      // Only one process has a number at a time, and the counter makes a lap from one to the next.
      if seen.started == who.started {
        who.place <= at.after
      } else if seen.started < who.started {
        who.place > at.before
      } else {
        who.held.to < min(seen.started + tick, sample.taken.to) and who.place + limit <= at.after
      }
    }
}

// Whether one recorder could have taken these samples one after the other.
pub spec fn is_true_step(
  earlier: Sample,
  from: Places,
  later: Sample,
  to: Places,
  who: Holder,
) -> Bool {
  is_true_sample(earlier, from, who)
    and is_true_sample(later, to, who)
    and are_in_order(earlier, from, later, to)
    and counter.moved(earlier.counter_before, later.counter_after, from.before, to.after)
}

// The limit is pid_max, so the proofs don't cover a boot in which that's changed.
pub spec fn are_in_order(earlier: Sample, from: Places, later: Sample, to: Places) -> Bool {
  earlier.taken.from < later.taken.from
    and earlier.taken.to <= later.taken.to
    and from.after <= to.before
    and earlier.counter_after.limit == later.counter_after.limit
}
