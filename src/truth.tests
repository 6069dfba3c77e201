// A proof would say nothing if no machine met its assumptions, so these try them on a simulated
// one.
import ./machine

test "the simulated machine does all that the proofs assume of Linux" (seed: u32) {
  real = machine.run(seed, 150)
  expect not real.looks.is_empty()
  for at, look in real.looks {
    holders = real.holders.filter(((boot, _)) => boot == look.boot).map(((_, who)) => who)
    claim every who in holders { is_true_sample(look.sample, look.at, who) }

    earlier = real.looks.get(at - 1) else continue
    if earlier.boot != look.boot { continue }
    (from, to) = (earlier.at.before, look.at.after)
    given = holders.filter(who => from < who.place <= to).map(who => Int(who.pid))
    claim are_in_order(earlier.sample, earlier.at, look.sample, look.at)
    claim counter.moved_past(
      earlier.sample.counter_before, look.sample.counter_after, from, to, given, earlier.in_use,
    )
  }
}
