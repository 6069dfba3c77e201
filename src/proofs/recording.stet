// Puts the recorder's proofs and the reader's together, for any run of samples in one boot.
// The program never calls this.
import /src/boots { Boot, State, unrecorded }
import /src/entries { BootId, Entry }
import /src/samples { Sample }
import /src/spans { end_of_time }
import /src/tracker { Tracker }
import /src/truth { Holder, Places, is_true_sample, is_true_step }

// A sample, which may be the first of a new recording, and whose entry may never be read.
pub data Turn { sample: Sample, is_first: Bool, is_last: Bool, is_lost: Bool }

pub spec fn is_true_run(turns: [Turn], places: [Places], who: Holder) -> Bool {
  places.size == turns.size
    and (every at, turn in turns { is_true_sample(turn.sample, places[at], who) })
    and every at in 1..turns.size {
      is_true_step(turns[at - 1].sample, places[at - 1], turns[at].sample, places[at], who)
    }
}

// An instant at which the clock had the offset that the sample of this turn read.
pub data Instant { turn: Size, uptime: Int, offset: Int }

// Whether it's anywhere from the start of the sample before to the end of the one after, and no
// entry had been lost by then.
pub spec fn is_near_reading(turns: [Turn], instant: Instant) -> Bool {
  instant.turn < turns.size
    and turns[instant.turn].sample.offset.has(instant.offset)
    and turns[max(instant.turn - 1, 0)].sample.taken.from <= instant.uptime <= end_of_time
    and (if turns.get(instant.turn + 1) is some(next) { instant.uptime <= next.sample.taken.to })
    and every at in 0..=instant.turn { not turns[at].is_lost }
}

// Returns the boot that's rebuilt from the entries that weren't lost, if there are any.
pub fn replay(
  id: BootId,
  turns: [Turn],
  places: ProofOnly<List<Places>>,
  who: ProofOnly<Holder>,
) -> Boot? {
  proved require is_true_run(turns, places, who)

  // No lifetime is alone while another process has its number, and none ends before it really did.
  claim if result is some(boot) { boot.lifetimes_agree_with(who) }

  // A step in the clock may have come at any time between two samples.
  claim every instant: Instant {
    if is_near_reading(turns, instant) {
      result is some(boot) and boot.may_show(instant.uptime, instant.offset)
    }
  }

  var tracker: Tracker? = none, boot: Boot? = none
  for at, turn in turns {
    invariant if at == 0 {
      tracker is none and boot is none
    } else {
      tracker is some(running)
        and running.boot == id
        and identical(running.latest, turns[at - 1].sample)
        and are_in_step(running, boot, who, places[at - 1])
    }

    invariant if boot is some(rebuilt) { rebuilt.id == id }

    invariant if at > 0 and every earlier in 0..at { not turns[earlier].is_lost } {
      boot is some(rebuilt)
        and tracker is some(running)
        and rebuilt.watched.to == running.entry_began
        and rebuilt.eras.last()?.offset == running.offset
    }

    invariant every instant: Instant {
      if is_near_reading(turns, instant) and instant.turn < at {
        boot is some(rebuilt)
          and rebuilt.may_show(instant.uptime, instant.offset)
          and (instant.turn == at - 1 or instant.uptime <= turns[at - 1].sample.taken.to)
      }
    }

    var made: Entry? = none
    if not turn.is_first and edit tracker is some(running) {
      made = running.observe(turn.sample, turn.is_last)
    } else {
      (started, first) = Tracker.start(id, turn.sample)
      (tracker, made) = (started, first)
    }

    if made is some(entry) and not turn.is_lost {
      if edit boot is some(rebuilt) { rebuilt.add(entry) } else { boot = Boot.new(entry) }
    }
  }

  if edit boot is some(rebuilt) { rebuilt.end_recording() }
  boot
}

spec fn are_in_step(tracker: Tracker, boot: Boot?, who: Holder, at: Places) -> Bool {
  tracker.accounts_for(who, at)
    and tracker.entry_began <= tracker.latest.taken.from
    and tracker.backs(state_of(boot, tracker, who), who, at)
    and if boot is some(rebuilt) {
      rebuilt.agrees_with(who) and rebuilt.watched.to <= tracker.entry_began
    }
}

// Once an entry is lost, the reader takes nothing to go on.
spec fn state_of(boot: Boot?, tracker: Tracker, who: Holder) -> State {
  rebuilt = boot else return unrecorded
  state = rebuilt.state_of(who.pid)
  if rebuilt.watched.to == tracker.entry_began { state } else { state.stopped() }
}
