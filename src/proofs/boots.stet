part of boots

// What a lifetime says of a real process with the same number is so. If it's that process, it has
// all of its life. If it's another, it wasn't alone while that one had the number.
pub spec fn Lifetime.agrees_with(self, who: Holder) -> Bool {
  if @started == who.started {
    who.held.to <= (@gone_by else end_of_time)
  } else if @started > who.started {
    who.held.to < @alone.from
  } else {
    @alone.to < who.held.from
  }
}

pub spec fn Boot.lifetimes_agree_with(self, who: Holder) -> Bool {
  every lifetime in @lifetimes_of(who.pid) { lifetime.agrees_with(who) }
}

// The same, counting an `alone` whose end isn't filled in yet.
pub spec fn Boot.agrees_with(self, who: Holder) -> Bool {
  @lifetimes_agree_with(who)
    and if @state_of(who.pid).rules_out(who) { @watched.to < who.held.from }
}

spec fn Boot.keeps_true(self, before: Boot, who: Holder) -> Bool {
  if before.lifetimes_agree_with(who) { @lifetimes_agree_with(who) }
}

// All about one number that decides what the next entry does to it. `started` is its newest
// lifetime's.
pub data State { started: Int?, is_live: Bool, is_alone: Bool }

pub const unrecorded = State { started: none, is_live: false, is_alone: false }

pub spec fn Boot.state_of(self, pid: Pid) -> State {
  State {
    started: @lifetimes_of(pid).last()?.started,
    is_live: @live.has(pid),
    is_alone: @alone.has(pid),
  }
}

pub spec fn State.stopped(self) -> State { State { ..self, is_live: false, is_alone: false } }

// The state that `entry` is applied to.
pub spec fn Boot.state_for(self, entry: Entry, pid: Pid) -> State {
  if @leads_to(entry) { @state_of(pid) } else { @state_of(pid).stopped() }
}

// Whether the history is saying that `who`, a later holder, hasn't got the number yet.
pub spec fn State.rules_out(self, who: Holder) -> Bool {
  @is_alone and @started is some(started) and started < who.started
}

// If the newest lifetime is `who`'s, whether it had got its number when the counter was at `place`.
pub spec fn State.is_past(self, who: Holder, place: Int) -> Bool {
  if @started == who.started { who.place <= place }
}

pub spec fn State.comes_from(self, before: State, entry: Entry, pid: Pid) -> Bool {
  if entry.born.any(birth => birth.pid == pid) {
    any birth in entry.born { birth.pid == pid and @started == birth.started }
  } else {
    @started == before.started
      and @is_live == (before.is_live and not entry.gone.has(pid))
      and @is_alone == (before.is_alone and not entry.released.has(pid))
  }
}

pub spec fn Boot.is_told_truly(self, entry: Entry, who: Holder) -> Bool {
  @state_for(entry, who.pid).is_told_truly(entry, entry.follows?.sample else 0, who)
}

// Whether all that the entry says about `who` is so, including what it says by leaving it out.
pub spec fn State.is_told_truly(self, entry: Entry, previous: Int, who: Holder) -> Bool {
  is_ended = (@is_live and entry.gone.has(who.pid))
    or (entry.in_use is some(numbers) and not numbers.has(who.pid))
  alone_until = if entry.released.has(who.pid) { previous } else { entry.sampled.from }
  (if is_ended and @started == who.started { who.held.to <= entry.sampled.to })
    and (if @rules_out(who) { alone_until < who.held.from })
    and @are_true_births(entry.born, entry.sampled, who)
}

pub spec fn State.are_true_births(self, born: [Birth], sampled: Span, who: Holder) -> Bool {
  (every birth in born { @is_true_birth(birth, sampled, who) })
    and every one in born, other in born {
      if one.pid == other.pid { one.started == other.started }
    }
}

pub spec fn State.is_true_birth(self, birth: Birth, sampled: Span, who: Holder) -> Bool {
  birth.pid != who.pid
    or if birth.started > who.started {
      who.held.to < birth.alone_from
    } else {
      birth.started == who.started or (sampled.from < who.held.from and @started != who.started)
    }
}

// Whether the history allows that the clock had this offset at this uptime.
pub spec fn Boot.may_show(self, uptime: Int, offset: Int) -> Bool {
  any era in @eras { era.uptime.has(uptime) and era.offset.has(offset) }
}

// Whether the earlier settings last until the entry's sample ended, and its own begins at `since`.
pub spec fn Boot.has_both_settings(self, before: Boot, entry: Entry, since: Int) -> Bool {
  (@eras.last() is some(era) and era.offset == entry.offset and era.uptime.from <= since)
    and every uptime: Int, offset: Int {
      if before.may_show(uptime, offset) and uptime <= entry.sampled.to {
        @may_show(uptime, offset)
      }
    }
}
