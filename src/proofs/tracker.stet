part of tracker

pub spec fn Tracker.has_made(self, entry: Entry) -> Bool {
  entry.boot == @boot
    and entry.sampled == @latest.taken
    and @entry_began == entry.sampled.from
    and entry.offset == @offset
}

pub spec fn Tracker.accounts_for(self, who: Holder, at: Places) -> Bool {
  @watch.accounts_for(who, @latest, at)
}

// Whether the tracker is still watching over all that a reader of its entries takes to go on.
pub spec fn Tracker.backs(self, state: State, who: Holder, at: Places) -> Bool {
  is_followed = @followed.has(who.pid)
    and @latest.processes.get(who.pid) is some(process)
    and state.started == process.started
  (if state.is_live { is_followed })
    and (if state.is_alone { is_followed or @watch.is_unused(who.pid) })
    and (if state.rules_out(who) { who.place > at.before })
    and state.is_past(who, at.after)
}

// Whether the entry is true for a reader in this state, and the tracker backs the state after it.
pub spec fn Tracker.tells_truly(
  self,
  entry: Entry,
  previous: Int,
  state: State,
  who: Holder,
  at: Places,
) -> Bool {
  state.is_told_truly(entry, previous, who) and every next: State {
    if next.comes_from(state, entry, who.pid) { @backs(next, who, at) }
  }
}
