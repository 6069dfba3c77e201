// The lifetimes and clock settings of one boot, rebuilt from its entries. All times are uptimes.
import ./counter { Pid }
import ./entries { Birth, BootId, Entry, Parent, Program, ProgramChange }
import ./spans { Span, earliest_set_time, end_of_time }
import ./truth { Holder }

part proofs/boots

// `seen` runs from the first sample that showed the program to the last, and is empty if there was
// just one. The change to the next program came somewhere between two of these. It `is_hidden` if
// the latest sample showed just its name, which another program could have too.
pub data Sighting { program: Program, seen: Span, is_hidden: Bool = false }

// The process ended somewhere between `last_seen` and `gone_by`, which is none if no sample says
// that it has. Throughout `alone`, no other process had its number.
pub data Lifetime {
  pid: Pid,
  started: Int,
  last_seen: Int,
  gone_by: Int? = none,
  alone: Span,
  parent: Parent? = none,
  programs: List<Sighting> = [],
}

// When the process may have had its number.
pub fn Lifetime.possible(self) -> Span { Span { from: @started, to: @gone_by else end_of_time } }

// Returns the places in `programs` of those that the process may have been running at these times.
pub fn Lifetime.programs_during(self, uptimes: Span) -> List<Size> {
  // A program may have lasted until the next one was seen, and begun once the last no longer was.
  var at = @programs[1..].partition_point(next => next.seen.from < uptimes.from)
  var found: List<Size> = [at]
  while at + 1 < @programs.size and @programs[at].seen.to <= uptimes.to {
    at += 1
    found.push(at)
  }

  found
}

// The uptimes at which the wall clock may have had one setting. A step is only known to have come
// between two samples, so each era overlaps the next.
pub data Era { uptime: Span, offset: Span }

// How long after a boot's first sample a wrong clock is taken to have been corrected.
const settling_time = 600_000

pub type Boot {
  pub readonly id: BootId,
  pub readonly lifetimes: Map<Pid, List<Lifetime>> = Map(),  // each number's, oldest first
  pub readonly eras: List<Era>,
  pub readonly watched: Span,  // from the beginning of the first entry's sample to the last one's
  pub readonly settled: Span? = none,  // the first offset that was read after `settling_time`

  // These are about each number's newest lifetime. The first two run on with every entry, so their
  // ends are only filled in when they stop.
  live: Set<Pid> = Set(),
  alone: Set<Pid> = Set(),
  unended: Set<Pid> = Set(),
}
  claim @watched.is_reading() and every era in @eras { era.offset.is_reading() }

  // The last era runs on from the latest entry.
  claim @eras.last() is some(era)
    and era.uptime.from <= @watched.to
    and era.uptime.to == end_of_time

pub fn Boot.new(first: Entry) -> Boot {
  claim result.id == first.boot
  claim result.watched.from == first.sampled.from and result.watched.to == first.sampled.from
  claim result.eras.size == 1 and result.eras[0].offset == first.offset
  claim every pid: Pid { result.state_of(pid).comes_from(unrecorded, first, pid) }
  claim every who: Holder {
    if unrecorded.is_told_truly(first, first.sampled.from, who) { result.agrees_with(who) }
  }

  uptime = Span { from: min(first.boot.init_started, first.sampled.from), to: end_of_time }
  var boot = Boot {
    id: first.boot,
    eras: [Era { uptime, offset: first.offset }],
    watched: Span { from: first.sampled.from, to: first.sampled.from },
  }

  boot.apply(first, first.sampled.from)
  boot
}

// Uptime only goes forward, so an earlier entry is from another run of the machine, even if it has
// the same id, as after a snapshot is restored.
pub fn Boot.goes_on_with(self, entry: Entry) -> Bool {
  entry.boot == @id and entry.sampled.from > @watched.to
}

// Returns whether no entry is missing between this boot's last one and `entry`.
pub fn Boot.leads_to(self, entry: Entry) -> Bool {
  entry.follows is some(link) and @watched.to == link.entry <= link.sample < entry.sampled.from
}

pub fn Boot.add(edit self, entry: Entry) {
  proved require @goes_on_with(entry)
  claim @id == old @id
  claim @watched.from == old @watched.from and @watched.to == entry.sampled.from
  claim every pid: Pid {
    @state_of(pid).comes_from((old self).state_for(entry, pid), entry, pid)
  }

  // Between the last sample and this one, the clock may have had the setting of either.
  claim @has_both_settings(
    old self,
    entry,
    if (old self).leads_to(entry) { entry.follows?.sample else 0 } else { old @watched.to },
  )

  // A true entry leaves every lifetime true, even if entries before it were lost.
  claim every who: Holder {
    if (old self).agrees_with(who) and (old self).is_told_truly(entry, who) { @agrees_with(who) }
  }

  if @leads_to(entry) and entry.follows is some(link) {
    @apply(entry, link.sample)
  } else {
    @end_recording()
    @apply(entry, @watched.to)
  }

  if @settled is none and @watched.to - @watched.from >= settling_time { @settled = entry.offset }
}

// Nothing is known of the live processes after the last entry.
pub fn Boot.end_recording(edit self) {
  claim every pid: Pid { @state_of(pid) == (old self).state_of(pid).stopped() }
  claim every who: Holder {
    if (old self).agrees_with(who) { @agrees_with(who) }
  }

  for pid in @live { newest(edit @lifetimes, pid).see_until(@watched.to) }
  for pid in @alone { newest(edit @lifetimes, pid).alone.to = @watched.to }
  @live.clear()
  @alone.clear()
}

// `previous` is when the last sample before this entry's began. If entries were lost, this one may
// speak of processes that aren't live here, and that's passed over.
fn Boot.apply(edit self, entry: Entry, previous: Int) {
  proved require @watched.to <= previous <= entry.sampled.from
  claim @has_both_settings(old self, entry, previous)
  claim if entry.offset == (old @eras).last()?.offset { @eras == old @eras }
  claim @id == old @id and @watched.from == old @watched.from and @watched.to == entry.sampled.from
  claim every pid: Pid {
    @state_of(pid).comes_from((old self).state_of(pid), entry, pid)
  }

  claim every who: Holder {
    if (old self).lifetimes_agree_with(who)
        and (old self).state_of(who.pid).is_told_truly(entry, previous, who) {
      @agrees_with(who)
    }
  }

  @watched.to = entry.sampled.from
  if edit @eras.last() is some(era) and era.offset != entry.offset {
    era.uptime.to = entry.sampled.to
    @eras.push(Era { uptime: Span { from: previous, to: end_of_time }, offset: entry.offset })
  }

  if entry.in_use is some(numbers) { @end_all_but(numbers, entry.sampled.to) }
  @end_gone(entry.gone, previous, entry.sampled.to)
  @release(entry.released, previous)
  @add_program_changes(entry.ran, previous, entry.sampled)
  @add_births(entry.born, entry.sampled)
}

fn Boot.end_all_but(edit self, numbers: [Pid], by: Int) {
  claim every pid: Pid { @state_of(pid) == (old self).state_of(pid) }
  claim every who: Holder {
    if @state_of(who.pid).started != who.started or numbers.has(who.pid) or who.held.to <= by {
      @keeps_true(old self, who)
    }
  }

  in_use = Set.of(numbers)
  for pid in @unended.keys() {
    if not in_use.has(pid) { @end(pid, by) }
  }
}

fn Boot.end_gone(edit self, gone: [Pid], last_seen: Int, by: Int) {
  claim every pid: Pid {
    was = (old self).state_of(pid)
    @state_of(pid) == State { ..was, is_live: was.is_live and not gone.has(pid) }
  }

  claim every who: Holder {
    was = (old self).state_of(who.pid)
    if not (was.is_live and was.started == who.started and gone.has(who.pid)) or who.held.to <= by {
      @keeps_true(old self, who)
    }
  }

  for pid in gone {
    if not @live.swap_remove(pid) { continue }
    newest(edit @lifetimes, pid).see_until(last_seen)
    @end(pid, by)
  }
}

fn Boot.release(edit self, released: [Pid], alone_until: Int) {
  claim every pid: Pid {
    was = (old self).state_of(pid)
    @state_of(pid) == State { ..was, is_alone: was.is_alone and not released.has(pid) }
  }

  claim every who: Holder {
    if not ((old self).state_of(who.pid).rules_out(who) and released.has(who.pid))
        or alone_until < who.held.from {
      @keeps_true(old self, who)
    }
  }

  for pid in released {
    if @alone.swap_remove(pid) { newest(edit @lifetimes, pid).alone.to = alone_until }
  }
}

fn Boot.add_program_changes(edit self, changes: [ProgramChange], previous: Int, sampled: Span) {
  claim every pid: Pid { @state_of(pid) == (old self).state_of(pid) }
  claim every who: Holder { @keeps_true(old self, who) }

  for change in changes {
    if not @live.has(change.pid) { continue }
    edit lifetime = newest(edit @lifetimes, change.pid)
    lifetime.see_until(previous)
    lifetime.see_change(change.program, sampled)
  }
}

fn Boot.add_births(edit self, born: [Birth], sampled: Span) {
  claim every pid: Pid {
    if born.any(birth => birth.pid == pid) {
      any birth in born { birth.pid == pid and @state_of(pid).started == birth.started }
    } else {
      @state_of(pid) == (old self).state_of(pid)
    }
  }

  claim every who: Holder {
    if (old self).state_of(who.pid).are_true_births(born, sampled, who) {
      @keeps_true(old self, who)
    }
  }

  for birth in born { @add_birth(birth, sampled) }
}

fn Boot.end(edit self, pid: Pid, by: Int) {
  claim every other: Pid { @state_of(other) == (old self).state_of(other) }
  claim every who: Holder {
    if who.pid != pid or @state_of(pid).started != who.started or who.held.to <= by {
      @keeps_true(old self, who)
    }
  }

  newest(edit @lifetimes, pid).gone_by = by
  _ = @unended.swap_remove(pid)
}

// A process with the same start as before has had its number all along, though a recording ended or
// a sample missed it. /proc can lose sight of a process for a moment, when one of its threads
// execs.
fn Boot.add_birth(edit self, birth: Birth, sampled: Span) {
  claim @state_of(birth.pid).started == birth.started
  claim every pid: Pid {
    if pid != birth.pid { @state_of(pid) == (old self).state_of(pid) }
  }

  claim every who: Holder {
    if (old self).state_of(who.pid).is_true_birth(birth, sampled, who) {
      @keeps_true(old self, who)
    }
  }

  edit of_pid = @lifetimes.get_or_insert(birth.pid, [])
  if edit of_pid.last() is some(known) and known.started == birth.started {
    known.gone_by = none
  } else {
    if edit of_pid.last() is some(last) {
      last.gone_by = min(last.possible().to, birth.alone_from - 1)
    }

    of_pid.push(Lifetime {
      pid: birth.pid,
      started: birth.started,
      last_seen: sampled.from,
      alone: Span { from: birth.alone_from, to: sampled.from },
      parent: birth.parent,
    })
  }

  newest(edit @lifetimes, birth.pid).add_program(birth.program, sampled)
  @live.add(birth.pid)
  @alone.add(birth.pid)
  @unended.add(birth.pid)
}

fn newest(edit lifetimes: Map<Pid, List<Lifetime>>, pid: Pid) -> edit Lifetime {
  edit of_pid = lifetimes.get(pid) else panic("only a recorded number is looked up")
  of_pid[of_pid.size - 1]
}

fn Lifetime.see_until(edit self, time: Int) {
  @last_seen = time
  if edit @programs.last() is some(current) and not current.is_hidden { current.seen.to = time }
}

// A process loses its command line as it exits, and that isn't a new program. Nor is it one if the
// same command line comes back.
fn Lifetime.see_change(edit self, shown: Program, sampled: Span) {
  if edit @programs.last() is some(current)
      and shown.name == current.program.name
      and (shown.command.is_empty() or shown.command == current.program.command) {
    current.is_hidden = shown != current.program
  } else {
    @add_program(shown, sampled)
  }
}

fn Lifetime.add_program(edit self, program: Program, sampled: Span) {
  @programs.push(Sighting { program, seen: Span { from: sampled.to, to: sampled.from } })
}

pub fn Boot.lifetimes_of(self, pid: Pid) -> [Lifetime] { @lifetimes.get(pid) else [] }

// Returns at most `limit`, nearest first. The last is the first one that wasn't itself recorded.
pub fn Boot.ancestors(self, lifetime: Lifetime, limit: Int = Int.max_value()) -> List<Parent> {
  var found = List<Parent>(), visited = Set<(Pid, Int)>(), next = copy lifetime.parent
  while found.size < limit and next is some(parent) {
    if visited.has((parent.pid, parent.started)) { break }
    visited.add((parent.pid, parent.started))
    found.push(parent)
    next = @lifetimes_of(parent.pid).first_where(one => one.started == parent.started)?.parent
  }

  found
}

// Returns whether the clock may have been set at any of the boot's samples.
pub fn Boot.has_set_clock(self) -> Bool {
  // Each era begins at the last sample that had the setting before it.
  for at, era in @eras {
    last_sample = @eras.get(at + 1)?.uptime.from else @watched.to
    if last_sample + era.offset.to >= earliest_set_time { return true }
  }

  false
}

// What the wall clock most likely showed. This is only for people to read.
pub fn Boot.wall_time(self, uptime: Int) -> Int {
  // The last era has no end.
  era = @eras[@eras.partition_point(one => one.uptime.to <= uptime)]
  uptime + (era.offset.from + era.offset.to) / 2
}
