// Turns one recording's samples into the entries of a history.
import ./boots { State }
import ./counter { Pid }
import ./entries { Birth, BootId, Entry, Link, Parent, Program, ProgramChange }
import ./reuse { Watch }
import ./samples { Processes, Sample, find_elder, is_still_there }
import ./spans { Span }
import ./truth { Holder, Places, is_true_sample, is_true_step }

part proofs/tracker

// With nothing to tell, an entry is still made this often, in milliseconds. That's the most
// coverage that's lost if the recorder is killed.
const heartbeat = 5000

// How far readings of the same offset may differ, in milliseconds, from rounding and delays.
const offset_jitter = 2

pub type Tracker {
  pub readonly boot: BootId,
  pub readonly latest: Sample,
  watch: Watch,
  followed: Map<Pid, Program> = Map(),  // the live processes of the trees, and their programs

  // What the last entry said.
  pub readonly entry_began: Int,
  pub readonly offset: Span,
}

// Returns the tracker and the recording's first entry.
pub fn Tracker.start(boot: BootId, take first: Sample) -> (Tracker, Entry) {
  claim identical(result.0.latest, first)
    and result.0.has_made(result.1)
    and result.1.follows is none
  claim result.0.boot == boot and result.0.offset.covers(first.offset)

  // The entry is true, whatever earlier recordings have saved.
  claim every who: Holder, at: Places, state: State {
    if is_true_sample(first, at, who)
        and state == state.stopped()
        and state.is_past(who, at.before) {
      result.0.accounts_for(who, at) and result.0.tells_truly(result.1, 0, state, who, at)
    }
  }

  var tracker = Tracker {
    boot,
    watch: Watch.new(first),
    entry_began: first.taken.from,
    offset: first.offset.widened(offset_jitter),
    latest: first,
  }

  var entry = tracker.new_entry()
  entry.in_use = tracker.latest.processes.keys().sorted()
  tracker.note_programs(edit entry)
  (tracker, entry)
}

// Returns the processes that the trees have now. One stays in its tree when its parent ends.
pub fn Tracker.members(self, processes: Processes) -> Set<Pid> {
  survivors = @followed.keys().filter(pid => is_still_there(pid, @latest.processes, processes))
  samples.trees(processes, survivors)
}

// Returns none if the sample isn't worth an entry. The last sample of a recording always is.
pub fn Tracker.observe(edit self, take sample: Sample, is_last: Bool = false) -> Entry? {
  claim identical(@latest, sample) and @boot == old @boot
  claim match result {
    some(entry) => @has_made(entry)
      and entry.follows == Link { entry: old @entry_began, sample: old @latest.taken.from }
    none => @entry_began == old @entry_began and @offset == old @offset
  }

  // So a step in the clock always makes an entry.
  claim @offset.covers(sample.offset)

  // The entry is true. If there's none, all that the last one said is still true.
  claim every who: Holder, from: Places, to: Places, state: State {
    if is_true_step(old @latest, from, sample, to, who)
        and (old self).accounts_for(who, from)
        and (old self).backs(state, who, from) {
      @accounts_for(who, to) and match result {
        some(entry) => @tells_truly(entry, old @latest.taken.from, state, who, to)
        none => @backs(state, who, to)
      }
    }
  }

  earlier = replace(edit @latest, sample)
  has_stepped = @update_offset()

  var entry = @new_entry()
  entry.follows = Link { entry: @entry_began, sample: earlier.taken.from }
  entry.gone = remove_ended(edit @followed, earlier.processes, @latest.processes)
  entry.released = @watch.advance(earlier, @latest, entry.gone)
  @note_programs(edit entry)

  has_news = entry.gone.size + entry.released.size + entry.ran.size + entry.born.size > 0
  is_due = entry.sampled.from - @entry_began >= heartbeat
  if not (has_news or has_stepped or is_due or is_last) { return none }

  @entry_began = entry.sampled.from
  entry
}

// Returns the ones that it removed.
fn remove_ended(
  edit followed: Map<Pid, Program>,
  earlier: Processes,
  later: Processes,
) -> List<Pid> {
  claim every pid: Pid {
    result.has(pid) == ((old followed).has(pid) and not is_still_there(pid, earlier, later))
      and followed.has(pid) == ((old followed).has(pid) and not result.has(pid))
  }

  gone = followed.keys().filter(pid => not is_still_there(pid, earlier, later))
  for pid in gone { _ = followed.swap_remove(pid) }
  gone
}

fn Tracker.new_entry(self) -> Entry {
  Entry { boot: @boot, sampled: @latest.taken, offset: @offset }
}

// Returns whether the offset had to change. It also does after a reading that was held up, since
// so wide a range could hide a small step.
fn Tracker.update_offset(edit self) -> Bool {
  claim @offset.covers(@latest.offset)

  reading = @latest.offset
  if @offset.covers(reading) and reading.widened(2 * offset_jitter).covers(@offset) { return false }
  @offset = reading.widened(offset_jitter)
  true
}

// Adds to the entry the latest sample's new processes, and each change in an old one's name or
// command line, even if it has only lost that.
fn Tracker.note_programs(edit self, edit entry: Entry) {
  proved require entry.born.is_empty()
  claim identical(self, Tracker { ..old self, followed: @followed })
  claim identical(entry, Entry { ..old entry, ran: entry.ran, born: entry.born })
  claim every pid, _ in old @followed { @followed.has(pid) }
  claim every born in entry.born {
    @followed.has(born.pid)
      and @latest.processes.get(born.pid)?.started == born.started
      and born.alone_from == @watch.alone_from(born.pid, born.started)
  }

  for pid, program in @latest.programs {
    if @followed.get(pid) is some(known) {
      if program == known { continue }
      entry.ran.push(ProgramChange { pid, program })
    } else {
      entry.born.push(birth(@latest.processes, @watch, pid, program))
    }

    @followed[pid] = program
  }
}

fn birth(processes: Processes, watch: Watch, pid: Pid, program: Program) -> Birth {
  process = processes.get(pid) else panic("a sample only has the programs of its own processes")
  parent = find_elder(processes, process, process.parent).map(number => {
    elder = processes.get(number) else panic("find_elder returns one of the processes")
    Parent { pid: number, started: elder.started, name: elder.name }
  })

  alone_from = watch.alone_from(pid, process.started)
  Birth { pid, started: process.started, alone_from, parent, program }
}
