// How lifetimes are written for people to read.
import time
import ./boots { Boot, Lifetime }
import ./counter { Pid }
import ./entries { Parent, Program }
import ./history { History }
import ./spans { Span }

// A short note gives a lifetime by its programs' names alone.
pub type Detail = full | short

// How much of a lifetime a note shows. A listing has all of it.
const brief_command_bytes = 60
const brief_count = 3

const plain_name = ascii_set_where(c => c is 'a'..='z' | 'A'..='Z' | '0'..='9' | '_' | '.' | '-')

// `system.decode_file_name` turns a byte that isn't UTF-8 into this code point plus the byte.
const escaped_bytes = 0x10fe00

// A process chooses its own name and command line. So that neither can pass for something else, or
// break the line that it's on, this escapes quotes and whatever isn't printable.
fn quoted(text: Str) -> Text {
  var out = "\""
  for char in text.chars {
    if char is '"' | '\\' {
      out.add("\\{char}")
    } else if Int(char) - escaped_bytes is 0..=255 {
      out.add("\\x{(Int(char) - escaped_bytes).hex(2)}")
    } else if char.is_unsafe_to_print() or char is '\t' | '\n' | '\r' {
      out.add("\\u{Int(char).hex(4)}")
    } else {
      out.push_char(char)
    }
  }

  out + "\""
}

fn name(text: Str) -> Text {
  if not text.is_empty() and text.bytes.all(byte => plain_name.has(byte)) {
    text
  } else {
    quoted(text)
  }
}

// The name, and then the command line, if there's one.
fn program(running: Program, max_bytes: Int = Int.max_value()) -> Text {
  if running.command.is_empty() { return name(running.name) }
  command = running.command.join(" ")
  shown = command.first_bytes(min(max_bytes, command.size))
  "{name(running.name)} {quoted(shown)}{if shown.size < command.size { "..." } else { "" }}"
}

// Names one lifetime, by the start of its boot's id, its number, and the uptime at its start.
pub fn identity(boot: Boot, lifetime: Lifetime) -> Text {
  "{name(boot.id.id.first_bytes(8))}/{lifetime.pid}/{lifetime.started}"
}

fn moment(boot: Boot, uptime: Int) -> Text {
  time.format_ms(Moment.from_ms(boot.wall_time(uptime)))
}

fn ancestry(parents: [Parent]) -> Text {
  parents.map(parent => "{name(parent.name)}[{parent.pid}]").join(" < ")
}

// One record of a lifetime, and some uptimes at which a line may have been written.
pub data Occasion { lifetime: read Lifetime, uptimes: Span }

// A lifetime on one line, with what it was running on these occasions.
pub fn summary(boot: Boot, lifetime: Lifetime, occasions: [Occasion], detail: Detail) -> Text {
  claim if detail is :full { result.starts_with("{identity(boot, lifetime)} ") }

  running = activity(occasions, detail)
  if detail is :short { return running }

  var out = "{identity(boot, lifetime)} {running}"
  out.add(", started {moment(boot, lifetime.started)}")

  parents = boot.ancestors(lifetime, brief_count + 1)
  if not parents.is_empty() {
    out.add(", under {ancestry(parents.first_items(brief_count))}")
  }

  if parents.size > brief_count { out.add(" < ...") }
  out
}

// A process can run another program unseen, before its first sample or after its last. So this is
// only sure if one program was seen both before and after, each time that the clock showed the
// line's time.
fn activity(occasions: [Occasion], detail: Detail) -> Text {
  var programs = Set<Text>(), is_sure = true, previous: read Program? = none
  for occasion in occasions {
    lifetime = occasion.lifetime
    alive = occasion.uptimes.common(lifetime.possible())
    if alive.is_empty() { continue }
    for at in lifetime.programs_during(alive) {
      sighting = lifetime.programs[at]
      programs.add(match detail {
        :full => program(sighting.program, brief_command_bytes)
        :short => name(sighting.program.name)
      })

      is_sure = is_sure
        and sighting.seen.covers(alive)
        and (previous is none or previous == sighting.program)
      previous = sighting.program
    }
  }

  var shown = copy programs.keys().first_items(brief_count)
  if programs.size > brief_count { shown.push("{programs.size - brief_count} more") }
  verb = if detail is :full { "running " } else { "" }
  "{if is_sure { "" } else { "probably " }}{verb}{shown.join(" or ")}"
}

// Passes on the lifetimes of each boot, oldest first: all of them if `pids` is empty.
pub fn listing<E>(recorded: History, pids: [Pid], add: fn([u8]) fails E) {
  for boot in recorded.boots {
    (first, last) = (moment(boot, boot.watched.from), moment(boot, boot.watched.to))
    add("boot {name(boot.id.id)}, first sampled {first}, last sampled {last}\n")

    var places = List<(Int, Pid, Int)>()
    for pid, lifetimes in boot.lifetimes {
      if not (pids.is_empty() or pids.has(pid)) { continue }
      for at, lifetime in lifetimes { places.push((lifetime.started, pid, at)) }
    }

    for (_, pid, at) in places.sorted() { add(details(boot, boot.lifetimes_of(pid)[at])) }
  }
}

fn details(boot: Boot, lifetime: Lifetime) -> Text {
  var out = "{identity(boot, lifetime)}\n  started  {moment(boot, lifetime.started)}\n"
  parents = boot.ancestors(lifetime)
  if not parents.is_empty() { out.add("  under    {ancestry(parents)}\n") }

  for sighting in lifetime.programs {
    (first, last) = (moment(boot, sighting.seen.from), moment(boot, sighting.seen.to))
    seen = if sighting.seen.is_empty() { "once, at about {last}" } else { "from {first} to {last}" }
    out.add("  ran      {program(sighting.program)}, seen {seen}\n")
  }

  last_seen = moment(boot, lifetime.last_seen)
  out + match lifetime.gone_by {
    some(gone) => "  ended    between {last_seen} and {moment(boot, gone)}\n"
    none => "  no end recorded, last seen {last_seen}\n"
  }
}
