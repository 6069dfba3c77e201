// What a history file holds: a header, and then a line for each entry.
//
// An entry tells what a sample found changed. It also vouches that nothing else has changed since
// the entry that it follows. Each line has its own checksum, so a crash or damage can only lose
// whole entries, and the link from one to the next shows that it did.
import codec
import crc
import json { Json }
import ./counter { Pid }
import ./spans { Millis, Span }

pub const header = "who-had-that-number history 1"

// A container has numbers of its own under its host's boot id, so each time that one is started
// counts as a boot. The start of process 1 tells them apart.
pub data BootId { id: Text, init_started: Millis }

// `command` is empty if the process had none to show, as with a kernel thread or a zombie.
pub data Program { name: Text, command: List<Text> = [] }

// The parent that a process had when it was first seen.
pub data Parent { pid: Pid, started: Millis, name: Text }

// The kernel rounds the start of a process down to a tick of this many milliseconds.
pub const tick = 10

pub data Birth {
  pid: Pid,
  started: Millis,
  alone_from: Millis,  // No earlier process had the number at this uptime or later.
  parent: Parent?,
  program: Program,
}

// A process shows another name or command line than it did. It may have run a new program, or only
// lost its command line or got it back. `Lifetime.see_change` tells which.
pub data ProgramChange { pid: Pid, program: Program }

// The uptimes at which the entry before this one and the sample before this one began. They differ
// if samples in between found nothing new.
pub data Link { entry: Millis, sample: Millis }

// The lists take effect in the order that they're declared.
pub data Entry {
  boot: BootId,
  sampled: Span,                  // the uptimes between which the sample was taken
  offset: Span,                   // where the clock's offset lay at that time
  follows: Link? = none,          // none in a recording's first entry
  in_use: List<Pid>? = none,      // all the machine's process numbers, in a recording's first entry
  gone: List<Pid> = [],           // processes that have ended since the sample before
  released: List<Pid> = [],       // ended processes' numbers, no longer known to be unused
  ran: List<ProgramChange> = [],  // the file's name for them, though not all are new programs
  born: List<Birth> = [],
} where sampled.is_reading() and offset.is_reading()

pub Entry is Json { is_saved = true }

fn checksum(body: [u8]) -> Text { codec.hex(crc.crc32(0, body).be_bytes()) }

// The line comes without a line break.
pub fn Entry.to_line(self) -> Text {
  body = json.encode(self)
  "{checksum(body)} {body}"
}

// Returns none if the line is damaged.
pub fn Entry.from_line(line: [u8]) -> Entry? {
  (sum, some(body)) = line.cut(' ') else return none
  if sum != checksum(body).bytes { return none }
  json.decode_saved<Entry>(body) catch _ { none }
}
