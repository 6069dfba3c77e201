import random
import ./spans { Span }
import ./stamps { Stamp }
import ./line_stamps
import ./stamp_forms

fn matched(pattern: Str, line: Str) -> (List<Pid>, Stamp)? {
  found = try fields(Pattern.parse(pattern, :format), line)
  (found.pids, found.time.stamp())
}

// The numbers that this part of a pattern finds, after a time.
fn pids(pattern: Str, line: Str) -> List<Pid>? { (try matched("%s|{pattern}", "1|{line}")).0 }

test pids {
  "%p>%p", "7>0012 and more"                   => [7, 12]
  "%p %p %p", "0 4194304 99999999999999999999" => []
  "%p", "a7"                                   => none
  "a  %p", "a\t \t7"                           => [7]
  "a %p", "a7"                                 => none
  "a\t%p", "a 7"                               => none
  "a \t%p", "a \t7"                            => none
  "%%%p", "%7"                                 => [7]
  "%*%p", "7 8"                                => [7]
  "%*%p;", "7 8; 9;"                           => [8]
  "%*%p%*", "a 7"                              => [7]
  "%*1%p", "217 18"                            => [8]
  "1%*%p", "17 8"                              => [8]
  "%* %p;", "  7  8;"                          => [8]
  "%*\t %p;", " \t\t7 \t\t8;"                  => [8]
  "%*aab%p", "aaab7"                           => [7]
}

test "a search for a time stops at the first, even if it doesn't exist" {
  expect matched("%*%t", "a 2027-01-05 24:00:00, due 2027-01-05 12:00:00")?.1 == :impossible
}

test "a search for a time passes over ten digits, unless they're sure to be one" {
  date = "2027-01-05 12:00:00"
  expect matched(each("%*%t", "%* %t"), "sent 1799141400 at {date}")?.1 == line_stamps.find(date)
  expect matched(each("%*%t", "%*(%t"), "audit(1799141400) {date}")?.1
    == line_stamps.find("1799141400")
  expect matched("%*ts=%t", "a ts=1799141400")?.1 == line_stamps.find("1799141400")
}

test "nothing is kept from a place where only a part of the pattern fitted" {
  expect matched("%*%p %m/%d %H:%M;", "7 1/2 3:04, 8 5/6 7:08;") == matched("%p %t", "8 May 6 7:08")
}

fn count_of(line: Str, at: Size, is_wanted: fn(u8) -> Bool) -> Size {
  line.bytes[at..].find_where(byte => not is_wanted(byte)) else (line.size - at)
}

// A slow model, which tries every length for every `%*`. It knows `%t` and `%L` as times.
fn model(pattern: Str, line: Str, at: Size) -> (List<Pid>, Stamp?)? {
  digit_count = count_of(line, at, byte => byte is '0'..='9')
  blank_count = count_of(line, at, byte => byte is ' ' | '\t')
  number = line[at..at + digit_count].to_int()
  match pattern.bytes {
    [] => ([], none)
    ['%', '*', ..] => {
      for end in at..=line.size {
        if end > 0 and count_of(line, end - 1, byte => byte is '0'..='9') >= 2 { continue }
        if model(pattern[2..], line, end) is some(found) { return found }
      }

      none
    }
    ['%', 'p' | 'L', ..] if digit_count == 0 => none
    ['%', 'p', ..] => {
      var found = try model(pattern[2..], line, at + digit_count)
      if number is some(pid) and 1 <= pid < 4_194_304 { found.0.insert(0, pid) }
      found
    }
    ['%', 'L', ..] => {
      stamp: Stamp = match number {
        some(ms) if ms < 253_402_300_800_000 => :since_1970(Span { from: ms, to: ms })
        else => :impossible
      }

      ((try model(pattern[2..], line, at + digit_count)).0, stamp)
    }
    ['%', 't', ..] => {
      (stamp, size) = try stamp_forms.read_at(line, at)
      ((try model(pattern[2..], line, at + size)).0, stamp)
    }
    [' ', ..] if blank_count > 0 => {
      model(pattern[count_of(pattern, 0, byte => byte == ' ')..], line, at + blank_count)
    }
    [byte, ..] => if line.get(at) == byte { model(pattern[1..], line, at + 1) } else { none }
  }
}

// Pieces of a pattern, each with a text that it matches. No run of digits here adds up to ten,
// since the model doesn't know where `%t` reads those.
const pieces: [(Str, Str); 10] = [
  ("%*", ""),
  ("%*", "a 123\t"),
  ("%p", "412"),
  ("%p", "000"),
  (" ", " "),
  (" ", "\t\t "),
  ("\t", "\t"),
  ("a", "a"),
  ("123", "123"),
  (";", ";"),
]

const times: [(Str, Str); 2] = [("%L", "123456"), ("%t", "Jan 7 12:00:01Z")]

test "matching agrees with a model that tries every way" (seed: u32) {
  var rng = random.new(seed)
  for _ in 0..200 {
    var chosen = List.filled_by(rng.below(7), _ => pieces[rng.below(pieces.size)])
    chosen.insert(rng.below(chosen.size + 1), times[rng.below(times.size)])

    // The line is the pattern's own, with some pieces lost and some out of place.
    var line = ""
    for (_, text) in chosen {
      while rng.below(4) == 0 { line += chosen[rng.below(chosen.size)].1 }
      if rng.below(12) > 0 { line += text }
    }

    pattern = chosen.map(piece => piece.0).join("")
    expect (pattern, line, matched(pattern, line).map(found => (found.0, some(found.1))))
      == (pattern, line, model(pattern, line, 0))
  }
}
