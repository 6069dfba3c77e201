// Reads the fields of a pattern that give a line's time.
import ./cursors { Cursor, digits }
import ./spans { Span }
import ./stamps { ClockTime, Parts, Stamp, Zone }
import ./stamp_forms

// A field gives the whole time, or one part of it.
pub type Part = whole | year | month | day | hour | minute | second | fraction | zone

// A `sought_stamp` is a `%t` that a `%*` searches for. There, ten digits could be any number.
pub table TimeField | letter: u8 | part: Part {
  stamp             | 't'        | :whole
  sought_stamp      | 't'        | :whole
  seconds           | 's'        | :whole
  milliseconds      | 'L'        | :whole
  microseconds      | 'U'        | :whole
  year              | 'Y'        | :year
  month_name        | 'b'        | :month
  month             | 'm'        | :month
  day               | 'd'        | :day
  hour              | 'H'        | :hour
  minute            | 'M'        | :minute
  second            | 'S'        | :second
  fraction          | 'f'        | :fraction
  zone              | 'z'        | :zone
}

// What the fields have read from a line.
pub type WrittenTime {
  whole: Stamp? = none,
  year: Int? = none,
  month: Int = 0,
  day: Int = 0,
  time: ClockTime = ClockTime { hour: 0, minute: 0 },
  offset: UtcOffset? = none,
}

type UtcOffset { sign: Int, hours: Int, minutes: Int }

pub fn WrittenTime.new() -> WrittenTime { WrittenTime {} }

// Returns the field's size, if it's there. Reading a field again replaces what it gave before.
pub fn WrittenTime.read(edit self, field: TimeField, line: [u8], at: Size) -> Size? {
  var cursor = Cursor { line, at }
  match field {
    :stamp => return @read_stamp(line[at..], 0)
    :sought_stamp => return @read_stamp(line, at)
    :seconds => {
      seconds = try cursor.run_of(digits)
      @whole = since_1970(seconds, fraction(edit cursor) else [])
    }
    :milliseconds => @whole = millisecond_since_1970(try cursor.run_of(digits), 1)
    :microseconds => @whole = millisecond_since_1970(try cursor.run_of(digits), 1000)
    :year => @year = try cursor.fixed_width_number(4)
    :month_name => @month = try cursor.month()
    :month => @month = try small_number(edit cursor)
    :day => @day = try small_number(edit cursor)
    :hour => @time.hour = try small_number(edit cursor)
    :minute => @time.minute = try small_number(edit cursor)
    :second => @time.second = try small_number(edit cursor)
    :fraction => @time.fraction = stamps.fraction_of(try cursor.run_of(digits))
    :zone => @offset = try utc_offset(edit cursor)
  }

  cursor.at - at
}

fn WrittenTime.read_stamp(edit self, line: [u8], at: Size) -> Size? {
  (stamp, size) = try stamp_forms.read_at(line, at)
  @whole = stamp
  size
}

pub fn WrittenTime.stamp(self) -> Stamp {
  if @whole is some(stamp) { return stamp }

  zone: Zone = match @offset {
    some(offset) => :seconds_east(offset.seconds() else return :impossible)
    none => :unstated
  }

  Parts { year: @year, month: @month, day: @day, time: @time, zone }.stamp()
}

fn UtcOffset.seconds(self) -> Int? {
  if @hours < 24 and @minutes < 60 { @sign * (@hours * 3600 + @minutes * 60) } else { none }
}

const seconds_to_year_10000 = 253_402_300_800

fn since_1970(seconds: [u8], fraction: [u8]) -> Stamp {
  match seconds.to_int() {
    some(count) if count < seconds_to_year_10000 =>
      :since_1970(stamps.fraction_of(fraction).shifted(count * 1000))
    else => :impossible
  }
}

fn millisecond_since_1970(count: [u8], per_millisecond: Int) -> Stamp {
  ms = (count.to_int() else return :impossible) / per_millisecond
  if ms / 1000 < seconds_to_year_10000 {
    :since_1970(Span { from: ms, to: ms })
  } else {
    :impossible
  }
}

// Reads a point and the digits after it, or else nothing.
fn fraction(edit cursor: Cursor) -> [u8]? {
  if cursor.rest() is not ['.', '0'..='9', ..] { return none }
  cursor.at += 1
  cursor.run_of(digits)
}

fn small_number(edit cursor: Cursor) -> Int? {
  cursor.fixed_width_number(2) else cursor.fixed_width_number(1)
}

// Z, -0500, +01:00, +03
fn utc_offset(edit cursor: Cursor) -> UtcOffset? {
  if cursor.eat("Z") { return UtcOffset { sign: 1, hours: 0, minutes: 0 } }
  sign = if cursor.eat("+") { 1 } else if cursor.eat("-") { -1 } else { return none }
  hours = try cursor.fixed_width_number(2)
  if cursor.rest() is [':', '0'..='9', ..] { cursor.at += 1 }
  minutes = if cursor.is_at(digits) { try cursor.fixed_width_number(2) } else { 0 }
  UtcOffset { sign, hours, minutes }
}
