// Reads the fields of a pattern that give a line's time.
import ./spans { Span }
import ./stamps { ClockTime, Parts, Stamp, Zone }

// A field gives the whole time, or one part of it.
pub type Part = whole | year | month | day | hour | minute | second | fraction | zone

// A `sought_stamp` is a `%t` that a `%*` searches for. There, ten digits could be any number.
pub table TimeField | letter: u8 | part: Part {
  stamp             | 't'        | :whole
  sought_stamp      | 't'        | :whole
  seconds           | 's'        | :whole
  milliseconds      | 'L'        | :whole
  microseconds      | 'U'        | :whole
  year              | 'Y'        | :year
  month_name        | 'b'        | :month
  month             | 'm'        | :month
  day               | 'd'        | :day
  hour              | 'H'        | :hour
  minute            | 'M'        | :minute
  second            | 'S'        | :second
  fraction          | 'f'        | :fraction
  zone              | 'z'        | :zone
}

// What the fields have read from a line.
pub type WrittenTime {
  whole: Stamp? = none,
  year: Int? = none,
  month: Int = 0,
  day: Int = 0,
  time: ClockTime = ClockTime { hour: 0, minute: 0 },
  offset: UtcOffset? = none,
}

type UtcOffset { sign: Int, hours: Int, minutes: Int }

pub fn WrittenTime.new() -> WrittenTime { WrittenTime {} }

// Returns the field's size, if it's there. Reading a field again replaces what it gave before.
pub fn WrittenTime.read(edit self, field: TimeField, line: [u8], at: Size) -> Size? {
  var rest = Rest { bytes: line[at..] }
  match field {
    :stamp => return @read_stamp(line[at..], 0)
    :sought_stamp => return @read_stamp(line, at)
    :seconds => {
      seconds = try rest.digits()
      @whole = since_1970(seconds, rest.fraction() else [])
    }
    :milliseconds => @whole = millisecond_since_1970(try rest.digits(), 1)
    :microseconds => @whole = millisecond_since_1970(try rest.digits(), 1000)
    :year => @year = try rest.number(4)
    :month_name => @month = try rest.month()
    :month => @month = try rest.small_number()
    :day => @day = try rest.small_number()
    :hour => @time.hour = try rest.small_number()
    :minute => @time.minute = try rest.small_number()
    :second => @time.second = try rest.small_number()
    :fraction => @time.fraction = stamps.fraction_of(try rest.digits())
    :zone => @offset = try rest.offset()
  }

  line.size - at - rest.bytes.size
}

fn WrittenTime.read_stamp(edit self, line: [u8], at: Size) -> Size? {
  (stamp, size) = try stamps.read_at(line, at)
  @whole = stamp
  size
}

pub fn WrittenTime.stamp(self) -> Stamp {
  if @whole is some(stamp) { return stamp }

  zone: Zone = match @offset {
    some(offset) => :seconds_east(offset.seconds() else return :impossible)
    none => :unstated
  }

  Parts { year: @year, month: @month, day: @day, time: @time, zone }.stamp()
}

fn UtcOffset.seconds(self) -> Int? {
  if @hours < 24 and @minutes < 60 { @sign * (@hours * 3600 + @minutes * 60) } else { none }
}

const seconds_to_year_10000 = 253_402_300_800

fn since_1970(seconds: [u8], fraction: [u8]) -> Stamp {
  match seconds.to_int() {
    some(count) if count < seconds_to_year_10000 =>
      :since_1970(stamps.fraction_of(fraction).shifted(count * 1000))
    else => :impossible
  }
}

fn millisecond_since_1970(count: [u8], per_millisecond: Int) -> Stamp {
  ms = (count.to_int() else return :impossible) / per_millisecond
  if ms / 1000 < seconds_to_year_10000 {
    :since_1970(Span { from: ms, to: ms })
  } else {
    :impossible
  }
}

const digits = ascii_set("0123456789")

// What's left of a line. Each method takes what it reads off the front.
type Rest { bytes: [u8] }

fn Rest.eat(edit self, text: Str) -> Bool {
  @bytes = @bytes.strip_prefix(text) else return false
  true
}

fn Rest.digits(edit self) -> [u8]? {
  found = @bytes[..@bytes.skip(0, digits)]
  @bytes = @bytes[found.size..]
  if found.is_empty() { none } else { found }
}

fn Rest.fraction(edit self) -> [u8]? {
  if @bytes is not ['.', '0'..='9', ..] { return none }
  @bytes = @bytes[1..]
  @digits()
}

fn Rest.number(edit self, size: Size) -> Int? {
  number = try (try @bytes.slice(0, size)).parse_digits(10)
  @bytes = @bytes[size..]
  Int(number)
}

fn Rest.small_number(edit self) -> Int? { @number(2) else @number(1) }

fn Rest.month(edit self) -> Int? { 1 + try stamps.months.find_where(name => @eat(name)) }

// Z, -0500, +01:00, +03
fn Rest.offset(edit self) -> UtcOffset? {
  if @eat("Z") { return UtcOffset { sign: 1, hours: 0, minutes: 0 } }
  sign = if @eat("+") { 1 } else if @eat("-") { -1 } else { return none }
  hours = try @number(2)
  if @bytes is [':', '0'..='9', ..] { @bytes = @bytes[1..] }
  UtcOffset { sign, hours, minutes: if @bytes is ['0'..='9', ..] { try @number(2) } else { 0 } }
}
