// A plain model of the packet format, which turns a schema and a report into text and packets. It
// follows README.md's description, with bits as text, and has no routines or machine.
//
// It imports nothing of the program, so that one slip can't change both. Keep it so.
import codec
import crc
import decimal

pub data Range {
  low: Int,
  step: Int,
  steps: Int,
  places: decimal.Places,
  or_missing: Bool,
  change: Change? = none,
}

// Both ends are numbers of steps.
pub data Change { low: Int, high: Int }

pub fn Change.width(self) -> Int { width_for(@high - @low + 1) }

// Fields and cases are named n0, n1 and so on. Only a group's fields are optional.
pub type Part =
  | range(Range)
  | optional(Part)
  | group(List<Part>)
  | choice(List<Part>)
  | repeat(low: Int, high: Int, item: Part)
  | once(Part)

// What a report says for a part. A reading's code is its steps above the low end, and the one after
// the highest is missing. A `once`, or an optional field that's there, has its contents' value.
pub type Value =
  | code(Int)
  | absent
  | fields(List<Value>)
  | case(at: Int, contents: Value)
  | items(List<Value>)

pub fn Range.difference(self, steps: Int) -> Text { decimal.text(steps * @step, @places) }

pub fn Range.number(self, steps: Int) -> Text { decimal.text(@low + steps * @step, @places) }

pub fn Range.codes(self) -> Int {
  @steps + if @or_missing { 2 } else { 1 }
}

fn source_of(part: Part) -> Text {
  match part {
    :range(range) => {
      "{range.number(0)}..{range.number(range.steps)} step {decimal.text(range.step, range.places)}"
        + (if range.or_missing { " or missing" } else { "" })
        + if range.change is some(change) {
          " change {range.difference(change.low)}..{range.difference(change.high)}"
        } else {
          ""
        }
    }
    :optional(inner) => "optional {source_of(inner)}"
    :group(parts) => source_of_all(parts)
    :choice(parts) => "choice {source_of_all(parts)}"
    :repeat(low, high, item) => "repeat {low}..{high} of {source_of(item)}"
    :once(item) => "once {source_of(item)}"
  }
}

fn source_of_all(parts: [Part]) -> Text {
  "\{" + List.filled_by(parts.size, at => "n{at}: {source_of(parts[at])}").join("\n") + "}"
}

// The fewest bits that tell so many codes apart.
pub fn width_for(codes: Int) -> Int {
  var width = 0
  while 1 << width < codes { width += 1 }
  width
}

pub fn binary(code: Int, width: Int) -> Text {
  if width == 0 { "" } else { code.to_radix(2, width) }
}

// A context or a sample. Its JSON has <n> in place of sample n, and `values` has none for a missing
// reading. `bits` has every reading in full, and `following` has changes wherever it can.
pub data Piece {
  json: Text = "",
  bits: Text = "",
  following: Text = "",
  values: List<Int?> = [],

  // These go by a reading's path: its code if it's real, that in the sample before, and whether
  // `following` has it as a change.
  real: Map<Text, Int> = Map(),
  bases: Map<Text, Int> = Map(),
  is_change: Map<Text, Bool> = Map(),
}

fn Piece.add_code(edit self, code: Int, codes: Int) {
  @bits += binary(code, width_for(codes))
  @following += binary(code, width_for(codes))
}

// Adds a tag, a flag or a count.
fn Piece.add_number(edit self, number: Int, low: Int, high: Int) {
  @add_code(number - low, high - low + 1)
  @values.push(number)
}

fn Piece.add_reading(edit self, range: Range, code: Int, path: Str) {
  is_real = code <= range.steps
  @json += if is_real { range.number(code) } else { "null" }
  @values.push(if is_real { range.low + code * range.step } else { none })

  change = range.change else return @add_code(code, range.codes())
  full = "0" + binary(code, width_for(range.codes()))
  @bits += full
  if is_real { @real[path] = code }
  if is_real and @bases.get(path) is some(base) and change.low <= code - base <= change.high {
    @following += "1" + binary(code - base - change.low, change.width())
    @is_change[path] = true
  } else {
    @following += full
    @is_change[path] = false
  }
}

fn Piece.add(
  edit self,
  part: Part,
  value: Value,
  path: Str,
  in_sample: Bool,
  edit samples: List<Piece>,
) {
  match (part, value) {
    (:range(range), :code(code)) => @add_reading(range, code, path)
    (:optional(inner), _) => @add(inner, value, path, in_sample, edit samples)
    (:group(parts), :fields(values)) => {
      @json += "\{"
      for at, field in parts {
        is_absent = values[at] is :absent
        if field is :optional(_) {
          @add_number(if is_absent { 0 } else { 1 }, 0, 1)
        }

        if is_absent { continue }
        @json += if @json.ends_with("\{") { "\"n{at}\":" } else { ",\"n{at}\":" }
        @add(field, values[at], "{path}.n{at}", in_sample, edit samples)
      }

      @json += "}"
    }
    (:choice(parts), :case(at, contents)) => {
      @add_number(at, 0, parts.size - 1)
      if parts[at] == :group([]) {
        @json += "\"n{at}\""
        return
      }

      @json += "\{\"n{at}\":"
      @add(parts[at], contents, "{path}.n{at}", in_sample, edit samples)
      @json += "}"
    }
    (:repeat(low, high, item), :items(values)) => {
      @add_number(values.size, low, high)
      @json += "["
      for at, contents in values {
        if at > 0 { @json += "," }
        if in_sample {
          @add(item, contents, path, true, edit samples)
        } else {
          bases = if at == 0 { Map<Text, Int>() } else { samples[samples.size - 1].real }
          @add_sample(item, contents, path, bases, edit samples)
        }
      }

      @json += "]"
    }
    (:once(item), _) => {
      @values.push(1)
      @add_sample(item, value, path, Map(), edit samples)
    }
    else => panic("the value isn't one of this part")
  }
}

fn Piece.add_sample(
  edit self,
  item: Part,
  value: Value,
  path: Str,
  bases: Map<Text, Int>,
  edit samples: List<Piece>,
) {
  var sample = Piece { bases }
  sample.add(item, value, path, true, edit samples)
  @json += "<{samples.size}>"
  samples.push(sample)
}

// The sizes in bits of a value that has all that it can, for one way of settling its choices.
data Largest { bits: Int = 0, samples: List<Int> = [] }

fn largest_of(part: Part, in_sample: Bool) -> List<Largest> {
  all: List<Largest> = match part {
    :range(range) => [
      Largest { bits: width_for(range.codes()) + if range.change is none { 0 } else { 1 } },
    ]
    :optional(inner) => after(1, largest_of(inner, in_sample))
    :group(parts) => {
      var so_far: List<Largest> = [Largest {}]
      for field in parts {
        ways = largest_of(field, in_sample)
        so_far = so_far.flat_map(a => ways.map(b => Largest {
          bits: a.bits + b.bits,
          samples: a.samples + b.samples,
        }))
      }

      so_far
    }
    :choice(parts) =>
      after(width_for(parts.size), parts.flat_map(case => largest_of(case, in_sample)))
    :repeat(low, high, item) => {
      size = largest_of(item, true)[0].bits
      items = if in_sample {
        Largest { bits: high * size }
      } else {
        Largest { samples: List.filled(high, size) }
      }

      after(width_for(high - low + 1), [items])
    }
    :once(item) => [Largest { samples: [largest_of(item, true)[0].bits] }]
  }

  if all.any(way => not way.samples.is_empty()) {
    all
  } else {
    [Largest { bits: highest(all.map(way => way.bits)) }]
  }
}

fn after(bits: Int, ways: [Largest]) -> List<Largest> {
  ways.map(way => Largest { bits: bits + way.bits, samples: way.samples })
}

pub fn highest(numbers: [Int]) -> Int { numbers.max() else 0 }

pub fn most_bits(part: Part, in_sample: Bool) -> Int {
  highest(largest_of(part, in_sample).map(way => way.bits))
}

pub fn fewest_bits(part: Part, in_sample: Bool) -> Int {
  match part {
    :range(range) => if range.change is some(change) {
      1 + change.width()
    } else {
      width_for(range.codes())
    }
    :optional(_) => 1
    :group(parts) => parts.sum(field => fewest_bits(field, in_sample))
    :choice(parts) =>
      width_for(parts.size) + (parts.map(case => fewest_bits(case, in_sample)).min() else 0)
    :repeat(low, high, item) => width_for(high - low + 1)
      + if in_sample { low * fewest_bits(item, true) } else { 0 }
    :once(_) => 0
  }
}

// The kinds of sample that a report can have.
fn items_of(part: Part) -> List<Part> {
  match part {
    :range(_) => []
    :optional(inner) => items_of(inner)
    :group(parts) | :choice(parts) => parts.flat_map(items_of)
    :repeat(_, _, item) | :once(item) => [item]
  }
}

// What one kind of report asks of a packet, in bits.
pub data Needs { context: Int, sample_count: Int, smallest_sample: Int?, largest_sample: Int }

pub fn needs_of(reports: [Part], kind: Int) -> Needs {
  ways = after(width_for(reports.size), largest_of(reports[kind], false))
  Needs {
    context: highest(ways.map(way => way.bits)),
    sample_count: highest(ways.map(way => Int(way.samples.size))),
    smallest_sample: items_of(reports[kind]).map(item => fewest_bits(item, true)).min(),
    largest_sample: highest(ways.flat_map(way => way.samples)),
  }
}

pub data Frame { first_width: Int, count_width: Int, room: Int }

// The count gets the narrowest width that holds as many samples as the room that it leaves.
fn Needs.frame(self, packet_bits: Int) -> Frame {
  first_width = width_for(@sample_count)
  var frame = Frame { first_width, count_width: 0, room: packet_bits - @context - first_width }
  smallest = @smallest_sample else return frame
  while frame.count_width < width_for((frame.room / smallest).clamp(1, @sample_count) + 1) {
    frame.count_width += 1
    frame.room -= 1
  }

  frame
}

pub fn Needs.smallest_packet_bits(self) -> Int {
  var bits = @context + @largest_sample
  while @frame(bits).room < @largest_sample { bits += 1 }
  bits
}

// Returns the numbers of the samples in each packet, from their sizes in full and with changes.
fn share_out(sizes: [Int], following: [Int], room: Int) -> List<List<Int>> {
  var shares: List<List<Int>> = [[]]
  for number in 0..sizes.size {
    share = shares[shares.size - 1] + [number]
    if sizes[share[0]] + share[1..].sum(later => following[later]) > room { shares.push([]) }
    shares[shares.size - 1].push(number)
  }

  shares
}

fn packet_hex(frame: Frame, context: Str, samples: [Piece], share: [Int]) -> Text {
  row = context
    + binary(share.first() else 0, frame.first_width)
    + binary(share.size, frame.count_width)
    + share
      .map(number => if number == share[0] {
        samples[number].bits
      } else {
        samples[number].following
      })
      .join("")
  padded_hex(row)
}

pub fn padded_hex(row: Str) -> Text {
  padded = row.pad_end(row.size.round_up(8), '0')
  List
    .filled_by(
      padded.size / 4,
      at => (padded[4 * at..4 * at + 4].parse_digits(2) else panic("bits")).to_radix(16),
    )
    .join("")
}

// The reports are named n0, n1 and so on. `body_bytes` is the packet size without any check.
pub data Schema { body_bytes: Int, is_checked: Bool, reports: List<Part> }

pub fn Schema.check_bytes(self) -> Int {
  if @is_checked { 2 } else { 0 }
}

pub fn Schema.packet_bytes(self) -> Int { @body_bytes + @check_bytes() }

pub fn Schema.frame(self, kind: Int) -> Frame { needs_of(@reports, kind).frame(8 * @body_bytes) }

pub fn Schema.most_packets(self, kind: Int) -> Int {
  room = @frame(kind).room
  highest(
    largest_of(@reports[kind], false)
      .map(way => Int(share_out(way.samples, way.samples, room).size))
  )
}

pub fn Schema.source(self) -> Text {
  var source = "packet {@packet_bytes()} bytes" + if @is_checked { " checked\n" } else { "\n" }
  for at, report in @reports { source += "report n{at} {source_of(report)}\n" }
  source
}

pub const crc16 = crc.HighCrc.of(0x1021, 16)

// The CRC of the schema's words and then these bytes, in hex.
pub fn Schema.crc_hex(self, bytes: [u8]) -> Text {
  var spaced = @source()
  for sign in ["\{", "}", ":", ".."] { spaced = spaced.replace(sign, " {sign} ") }
  crc16.update_raw(0xffff, concat([spaced.words().list().join(" "), bytes])).hex(4)
}

fn Schema.with_any_check(self, line: Str) -> Text {
  if @is_checked { line + @crc_hex(bytes_of(line)) } else { line }
}

pub fn bytes_of(line: Str) -> List<u8> { codec.from_hex(line) else panic("the model writes hex") }

// A report, and the packets that it should become. `shares` has each one's sample numbers.
pub data Report {
  kind: Int,
  context: Piece,
  samples: List<Piece>,
  shares: List<List<Int>>,
  lines: List<Text>,
}

pub fn Schema.report(self, kind: Int, contents: Value) -> Report {
  var context = Piece {}, samples = List<Piece>()
  context.add(:choice(@reports), :case(kind, contents), "", false, edit samples)
  frame = @frame(kind)
  shares = share_out(
    samples.map(sample => Int(sample.bits.size)),
    samples.map(sample => Int(sample.following.size)),
    frame.room,
  )
  lines = shares.map(share => @with_any_check(packet_hex(frame, context.bits, samples, share)))
  Report { kind, context, samples, shares, lines }
}

// For each sample, the paths of its readings that have `change`, and whether each was sent as one.
pub fn Report.flags(self) -> List<(Text, Bool)> {
  @shares.flat_map(share => share.flat_map(number => {
    @samples[number].is_change.map(
      (path, is_change) => ("{path}", is_change and number != share[0])
    )
  }))
}

// The report's JSON, if just these of its packets arrive.
pub fn Report.json_after(self, packets: [Int]) -> Text {
  arrived = packets.flat_map(at => @shares[at])
  var json = copy @context.json
  for number, sample in @samples {
    json = json.replace("<{number}>", if arrived.has(number) { sample.json } else { `{"$lost":1}` })
  }

  json
}

pub fn Report.json(self) -> Text { @json_after(List.filled_by(@lines.size, at => at)) }

pub fn ranges_of(part: Part) -> List<Range> {
  match part {
    :range(range) => [range]
    :optional(inner) | :repeat(_, _, inner) | :once(inner) => ranges_of(inner)
    :group(parts) | :choice(parts) => parts.flat_map(ranges_of)
  }
}

// Compares in ten-thousandths, since no range is drawn with more than four places.
pub fn Range.has(self, units: Int, places: Int) -> Bool {
  unit = i128(Int(10).pow(4 - @places))
  above_low = i128(units) * Int(10).pow(4 - places) - unit * @low
  above_low % (unit * @step) == 0 and 0 <= above_low / (unit * @step) <= @steps
}
