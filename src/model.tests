// A plain model of the packet format, and the drawing of cases for it. The model follows
// README.md's description of a packet, with bits as text, and has no routines or machine.
import codec
import crc
import decimal
import random { Rng }

pub data Range {
  low: Int,
  step: Int,
  steps: Int,
  places: decimal.Places,
  or_missing: Bool,
  change: Change? = none,
}

// Both ends are numbers of steps.
pub data Change { low: Int, high: Int }

pub fn Change.width(self) -> Int { width_for(@high - @low + 1) }

// Fields and cases are named n0, n1 and so on. Only a group's fields are optional.
pub type Part =
  | range(Range)
  | optional(Part)
  | group(List<Part>)
  | choice(List<Part>)
  | repeat(low: Int, high: Int, item: Part)
  | once(Part)

// A drawn repeat's low end is at most `most_low`, and its high end at most `most_spread` above
// that.
const most_low = 2
const most_spread = 19
pub const longest_repeat = most_low + most_spread

fn random_part(edit rng: Rng, depth: Int, in_sample: Bool) -> Part {
  if rng.chance(0.05) { return random_hollow(edit rng) }
  match if depth == 0 { 0 } else { rng.below(7) } {
    1 => random_group(edit rng, depth - 1, in_sample)
    2 => :choice(List.filled_by(1 + rng.below(3), _ => {
      if rng.chance(0.25) {
        random_hollow(edit rng)
      } else {
        random_part(edit rng, depth - 1, in_sample)
      }
    }))
    3 | 4 | 5 => {
      low = rng.below(most_low + 1)
      high = max(low + rng.below(if in_sample { 3 } else { most_spread + 1 }), 1)
      :repeat(low, high, random_item(edit rng, depth - 1))
    }
    6 if not in_sample => :once(random_item(edit rng, depth - 1))
    else => {
      // Counts of steps gather around powers of two, where a width is easiest to get wrong.
      steps = (1 << rng.below(if rng.chance(0.1) { 52 } else { 9 })) + rng.below(3) - 1
      :range(Range {
        low: rng.below(4000) - 2000,
        step: 1 + rng.below(25),
        steps,
        places: rng.below(5),
        or_missing: rng.chance(0.5),
      })
    }
  }
}

// A part that has no values at all.
fn random_hollow(edit rng: Rng) -> Part {
  if rng.chance(0.7) { :group([]) } else { :group([:group([])]) }
}

// A schema may only repeat what takes some bits.
fn random_item(edit rng: Rng, depth: Int) -> Part {
  item = random_part(edit rng, depth, true)
  if fewest_bits(item, true) > 0 { item } else { random_item(edit rng, depth) }
}

fn random_group(edit rng: Rng, depth: Int, in_sample: Bool) -> Part {
  :group(List.filled_by(1 + rng.below(3), _ => {
    part = random_part(edit rng, depth, in_sample)
    if rng.chance(0.25) { Part.optional(part) } else { part }
  }))
}

// Gives a `change` to most of the readings that can have one.
fn with_changes(edit rng: Rng, part: Part, in_sample: Bool) -> Part {
  match part {
    :range(range) if in_sample and range.codes() > 1 and rng.chance(0.8) => {
      most_codes = 1 << rng.below(width_for(range.codes()))
      span = max(most_codes - 1 - rng.below(3), 0)
      low = [-span / 2, -span, 0, rng.below(7) - 3][rng.below(4)]
      :range(Range { ..range, change: Change { low, high: low + span } })
    }
    :optional(inner) => :optional(with_changes(edit rng, inner, in_sample))
    :group(parts) => :group(parts.map(inner => with_changes(edit rng, inner, in_sample)))
    :choice(parts) => :choice(parts.map(inner => with_changes(edit rng, inner, in_sample)))
    :repeat(low, high, item) if not in_sample =>
      :repeat(low, high, with_changes(edit rng, item, true))
    else => part
  }
}

pub fn Range.difference(self, steps: Int) -> Text { decimal.text(steps * @step, @places) }

pub fn Range.number(self, steps: Int) -> Text { decimal.text(@low + steps * @step, @places) }

pub fn Range.codes(self) -> Int {
  @steps + if @or_missing { 2 } else { 1 }
}

fn source_of(part: Part) -> Text {
  match part {
    :range(range) => {
      "{range.number(0)}..{range.number(range.steps)} step {decimal.text(range.step, range.places)}"
        + (if range.or_missing { " or missing" } else { "" })
        + if range.change is some(change) {
          " change {range.difference(change.low)}..{range.difference(change.high)}"
        } else {
          ""
        }
    }
    :optional(inner) => "optional {source_of(inner)}"
    :group(parts) => source_of_all(parts)
    :choice(parts) => "choice {source_of_all(parts)}"
    :repeat(low, high, item) => "repeat {low}..{high} of {source_of(item)}"
    :once(item) => "once {source_of(item)}"
  }
}

fn source_of_all(parts: [Part]) -> Text {
  "\{" + List.filled_by(parts.size, at => "n{at}: {source_of(parts[at])}").join("\n") + "}"
}

// The fewest bits that tell so many codes apart.
pub fn width_for(codes: Int) -> Int {
  var width = 0
  while 1 << width < codes { width += 1 }
  width
}

pub fn binary(code: Int, width: Int) -> Text {
  if width == 0 { "" } else { code.to_radix(2, width) }
}

// A random value. Its JSON has <n> in place of sample n, and `values` has none for a missing
// reading. `bits` has every reading in full, and `following` has changes wherever it can.
pub data Drawn {
  json: Text = "",
  bits: Text = "",
  following: Text = "",
  values: List<Int?> = [],

  // These go by a reading's path: its code if it's real, that in the sample before, and whether
  // `following` has it as a change.
  real: Map<Text, Int> = Map(),
  bases: Map<Text, Int> = Map(),
  is_change: Map<Text, Bool> = Map(),
}

fn random_code(edit rng: Rng, codes: Int) -> Int {
  [0, codes - 1, max(codes - 2, 0), rng.below(codes)][rng.below(4)]
}

fn Drawn.pick(edit self, edit rng: Rng, codes: Int) -> Int {
  code = random_code(edit rng, codes)
  @bits += binary(code, width_for(codes))
  @following += binary(code, width_for(codes))
  code
}

// Codes gather around both ends of the change, just inside and just outside.
fn Drawn.pick_reading(edit self, edit rng: Rng, range: Range, path: Str) -> Int {
  change = range.change else return @pick(edit rng, range.codes())
  var code = random_code(edit rng, range.codes())
  if @bases.get(path) is some(base) and rng.chance(0.8) {
    inside = change.low + rng.below(change.high - change.low + 1)
    near = base + [change.low - 1, change.low, inside, change.high, change.high + 1][rng.below(5)]
    if 0 <= near < range.codes() { code = near }
  }

  full = "0" + binary(code, width_for(range.codes()))
  @bits += full
  if code <= range.steps { @real[path] = code }
  if code <= range.steps
      and @bases.get(path) is some(base)
      and change.low <= code - base <= change.high {
    @following += "1" + binary(code - base - change.low, change.width())
    @is_change[path] = true
  } else {
    @following += full
    @is_change[path] = false
  }

  code
}

// Picks a tag, a flag or a count.
fn Drawn.pick_number(edit self, edit rng: Rng, low: Int, high: Int) -> Int {
  number = low + @pick(edit rng, high - low + 1)
  @values.push(number)
  number
}

fn Drawn.add(
  edit self,
  edit rng: Rng,
  part: Part,
  path: Str,
  in_sample: Bool,
  edit samples: List<Drawn>,
) {
  match part {
    :range(range) => {
      code = @pick_reading(edit rng, range, path)
      @json += if code > range.steps { "null" } else { range.number(code) }
      @values.push(if code > range.steps { none } else { range.low + code * range.step })
    }
    :optional(inner) => @add(edit rng, inner, path, in_sample, edit samples)
    :group(parts) => {
      @json += "\{"
      for at, field in parts {
        if field is :optional(_) and @pick_number(edit rng, 0, 1) == 0 { continue }
        @json += if @json.ends_with("\{") { "\"n{at}\":" } else { ",\"n{at}\":" }
        @add(edit rng, field, "{path}.n{at}", in_sample, edit samples)
      }

      @json += "}"
    }
    :choice(parts) => {
      at = @pick_number(edit rng, 0, parts.size - 1)
      if parts[at] == :group([]) {
        @json += "\"n{at}\""
        return
      }

      @json += "\{\"n{at}\":"
      @add(edit rng, parts[at], "{path}.n{at}", in_sample, edit samples)
      @json += "}"
    }
    :repeat(low, high, item) => {
      @json += "["
      for at in 0..@pick_number(edit rng, low, high) {
        if at > 0 { @json += "," }
        if in_sample {
          @add(edit rng, item, path, true, edit samples)
        } else {
          bases = if at == 0 { Map<Text, Int>() } else { samples[samples.size - 1].real }
          @add_sample(edit rng, item, path, bases, edit samples)
        }
      }

      @json += "]"
    }
    :once(item) => {
      @values.push(1)
      @add_sample(edit rng, item, path, Map(), edit samples)
    }
  }
}

fn Drawn.add_sample(
  edit self,
  edit rng: Rng,
  item: Part,
  path: Str,
  bases: Map<Text, Int>,
  edit samples: List<Drawn>,
) {
  var sample = Drawn { bases }
  sample.add(edit rng, item, path, true, edit samples)
  @json += "<{samples.size}>"
  samples.push(sample)
}

// The sizes in bits of a value that has all that it can, for one way of settling its choices.
data Largest { bits: Int = 0, samples: List<Int> = [] }

fn largest_of(part: Part, in_sample: Bool) -> List<Largest> {
  all: List<Largest> = match part {
    :range(range) => [
      Largest { bits: width_for(range.codes()) + if range.change is none { 0 } else { 1 } },
    ]
    :optional(inner) => after(1, largest_of(inner, in_sample))
    :group(parts) => {
      var so_far: List<Largest> = [Largest {}]
      for field in parts {
        ways = largest_of(field, in_sample)
        so_far = so_far.flat_map(a => ways.map(b => Largest {
          bits: a.bits + b.bits,
          samples: a.samples + b.samples,
        }))
      }

      so_far
    }
    :choice(parts) =>
      after(width_for(parts.size), parts.flat_map(case => largest_of(case, in_sample)))
    :repeat(low, high, item) => {
      size = largest_of(item, true)[0].bits
      items = if in_sample {
        Largest { bits: high * size }
      } else {
        Largest { samples: List.filled(high, size) }
      }

      after(width_for(high - low + 1), [items])
    }
    :once(item) => [Largest { samples: [largest_of(item, true)[0].bits] }]
  }

  if all.any(way => not way.samples.is_empty()) {
    all
  } else {
    [Largest { bits: highest(all.map(way => way.bits)) }]
  }
}

fn after(bits: Int, ways: [Largest]) -> List<Largest> {
  ways.map(way => Largest { bits: bits + way.bits, samples: way.samples })
}

pub fn highest(numbers: [Int]) -> Int { numbers.max() else 0 }

pub fn most_bits(part: Part, in_sample: Bool) -> Int {
  highest(largest_of(part, in_sample).map(way => way.bits))
}

pub fn fewest_bits(part: Part, in_sample: Bool) -> Int {
  match part {
    :range(range) => if range.change is some(change) {
      1 + change.width()
    } else {
      width_for(range.codes())
    }
    :optional(_) => 1
    :group(parts) => parts.sum(field => fewest_bits(field, in_sample))
    :choice(parts) =>
      width_for(parts.size) + (parts.map(case => fewest_bits(case, in_sample)).min() else 0)
    :repeat(low, high, item) => width_for(high - low + 1)
      + if in_sample { low * fewest_bits(item, true) } else { 0 }
    :once(_) => 0
  }
}

// The kinds of sample that a report can have.
fn items_of(part: Part) -> List<Part> {
  match part {
    :range(_) => []
    :optional(inner) => items_of(inner)
    :group(parts) | :choice(parts) => parts.flat_map(items_of)
    :repeat(_, _, item) | :once(item) => [item]
  }
}

// What one kind of report asks of a packet, in bits.
pub data Needs { context: Int, sample_count: Int, smallest_sample: Int?, largest_sample: Int }

pub fn needs_of(reports: [Part], kind: Int) -> Needs {
  ways = after(width_for(reports.size), largest_of(reports[kind], false))
  Needs {
    context: highest(ways.map(way => way.bits)),
    sample_count: highest(ways.map(way => Int(way.samples.size))),
    smallest_sample: items_of(reports[kind]).map(item => fewest_bits(item, true)).min(),
    largest_sample: highest(ways.flat_map(way => way.samples)),
  }
}

pub data Frame { first_width: Int, count_width: Int, room: Int }

// The count gets the narrowest width that holds as many samples as the room that it leaves.
fn Needs.frame(self, packet_bits: Int) -> Frame {
  first_width = width_for(@sample_count)
  var frame = Frame { first_width, count_width: 0, room: packet_bits - @context - first_width }
  smallest = @smallest_sample else return frame
  while frame.count_width < width_for((frame.room / smallest).clamp(1, @sample_count) + 1) {
    frame.count_width += 1
    frame.room -= 1
  }

  frame
}

pub fn Needs.smallest_packet_bits(self) -> Int {
  var bits = @context + @largest_sample
  while @frame(bits).room < @largest_sample { bits += 1 }
  bits
}

// Returns the numbers of the samples in each packet, from their sizes in full and with changes.
fn share_out(sizes: [Int], following: [Int], room: Int) -> List<List<Int>> {
  var shares: List<List<Int>> = [[]]
  for number in 0..sizes.size {
    share = shares[shares.size - 1] + [number]
    if sizes[share[0]] + share[1..].sum(later => following[later]) > room { shares.push([]) }
    shares[shares.size - 1].push(number)
  }

  shares
}

fn packet_hex(frame: Frame, context: Str, samples: [Drawn], share: [Int]) -> Text {
  row = context
    + binary(share.first() else 0, frame.first_width)
    + binary(share.size, frame.count_width)
    + share
      .map(number => if number == share[0] {
        samples[number].bits
      } else {
        samples[number].following
      })
      .join("")
  padded_hex(row)
}

pub fn padded_hex(row: Str) -> Text {
  padded = row.pad_end(row.size.round_up(8), '0')
  List
    .filled_by(
      padded.size / 4,
      at => (padded[4 * at..4 * at + 4].parse_digits(2) else panic("bits")).to_radix(16),
    )
    .join("")
}

// The reports are named n0, n1 and so on. `body_bytes` is the packet size without any check.
pub data Schema { body_bytes: Int, is_checked: Bool, reports: List<Part> }

pub fn Schema.check_bytes(self) -> Int {
  if @is_checked { 2 } else { 0 }
}

pub fn Schema.packet_bytes(self) -> Int { @body_bytes + @check_bytes() }

pub fn Schema.frame(self, kind: Int) -> Frame { needs_of(@reports, kind).frame(8 * @body_bytes) }

pub fn Schema.most_packets(self, kind: Int) -> Int {
  room = @frame(kind).room
  highest(
    largest_of(@reports[kind], false)
      .map(way => Int(share_out(way.samples, way.samples, room).size))
  )
}

fn Schema.spare_bits(self, kind: Int) -> Int {
  8 * @body_bytes - needs_of(@reports, kind).smallest_packet_bits()
}

// Adds a field of so many bits to a report's context.
pub fn Schema.widen(edit self, kind: Int, bits: Int) {
  :group(fields) = @reports[kind] else panic("a report is a group")
  filler = Range { low: 0, step: 1, steps: (1 << bits) - 1, places: 0, or_missing: false }
  @reports[kind] = :group(fields + [:range(filler)])
}

pub fn Schema.source(self) -> Text {
  var source = "packet {@packet_bytes()} bytes" + if @is_checked { " checked\n" } else { "\n" }
  for at, report in @reports { source += "report n{at} {source_of(report)}\n" }
  source
}

pub const crc16 = crc.HighCrc.of(0x1021, 16)

// The CRC of the schema's words and then these bytes, in hex.
pub fn Schema.crc_hex(self, bytes: [u8]) -> Text {
  var spaced = @source()
  for sign in ["\{", "}", ":", ".."] { spaced = spaced.replace(sign, " {sign} ") }
  crc16.update_raw(0xffff, concat([spaced.words().list().join(" "), bytes])).hex(4)
}

fn Schema.with_any_check(self, line: Str) -> Text {
  if @is_checked { line + @crc_hex(bytes_of(line)) } else { line }
}

pub fn bytes_of(line: Str) -> List<u8> { codec.from_hex(line) else panic("the model writes hex") }

// Returns a schema whose only report takes no bits.
pub fn random_constant_schema(edit rng: Rng) -> Schema {
  loop {
    reports: List<Part> = [random_group(edit rng, 3, false)]
    if needs_of(reports, 0).smallest_packet_bits() == 0 {
      return Schema { body_bytes: 1 + rng.below(5), is_checked: rng.chance(0.5), reports }
    }
  }
}

// Returns a schema, and a kind of report whose largest context and sample fill a packet to the bit.
pub fn random_exact_fit(edit rng: Rng) -> (Schema, Int) {
  var reports = List.filled_by(1 + rng.below(3), _ => random_group(edit rng, 3, false))
  if rng.chance(0.5) {
    reports = reports.map(report => with_changes(edit rng, report, false))
  }

  needed = List.filled_by(reports.size, kind => needs_of(reports, kind).smallest_packet_bits())
  is_checked = rng.chance(0.5)
  if needed == [0] { return random_exact_fit(edit rng) }

  tightest = needed.find(highest(needed)) else panic("there's a report")
  var schema = Schema { body_bytes: needed[tightest].ceil_div(8), is_checked, reports }
  schema.widen(tightest, schema.spare_bits(tightest))
  (schema, tightest)
}

// Half of these fit exactly, and the rest have a few bytes to spare, so that most reports are
// split.
pub fn random_schema(edit rng: Rng) -> Schema {
  var schema = random_exact_fit(edit rng).0
  if rng.chance(0.5) { schema.body_bytes += 1 + rng.below(5) }
  schema
}

// A random report, and the packets that it should become. `shares` has each one's sample numbers.
pub data Report {
  kind: Int,
  context: Drawn,
  samples: List<Drawn>,
  shares: List<List<Int>>,
  lines: List<Text>,
}

pub fn random_report(edit rng: Rng, schema: Schema) -> Report {
  var context = Drawn {}, samples = List<Drawn>()
  context.add(edit rng, :choice(schema.reports), "", false, edit samples)
  kind = context.bits[..width_for(schema.reports.size)].parse_digits(2) else 0
  frame = schema.frame(kind)
  shares = share_out(
    samples.map(sample => Int(sample.bits.size)),
    samples.map(sample => Int(sample.following.size)),
    frame.room,
  )
  lines =
    shares.map(share => schema.with_any_check(packet_hex(frame, context.bits, samples, share)))
  Report { kind, context, samples, shares, lines }
}

// For each sample, the paths of its readings that have `change`, and whether each was sent as one.
pub fn Report.flags(self) -> List<(Text, Bool)> {
  @shares.flat_map(share => share.flat_map(number => {
    @samples[number].is_change.map(
      (path, is_change) => ("{path}", is_change and number != share[0])
    )
  }))
}

// With `sends_change`, this draws until some packet has a change, which few do by chance.
pub fn random_case(edit rng: Rng, sends_change: Bool) -> (Schema, Report) {
  loop {
    schema = random_schema(edit rng)
    report = random_report(edit rng, schema)
    if not sends_change or report.flags().any(flag => flag.1) { return (schema, report) }
  }
}

// The report's JSON, if just these of its packets arrive.
pub fn Report.json_after(self, packets: [Int]) -> Text {
  arrived = packets.flat_map(at => @shares[at])
  var json = copy @context.json
  for number, sample in @samples {
    json = json.replace("<{number}>", if arrived.has(number) { sample.json } else { `{"$lost":1}` })
  }

  json
}

pub fn Report.json(self) -> Text { @json_after(List.filled_by(@lines.size, at => at)) }

pub fn ranges_of(part: Part) -> List<Range> {
  match part {
    :range(range) => [range]
    :optional(inner) | :repeat(_, _, inner) | :once(inner) => ranges_of(inner)
    :group(parts) | :choice(parts) => parts.flat_map(ranges_of)
  }
}

// Compares in ten-thousandths, since no range is drawn with more than four places.
pub fn Range.has(self, units: Int, places: Int) -> Bool {
  unit = i128(Int(10).pow(4 - @places))
  above_low = i128(units) * Int(10).pow(4 - places) - unit * @low
  above_low % (unit * @step) == 0 and 0 <= above_low / (unit * @step) <= @steps
}

// A receiver can only tell reports apart by their contexts.
pub fn random_reports(edit rng: Rng, schema: Schema) -> List<Report> {
  var reports = List<Report>()
  for _ in 0..6 {
    report = random_report(edit rng, schema)
    if reports.all(earlier => earlier.context.bits != report.context.bits) { reports.push(report) }
  }

  reports
}

pub fn with_flipped_bit(edit rng: Rng, line: Str) -> Text {
  var packet = bytes_of(line)
  at = rng.below(packet.size)
  packet[at] ^= u8(1 << rng.below(8))
  codec.hex(packet)
}

// Returns a packet that's a byte too long, is cut short or has a flipped bit.
pub fn damaged(edit rng: Rng, line: Str) -> Text {
  size = line.size / 2
  if rng.chance(0.2) { return line + rng.below(256).hex(2) }
  if size > 1 and rng.chance(0.2) { return line[..2 * (1 + rng.below(size - 1))] }
  with_flipped_bit(edit rng, line)
}
