// Draws schemas, reports and damaged packets at random, for the model and the program to agree on.
import codec
import random { Rng }
import ./model { Change, Part, Range, Report, Schema, Value }

// A drawn repeat's low end is at most `most_low`, and its high end at most `most_spread` above
// that.
const most_low = 2
const most_spread = 19
pub const longest_repeat = most_low + most_spread

fn random_part(edit rng: Rng, depth: Int, in_sample: Bool) -> Part {
  if rng.chance(0.05) { return random_hollow(edit rng) }
  match if depth == 0 { 0 } else { rng.below(7) } {
    1 => random_group(edit rng, depth - 1, in_sample)
    2 => :choice(List.filled_by(1 + rng.below(3), _ => {
      if rng.chance(0.25) {
        random_hollow(edit rng)
      } else {
        random_part(edit rng, depth - 1, in_sample)
      }
    }))
    3 | 4 | 5 => {
      low = rng.below(most_low + 1)
      high = max(low + rng.below(if in_sample { 3 } else { most_spread + 1 }), 1)
      :repeat(low, high, random_item(edit rng, depth - 1))
    }
    6 if not in_sample => :once(random_item(edit rng, depth - 1))
    else => {
      // Counts of steps gather around powers of two, where a width is easiest to get wrong.
      steps = (1 << rng.below(if rng.chance(0.1) { 52 } else { 9 })) + rng.below(3) - 1
      :range(Range {
        low: rng.below(4000) - 2000,
        step: 1 + rng.below(25),
        steps,
        places: rng.below(5),
        or_missing: rng.chance(0.5),
      })
    }
  }
}

// A part that has no values at all.
fn random_hollow(edit rng: Rng) -> Part {
  if rng.chance(0.7) { :group([]) } else { :group([:group([])]) }
}

// A schema may only repeat what takes some bits.
fn random_item(edit rng: Rng, depth: Int) -> Part {
  item = random_part(edit rng, depth, true)
  if model.fewest_bits(item, true) > 0 { item } else { random_item(edit rng, depth) }
}

fn random_group(edit rng: Rng, depth: Int, in_sample: Bool) -> Part {
  :group(List.filled_by(1 + rng.below(3), _ => {
    part = random_part(edit rng, depth, in_sample)
    if rng.chance(0.25) { Part.optional(part) } else { part }
  }))
}

// Gives a `change` to most of the readings that can have one.
fn with_changes(edit rng: Rng, part: Part, in_sample: Bool) -> Part {
  match part {
    :range(range) if in_sample and range.codes() > 1 and rng.chance(0.8) => {
      most_codes = 1 << rng.below(model.width_for(range.codes()))
      span = max(most_codes - 1 - rng.below(3), 0)
      low = [-span / 2, -span, 0, rng.below(7) - 3][rng.below(4)]
      :range(Range { ..range, change: Change { low, high: low + span } })
    }
    :optional(inner) => :optional(with_changes(edit rng, inner, in_sample))
    :group(parts) => :group(parts.map(inner => with_changes(edit rng, inner, in_sample)))
    :choice(parts) => :choice(parts.map(inner => with_changes(edit rng, inner, in_sample)))
    :repeat(low, high, item) if not in_sample =>
      :repeat(low, high, with_changes(edit rng, item, true))
    else => part
  }
}

fn spare_bits(schema: Schema, kind: Int) -> Int {
  8 * schema.body_bytes - model.needs_of(schema.reports, kind).smallest_packet_bits()
}

// Adds a field of so many bits to a report's context.
pub fn widen(edit schema: Schema, kind: Int, bits: Int) {
  :group(fields) = schema.reports[kind] else panic("a report is a group")
  padding = Range { low: 0, step: 1, steps: (1 << bits) - 1, places: 0, or_missing: false }
  schema.reports[kind] = :group(fields + [:range(padding)])
}

// Returns a schema whose only report takes no bits.
pub fn random_constant_schema(edit rng: Rng) -> Schema {
  loop {
    reports: List<Part> = [random_group(edit rng, 3, false)]
    if model.needs_of(reports, 0).smallest_packet_bits() == 0 {
      return Schema { body_bytes: 1 + rng.below(5), is_checked: rng.chance(0.5), reports }
    }
  }
}

// Returns a schema, and a kind of report whose largest context and sample fill a packet to the bit.
pub fn random_exact_fit(edit rng: Rng) -> (Schema, Int) {
  var reports = List.filled_by(1 + rng.below(3), _ => random_group(edit rng, 3, false))
  if rng.chance(0.5) {
    reports = reports.map(report => with_changes(edit rng, report, false))
  }

  needed =
    List.filled_by(reports.size, kind => model.needs_of(reports, kind).smallest_packet_bits())
  is_checked = rng.chance(0.5)
  if needed == [0] { return random_exact_fit(edit rng) }

  tightest = needed.find(model.highest(needed)) else panic("there's a report")
  var schema = Schema { body_bytes: needed[tightest].ceil_div(8), is_checked, reports }
  widen(edit schema, tightest, spare_bits(schema, tightest))
  (schema, tightest)
}

// Half of these fit exactly, and the rest have a few bytes to spare, so that most reports are
// split.
pub fn random_schema(edit rng: Rng) -> Schema {
  var schema = random_exact_fit(edit rng).0
  if rng.chance(0.5) { schema.body_bytes += 1 + rng.below(5) }
  schema
}

// Codes gather at both ends.
fn random_code(edit rng: Rng, codes: Int) -> Int {
  [0, codes - 1, max(codes - 2, 0), rng.below(codes)][rng.below(4)]
}

// After a real reading, codes gather around both ends of the change, just inside and just outside.
fn random_reading(edit rng: Rng, range: Range, before: Value) -> Int {
  code = random_code(edit rng, range.codes())
  change = range.change else return code
  :code(base) = before else return code
  if base > range.steps or not rng.chance(0.8) { return code }

  inside = change.low + rng.below(change.high - change.low + 1)
  near = base + [change.low - 1, change.low, inside, change.high, change.high + 1][rng.below(5)]
  if 0 <= near < range.codes() { near } else { code }
}

// `before` is the value that the item before had at this place.
fn random_value(edit rng: Rng, part: Part, before: Value = :absent) -> Value {
  match part {
    :range(range) => :code(random_reading(edit rng, range, before))
    :optional(inner) => if random_code(edit rng, 2) == 0 {
      :absent
    } else {
      random_value(edit rng, inner, before)
    }
    :group(parts) => :fields(List.filled_by(parts.size, at => {
      earlier: Value = if before is :fields(values) { values[at] } else { :absent }
      random_value(edit rng, parts[at], earlier)
    }))
    :choice(parts) => {
      at = random_code(edit rng, parts.size)
      earlier: Value = if before is :case(taken, contents) and taken == at {
        contents
      } else {
        :absent
      }

      :case(at, random_value(edit rng, parts[at], earlier))
    }
    :repeat(low, high, item) => {
      var items = List<Value>()
      for _ in 0..low + random_code(edit rng, high - low + 1) {
        items.push(random_value(edit rng, item, items.last() else :absent))
      }

      :items(items)
    }
    :once(item) => random_value(edit rng, item)
  }
}

fn random_report(edit rng: Rng, schema: Schema) -> Report {
  kind = random_code(edit rng, schema.reports.size)
  schema.report(kind, random_value(edit rng, schema.reports[kind]))
}

// With `sends_change`, this draws until some packet has a change, which few do by chance.
pub fn random_case(edit rng: Rng, sends_change: Bool) -> (Schema, Report) {
  loop {
    schema = random_schema(edit rng)
    report = random_report(edit rng, schema)
    if not sends_change or report.flags().any(flag => flag.1) { return (schema, report) }
  }
}

// A receiver can only tell reports apart by their contexts.
pub fn random_reports(edit rng: Rng, schema: Schema) -> List<Report> {
  var reports = List<Report>()
  for _ in 0..6 {
    report = random_report(edit rng, schema)
    if reports.all(earlier => earlier.context.bits != report.context.bits) { reports.push(report) }
  }

  reports
}

pub fn with_flipped_bit(edit rng: Rng, line: Str) -> Text {
  var packet = model.bytes_of(line)
  at = rng.below(packet.size)
  packet[at] ^= u8(1 << rng.below(8))
  codec.hex(packet)
}

// Returns a packet that's a byte too long, is cut short or has a flipped bit.
pub fn damaged(edit rng: Rng, line: Str) -> Text {
  size = line.size / 2
  if rng.chance(0.2) { return line + rng.below(256).hex(2) }
  if size > 1 and rng.chance(0.2) { return line[..2 * (1 + rng.below(size - 1))] }
  with_flipped_bit(edit rng, line)
}
