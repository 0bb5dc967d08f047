// Compares the program with a plain model, on random schemas and reports. The model follows
// README.md's description of a packet, with bits as text, and has no routines or machine.
import codec
import decimal
import random { Rng }
import ./budget { NothingToSend }
import ./compiler
import ./machine
import ./packets { Frame }
import ./parser
import ./receiver
import ./report_reader

data Range { low: Int, step: Int, steps: Int, places: decimal.Places, or_missing: Bool }

// Fields and cases are named n0, n1 and so on. Only a group's fields are optional.
type Part =
  | range(Range)
  | optional(Part)
  | group(List<Part>)
  | choice(List<Part>)
  | repeat(low: Int, high: Int, item: Part)
  | once(Part)

fn random_part(edit rng: Rng, depth: Int, in_sample: Bool) -> Part {
  match if depth == 0 { 0 } else { rng.below(7) } {
    1 => random_group(edit rng, depth - 1, in_sample)
    2 => :choice(List.filled_by(1 + rng.below(3), index => {
      if index > 0 and rng.chance(0.3) {
        Part.group([])
      } else {
        random_part(edit rng, depth - 1, in_sample)
      }
    }))
    3 | 4 | 5 => {
      low = rng.below(3)
      high = max(low + rng.below(if in_sample { 3 } else { 20 }), 1)
      :repeat(low, high, random_part(edit rng, depth - 1, true))
    }
    6 if not in_sample => :once(random_part(edit rng, depth - 1, true))
    else => {
      // Counts of steps gather around powers of two, where a width is easiest to get wrong.
      steps = (1 << rng.below(if rng.chance(0.1) { 52 } else { 9 })) + rng.below(3) - 1
      :range(Range {
        low: rng.below(4000) - 2000,
        step: 1 + rng.below(25),
        steps: if in_sample { max(steps, 1) } else { steps },
        places: rng.below(5),
        or_missing: rng.chance(0.5),
      })
    }
  }
}

fn random_group(edit rng: Rng, depth: Int, in_sample: Bool) -> Part {
  :group(List.filled_by(1 + rng.below(3), _ => {
    part = random_part(edit rng, depth, in_sample)
    if rng.chance(0.25) { Part.optional(part) } else { part }
  }))
}

fn Range.number(self, steps: Int) -> Text { decimal.text(@low + steps * @step, @places) }

fn Range.codes(self) -> Int {
  @steps + if @or_missing { 2 } else { 1 }
}

fn source_of(part: Part) -> Text {
  match part {
    :range(range) => {
      "{range.number(0)}..{range.number(range.steps)} step {decimal.text(range.step, range.places)}"
        + if range.or_missing { " or missing" } else { "" }
    }
    :optional(inner) => "optional {source_of(inner)}"
    :group(parts) => source_of_all(parts)
    :choice(parts) => "choice {source_of_all(parts)}"
    :repeat(low, high, item) => "repeat {low}..{high} of {source_of(item)}"
    :once(item) => "once {source_of(item)}"
  }
}

fn source_of_all(parts: [Part]) -> Text {
  "\{" + List.filled_by(parts.size, at => "n{at}: {source_of(parts[at])}").join("\n") + "}"
}

// The fewest bits that tell so many codes apart.
fn width_for(codes: Int) -> Int {
  var width = 0
  while 1 << width < codes { width += 1 }
  width
}

fn binary(code: Int, width: Int) -> Text {
  if width == 0 { "" } else { code.to_radix(2, width) }
}

// A random value. Its JSON has <n> in place of sample n.
data Drawn { json: Text = "", bits: Text = "" }

fn Drawn.pick(edit self, edit rng: Rng, codes: Int) -> Int {
  code = [0, codes - 1, max(codes - 2, 0), rng.below(codes)][rng.below(4)]
  @bits += binary(code, width_for(codes))
  code
}

fn Drawn.add(edit self, edit rng: Rng, part: Part, in_sample: Bool, edit samples: List<Drawn>) {
  match part {
    :range(range) => {
      code = @pick(edit rng, range.codes())
      @json += if code > range.steps { "null" } else { range.number(code) }
    }
    :optional(inner) => @add(edit rng, inner, in_sample, edit samples)
    :group(parts) => {
      @json += "\{"
      for at, field in parts {
        if field is :optional(_) and @pick(edit rng, 2) == 0 { continue }
        @json += if @json.ends_with("\{") { "\"n{at}\":" } else { ",\"n{at}\":" }
        @add(edit rng, field, in_sample, edit samples)
      }

      @json += "}"
    }
    :choice(parts) => {
      at = @pick(edit rng, parts.size)
      if parts[at] == :group([]) {
        @json += "\"n{at}\""
        return
      }

      @json += "\{\"n{at}\":"
      @add(edit rng, parts[at], in_sample, edit samples)
      @json += "}"
    }
    :repeat(low, high, item) => {
      @json += "["
      for at in 0..low + @pick(edit rng, high - low + 1) {
        if at > 0 { @json += "," }
        if in_sample {
          @add(edit rng, item, true, edit samples)
        } else {
          @add_sample(edit rng, item, edit samples)
        }
      }

      @json += "]"
    }
    :once(item) => @add_sample(edit rng, item, edit samples)
  }
}

fn Drawn.add_sample(edit self, edit rng: Rng, item: Part, edit samples: List<Drawn>) {
  var sample = Drawn {}
  sample.add(edit rng, item, true, edit samples)
  @json += "<{samples.size}>"
  samples.push(sample)
}

// The sizes in bits of a value that has all that it can, for one way of settling its choices.
data Largest { bits: Int = 0, samples: List<Int> = [] }

fn largest_of(part: Part, in_sample: Bool) -> List<Largest> {
  all: List<Largest> = match part {
    :range(range) => [Largest { bits: width_for(range.codes()) }]
    :optional(inner) => after(1, largest_of(inner, in_sample))
    :group(parts) => {
      var so_far: List<Largest> = [Largest {}]
      for field in parts {
        ways = largest_of(field, in_sample)
        so_far = so_far.flat_map(a => ways.map(b => Largest {
          bits: a.bits + b.bits,
          samples: a.samples + b.samples,
        }))
      }

      so_far
    }
    :choice(parts) =>
      after(width_for(parts.size), parts.flat_map(case => largest_of(case, in_sample)))
    :repeat(low, high, item) => {
      size = largest_of(item, true)[0].bits
      items = if in_sample {
        Largest { bits: high * size }
      } else {
        Largest { samples: List.filled(high, size) }
      }

      after(width_for(high - low + 1), [items])
    }
    :once(item) => [Largest { samples: [largest_of(item, true)[0].bits] }]
  }

  if all.any(way => not way.samples.is_empty()) {
    all
  } else {
    [Largest { bits: highest(all.map(way => way.bits)) }]
  }
}

fn after(bits: Int, ways: [Largest]) -> List<Largest> {
  ways.map(way => Largest { bits: bits + way.bits, samples: way.samples })
}

fn highest(numbers: [Int]) -> Int { numbers.max() else 0 }

// Returns the numbers of the samples in each packet.
fn share_out(sizes: [Int], room: Int) -> List<List<Int>> {
  var shares: List<List<Int>> = [[]]
  for number, size in sizes {
    if shares[shares.size - 1].sum(earlier => sizes[earlier]) + size > room { shares.push([]) }
    shares[shares.size - 1].push(number)
  }

  shares
}

fn packet_hex(frame: Frame, context: Str, samples: [Drawn], share: [Int]) -> Text {
  row = context
    + binary(share.first() else 0, frame.first_width)
    + binary(share.size, frame.count_width)
    + share.map(number => samples[number].bits).join("")
  padded = row.pad_end(row.size.round_up(8), '0')
  List
    .filled_by(
      padded.size / 4,
      at => (padded[4 * at..4 * at + 4].parse_digits(2) else panic("bits")).to_radix(16),
    )
    .join("")
}

fn json_with(report: Drawn, samples: [Drawn], arrived: [Int]) -> Text {
  var json = "[{report.json}]"
  for number, sample in samples {
    json = json.replace("<{number}>", if arrived.has(number) { sample.json } else { `{"$lost":1}` })
  }

  json
}

// What the program decodes, without spaces, and with a mark for each lost sample.
fn received(program: compiler.Program, lines: [Text]) -> Text {
  reception = receiver.receive(program, lines.join("\n"))
  expect reception.refusals == []
  var json: Text = reception.json.words().list().join("")
  for count in 2..=21 {
    json = json.replace("\{\"$lost\":{count}}", List.filled(count, `{"$lost":1}`).join(","))
  }

  json
}

// The packets are only a little larger than they have to be, so that most reports are split.
fn random_schema(edit rng: Rng) -> (List<Part>, compiler.Program) {
  reports = List.filled_by(1 + rng.below(3), _ => random_group(edit rng, 3, false))
  needed = highest(largest_of(:choice(reports), false).map(way => way.bits))
    + highest(largest_of(:choice(reports), false).flat_map(way => way.samples))
  var source = "packet {(needed + 16).ceil_div(8) + rng.below(4)} bytes\n"
  for at, report in reports { source += "report n{at} {source_of(report)}\n" }
  if needed == 0 {
    expect compiler.compile(parser.parse(source)) fails NothingToSend { .. }
    return random_schema(edit rng)
  }

  (reports, compiler.compile(parser.parse(source)))
}

test "packets match the model, and decode whichever of them are lost" (seed: u64) {
  var rng = random.new(seed)
  (reports, program) = random_schema(edit rng)
  var report = Drawn {}, samples = List<Drawn>()
  report.add(edit rng, :choice(reports), false, edit samples)
  kind = report.json[3] - '0'
  limits = program.budgets[kind]

  [record] = report_reader.parse(
    program.schema,
    json_with(report, samples, List.filled_by(samples.size, at => at)),
  ) else panic("there's one report")
  packets = machine.pack(program.pack, record)
  lines = packets.map(packet => codec.hex(packet))
  shares = share_out(samples.map(sample => Int(sample.bits.size)), limits.frame.room)
  expect lines == shares.map(share => packet_hex(limits.frame, report.bits, samples, share))
  expect packets.all(packet => 1 <= packet.size <= program.schema.packet_bytes)
  expect packets.size <= limits.most_packets

  for at, line in lines {
    expect received(program, [line]) == json_with(report, samples, shares[at])
  }

  var order = List.filled_by(lines.size, at => at)
  rng.shuffle(edit order)
  kept = each(1 + rng.below(order.size), order.size)
  expect received(program, order[..kept].map(at => lines[at]))
    == json_with(report, samples, order[..kept].flat_map(at => shares[at]))
}

test "the worst case is that of the worst way to settle the choices" (seed: u64) {
  var rng = random.new(seed)
  (reports, program) = random_schema(edit rng)
  for kind, report in reports {
    ways = after(width_for(reports.size), largest_of(report, false))
    frame = program.budgets[kind].frame
    expect frame.first_width == width_for(highest(ways.map(way => Int(way.samples.size))))
    expect highest(ways.map(way => way.bits)) + frame.first_width + frame.count_width + frame.room
      == 8 * program.schema.packet_bytes
    expect program.budgets[kind].most_packets
      == highest(ways.map(way => Int(share_out(way.samples, frame.room).size)))
  }
}
