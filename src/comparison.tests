// Compares the program with the model, on drawn schemas and reports.
import codec
import decimal
import random
import ./budget { DoesNotFit, NothingToSend }
import ./draw
import ./fill_value { FillValue }
import ./harness { in_model_form, program_for, read_records, reals_in, received, sent }
import ./model { Frame, Schema }
import ./receiver
import ./report_writer { ArrivedAsFill }
import ./sender
import ./trial

test "packets match the model, and decode whichever of them are lost" (seed: u64) {
  var rng = random.new(seed)
  (schema, report) = draw.random_case(edit rng, sends_change: each(false, true))
  program = program_for(schema)

  lines = sent(program, [report])
  expect lines == report.lines
  expect lines.all(line => 1 <= line.size / 2 <= schema.packet_bytes())
  expect lines.size <= program.budgets[report.kind].most_packets

  for at, line in lines {
    expect received(program, [line]) == "[{report.json_after([at])}]"
  }

  var order = List.filled_by(lines.size, at => at)
  rng.shuffle(edit order)
  kept = order[..each(1 + rng.below(order.size), order.size)]
  expect received(program, kept.map(at => lines[at])) == "[{report.json_after(kept)}]"
}

test "a trial counts the changes in the model's packets" (seed: u64) {
  var rng = random.new(seed)
  (schema, report) = draw.random_case(edit rng, sends_change: each(false, true))
  program = program_for(schema)
  records = read_records(program.schema, report.json())

  // The names n0, n1 and so on sort in the schema's order.
  expected = Set.of(report.flags().map(flag => flag.0)).keys().sorted().map(path => {
    flags = report.flags().filter(flag => flag.0 == path)
    "{path[1..]}: {flags.count(flag => flag.1)} of {flags.size} sent as changes"
  })

  lines = trial.run(program, records[0]).lines().map(line => "{line}")
  expect lines[2 + report.lines.size..lines.size - 1] == expected
}

test "a fill just stands in for null, unless it could be a real reading" (seed: u64) {
  var rng = random.new(seed)
  (schema, report) = draw.random_case(edit rng, sends_change: each(false, true))
  program = program_for(schema)
  ranges = schema.reports.flat_map(model.ranges_of)

  // Fills gather around the ends of one range, on its steps and between them.
  near = ranges[rng.below(ranges.size)]
  for steps in [-1, 0, near.steps, near.steps + 1] {
    units = near.low + steps * near.step + rng.below(2)
    fill = FillValue.read(decimal.text(units, near.places)) else panic("it has at most 18 digits")
    is_ruled_out = ranges.any(range => range.or_missing and range.has(units, near.places))
    expect (fill.find_unsuited_reading(program.schema) is not none) == is_ruled_out
    if is_ruled_out { continue }

    filled = report.json().replace("null", fill.typed)
    record = read_records(program.schema, filled, fill)[0]
    expect sender.pack(program, record).map(packet => codec.hex(packet)) == report.lines
    lines = report.lines.join("\n")
    if reals_in(report.json()).any(real => real.has_value_of(fill.typed)) {
      expect receiver.receive(program, lines, fill: fill) fails ArrivedAsFill { .. }
    } else {
      expect in_model_form(receiver.receive(program, lines, fill: fill).json) == "[{filled}]"
    }
  }
}

data Arrival { report: Int, packet: Int }

test "packets of several reports may be mixed, lost and repeated" (seed: u64) {
  var rng = random.new(seed)
  schema = draw.random_schema(edit rng)
  program = program_for(schema)
  reports = draw.random_reports(edit rng, schema)
  expect sent(program, reports) == reports.flat_map(report => report.lines)

  var arrivals = List<Arrival>()
  for index, report in reports {
    for packet in 0..report.lines.size {
      arrivals.grow_by(rng.below(3), Arrival { report: index, packet })
    }
  }

  rng.shuffle(edit arrivals)
  var heard = Map<Int, List<Int>>()
  for arrival in arrivals { heard.get_or_insert(arrival.report, []).push(arrival.packet) }
  expect received(program, arrivals.map(arrival => reports[arrival.report].lines[arrival.packet]))
    == "[{heard.map((index, packets) => reports[index].json_after(packets)).join(",")}]"
}

test "a damaged copy of a packet changes nothing in a report that has arrived" (seed: u64) {
  var rng = random.new(seed)
  (schema, report) = draw.random_case(edit rng, sends_change: each(false, true))
  program = program_for(schema)
  for line in report.lines.first_items(4) {
    bad = draw.damaged(edit rng, line)
    reception = receiver.receive(program, (report.lines + [bad]).join("\n"))
    if reception.refusals.is_empty() {
      // Without `checked`, a flipped bit can make a packet of another report, or renumber
      // samples to places that have the same readings.
      expect not schema.is_checked
      expect bad.size == line.size and in_model_form(reception.json).starts_with("[{report.json()}")
    } else {
      expect reception.refusals.map(refusal => refusal.line) == [report.lines.size + 1]
      expect in_model_form(reception.json) == "[{report.json()}]"
    }
  }
}

test "checked packets with a flipped bit are skipped, wherever they arrive" (seed: u64) {
  var rng = random.new(seed)
  schema = Schema { ..draw.random_schema(edit rng), is_checked: true }
  program = program_for(schema)
  lines = draw.random_reports(edit rng, schema).flat_map(report => report.lines)
  sound = lines.filter(_ => rng.chance(0.5))

  var mixed = copy sound
  for line in lines {
    flipped = draw.with_flipped_bit(edit rng, line)
    mixed.insert(rng.below(mixed.size + 1), flipped)
  }

  keeps_apart = each(false, true)
  reception = receiver.receive(program, mixed.join("\n"), keeps_apart)
  expect reception.json == receiver.receive(program, sound.join("\n"), keeps_apart).json
  expect reception.refusals.map(refusal => mixed[refusal.line - 1])
    == mixed.filter(line => not sound.has(line))
}

test "the frame is the model's, and the worst case is that of the worst choices" (seed: u64) {
  var rng = random.new(seed)
  schema = draw.random_schema(edit rng)
  for kind, found in program_for(schema).budgets {
    frame = found.frame
    expect Frame {
      first_width: frame.first_width,
      count_width: frame.count_width,
      room: frame.room,
    } == schema.frame(kind)

    expect found.most_packets == schema.most_packets(kind)
  }
}

test "a schema that fits exactly is accepted, and refused with one more bit" (seed: u64) {
  var rng = random.new(seed)
  (exact, tightest) = draw.random_exact_fit(edit rng)
  expect program_for(exact) succeeds
  var wider = copy exact
  draw.widen(edit wider, tightest, 1)
  expect program_for(wider) fails DoesNotFit { .. }
}

test "a refusal gives the smallest packet that the report fits in" (seed: u64) {
  var rng = random.new(seed)
  drawn = draw.random_schema(edit rng)
  needs = List.filled_by(drawn.reports.size, kind => model.needs_of(drawn.reports, kind))
  needed = needs.map(each => each.smallest_packet_bits())

  // In a packet that's smaller than a sample by itself, the parser may refuse a list first.
  fewest_bytes = max(model.highest(needs.map(each => each.largest_sample)).ceil_div(8), 1)
  for body_bytes in fewest_bytes..=model.highest(needed).ceil_div(8) {
    schema = Schema { ..drawn, body_bytes }
    if needed.first_where(size => size > 8 * body_bytes) is some(smallest) {
      expect program_for(schema) fails DoesNotFit { bits, packet_bits, .. }
        and bits == smallest + 8 * schema.check_bytes()
        and packet_bits == 8 * schema.packet_bytes()
    } else {
      expect program_for(schema) succeeds
    }
  }
}

test "a schema whose only report takes no bits is refused" (seed: u64) {
  var rng = random.new(seed)
  expect program_for(draw.random_constant_schema(edit rng)) fails NothingToSend { .. }
}
