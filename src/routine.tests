// Runs the printed routines as an engineer would, from their text and README.md's table of
// instructions, and compares them with the model. It shares no code with the machine.
import random
import ./draw
import ./harness { program_for }
import ./model

// A missing reading is none.
type Values = List<Int?>

data Line { name: Text, operands: List<Text> }

fn lines_of(listing: Str, title: Str) -> List<Line> {
  section = listing.split_text("\n\n").first_where(text => text.starts_with("{title}:\n"))
    else panic("both routines are listed")
  var lines = List<Line>()
  for address, text in section.lines()[1..] {
    words: List<Text> = text.words().map(word => "{word}")
    expect words[0] == "{address}"
    lines.push(Line { name: words[1], operands: copy words[2..] })
  }

  lines
}

// Reads a number, an address such as @4, or a counter such as c0.
fn Line.number(self, at: Int, prefix: Str = "") -> Int {
  digits = @operands[at].strip_prefix(prefix) else panic("an operand is of the wrong kind")
  digits.to_int() else panic("an operand isn't a number")
}

// The check of some bytes, from the seed in one of the operands. Both are in hex.
fn Line.check(self, at: Int, body: Str) -> Text {
  digits = @operands[at].strip_prefix("0x") else panic("a seed is marked as hex")
  seed = digits.parse_digits(16) else panic("a seed is in hex")
  model.crc16.update_raw(u32(seed), model.bytes_of(body)).hex(4)
}

// `kept` has the codes that the next `cut` makes the bases.
data Processor {
  at: Int = 0,
  value: Int? = none,
  code: Int = 0,
  counters: Map<Int, Int> = Map(),
  bases: Map<Int, Int> = Map(),
  kept: Map<Int, Int> = Map(),
}

fn Processor.whole_value(self) -> Int { @value else panic("only a reading can be missing") }

// Runs the instructions that only use registers, and returns the first one that doesn't.
fn Processor.run(edit self, lines: [Line]) -> Line {
  loop {
    line = lines[@at]
    @at += 1
    match line.name {
      "encode" | "decode" => @convert(line)
      "jump" => @at = line.number(0, "@")
      "switch" => @at = line.number(@whole_value(), "@")
      "set" => @counters[line.number(0, "c")] = @whole_value()
      "next" => {
        edit counter = @counters.get_or_insert(line.number(0, "c"), 0)
        if counter == 0 { @at = line.number(1, "@") } else { counter -= 1 }
      }
      "cut" => {
        @bases = replace(edit @kept, Map())
        return line
      }
      else => return line
    }
  }
}

fn Processor.convert(edit self, line: Line) {
  (low, high, step) = (line.number(0), line.number(1), line.number(2))
  missing_code = (high - low) / step + 1
  if line.name == "encode" {
    @code = if @value is some(value) { (value - low) / step } else { missing_code }
  } else {
    @value = if @code == missing_code { none } else { low + @code * step }
  }

  expect if @value is some(value) {
    low <= value <= high
  } else {
    line.operands[3..] == ["missing"]
  }
}

// The operands of a `put` or a `get` after `change`.
data ChangeOperands { base: Int, low: Int, high: Int, width: Int, last: Int }

fn Line.change(self) -> ChangeOperands? {
  if @operands.get(1) != "change" { return none }
  ChangeOperands {
    base: @number(2, "b"),
    low: @number(3),
    high: @number(4),
    width: @number(5),
    last: @number(6),
  }
}

// Some bits in full, and with their changes.
data Forms { full: Text = "", changed: Text = "" }

fn Processor.put(edit self, line: Line) -> Forms {
  plain = model.binary(@code, line.number(0))
  change = line.change() else return Forms { full: plain, changed: plain }
  var forms = Forms { full: "0{plain}", changed: "0{plain}" }
  if @code > change.last { return forms }
  @kept[change.base] = @code
  if @bases.get(change.base) is some(base) and change.low <= @code - base <= change.high {
    forms.changed = "1" + model.binary(@code - base - change.low, change.width)
  }

  forms
}

fn Processor.get(edit self, line: Line, edit row: Text) {
  change = line.change() else {
    @code = take_bits(edit row, line.number(0))
    return
  }

  if take_bits(edit row, 1) == 0 {
    @code = take_bits(edit row, line.number(0))
  } else {
    base = @bases.get(change.base) else panic("a change has a base")
    steps = change.low + take_bits(edit row, change.width)
    @code = base + steps
    expect steps <= change.high and 0 <= @code <= change.last
  }

  if @code <= change.last { @kept[change.base] = @code }
}

// `values` has the context's, and then each sample's. Returns the packets in hex.
fn pack_by_hand(lines: [Line], values: [Int?]) -> List<Text> {
  var processor = Processor {}, loaded = 0, pieces = List<Forms>(), row = Forms {}
  loop {
    line = processor.run(lines)
    match line.name {
      "load" => {
        processor.value = values[loaded]
        loaded += 1
      }
      "put" => {
        added = processor.put(line)
        row = Forms { full: row.full + added.full, changed: row.changed + added.changed }
      }
      "cut" => pieces.push(replace(edit row, Forms {}))
      "send" => return send_by_hand(line, pieces[0].full, pieces[1..])
      else => panic("README.md has no such instruction for packing")
    }
  }
}

fn send_by_hand(line: Line, context: Str, samples: [Forms]) -> List<Text> {
  var packets = List<Text>(), next = 0
  while packets.is_empty() or next < samples.size {
    first = next
    var body = ""
    while next < samples.size {
      sample = if next == first { samples[next].full } else { samples[next].changed }
      if body.size + sample.size > line.number(2) { break }
      body += sample
      next += 1
    }

    row = context
      + model.binary(first, line.number(0))
      + model.binary(next - first, line.number(1))
      + body
    var hex = model.padded_hex(row)
    if line.operands[4..] is ["check", _] { hex += line.check(5, hex) }
    expect hex.size <= 2 * line.number(3)
    packets.push(hex)
  }

  packets
}

// `pieces` has the context, and then each sample.
data Decoded { first: Int = 0, pieces: List<Values> = [] }

fn unpack_by_hand(lines: [Line], hex: Str) -> Decoded {
  packet = model.bytes_of(hex)
  var row: Text = packet.map(byte => model.binary(byte, 8)).join("")
  var processor = Processor {}, decoded = Decoded {}, values: Values = []
  loop {
    line = processor.run(lines)
    match line.name {
      "verify" => {
        expect hex[hex.size - 4..] == line.check(0, hex[..hex.size - 4])
        row.truncate(row.size - 16)
      }
      "get" => processor.get(line, edit row)
      "store" => values.push(processor.value)
      "cut" => decoded.pieces.push(replace(edit values, []))
      "window" => {
        decoded.first = take_bits(edit row, line.number(0))
        processor.keep_samples(line, decoded.first, take_bits(edit row, line.number(1)))
      }
      "end" => {
        expect row.size < 8 and not row.has('1') and packet.size <= line.number(0)
        return decoded
      }
      else => panic("README.md has no such instruction for unpacking")
    }
  }
}

fn take_bits(edit row: Text, width: Int) -> Int {
  number = "0{row[..width]}".parse_digits(2) else panic("a row has only bits")
  row = copy row[width..]
  number
}

// Lists the counter of each of the report's samples, and counts those that this packet has.
fn Processor.keep_samples(edit self, line: Line, first: Int, count: Int) {
  var owners = List<Int>()
  for at in 2..line.operands.size {
    counter = line.number(at, "c")
    owners.grow_by(@counters.put(counter, 0) else 0, counter)
  }

  for counter in owners[first..first + count] { @counters.increment(counter) }
}

test "the printed pack routine makes the model's packets" (seed: u64) {
  var rng = random.new(seed)
  (drawn, report) = draw.random_case(edit rng, sends_change: each(false, true))
  lines = lines_of(program_for(drawn).listing(), "pack")
  expect lines.all(line => line.name != "send" or line.number(3) == drawn.packet_bytes())

  values = report.context.values + report.samples.flat_map(sample => sample.values)
  expect pack_by_hand(lines, values) == report.lines
}

test "the printed unpack routine decodes each of the model's packets alone" (seed: u64) {
  var rng = random.new(seed)
  (drawn, report) = draw.random_case(edit rng, sends_change: each(false, true))
  lines = lines_of(program_for(drawn).listing(), "unpack")
  expect lines.all(line => line.name != "end" or line.number(0) == drawn.packet_bytes())

  for at, share in report.shares {
    pieces = [report.context.values] + share.map(number => report.samples[number].values)
    expect unpack_by_hand(lines, report.lines[at])
      == Decoded { first: share.first() else 0, pieces }
  }
}
