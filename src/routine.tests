// Runs the printed routines as an engineer would, from their text and README.md's table of
// instructions, and compares them with the model. It shares no code with the machine.
import random
import ./model

// A missing reading is none.
type Values = List<Int?>

data Line { name: Text, operands: List<Text> }

fn lines_of(listing: Str, title: Str) -> List<Line> {
  section = listing.split_text("\n\n").first_where(text => text.starts_with("{title}:\n"))
    else panic("both routines are listed")
  var lines = List<Line>()
  for address, text in section.lines()[1..] {
    words: List<Text> = text.words().map(word => "{word}")
    expect words[0] == "{address}"
    lines.push(Line { name: words[1], operands: copy words[2..] })
  }

  lines
}

// Reads a number, an address such as @4, or a counter such as c0.
fn Line.number(self, at: Int, prefix: Str = "") -> Int {
  digits = @operands[at].strip_prefix(prefix) else panic("an operand is of the wrong kind")
  digits.to_int() else panic("an operand isn't a number")
}

// The check of some bytes, from the seed in one of the operands. Both are in hex.
fn Line.check(self, at: Int, body: Str) -> Text {
  digits = @operands[at].strip_prefix("0x") else panic("a seed is marked as hex")
  seed = digits.parse_digits(16) else panic("a seed is in hex")
  model.crc16.update_raw(u32(seed), model.bytes_of(body)).hex(4)
}

data Processor { at: Int = 0, value: Int? = none, code: Int = 0, counters: Map<Int, Int> = Map() }

fn Processor.whole_value(self) -> Int { @value else panic("only a reading can be missing") }

// Runs the instructions that only use registers, and returns the first one that doesn't.
fn Processor.run(edit self, lines: [Line]) -> Line {
  loop {
    line = lines[@at]
    @at += 1
    match line.name {
      "encode" | "decode" => @convert(line)
      "jump" => @at = line.number(0, "@")
      "switch" => @at = line.number(@whole_value(), "@")
      "set" => @counters[line.number(0, "c")] = @whole_value()
      "next" => {
        edit counter = @counters.get_or_insert(line.number(0, "c"), 0)
        if counter == 0 { @at = line.number(1, "@") } else { counter -= 1 }
      }
      else => return line
    }
  }
}

fn Processor.convert(edit self, line: Line) {
  (low, high, step) = (line.number(0), line.number(1), line.number(2))
  missing_code = (high - low) / step + 1
  if line.name == "encode" {
    @code = if @value is some(value) { (value - low) / step } else { missing_code }
  } else {
    @value = if @code == missing_code { none } else { low + @code * step }
  }

  expect if @value is some(value) {
    low <= value <= high
  } else {
    line.operands[3..] == ["missing"]
  }
}

// `values` has the context's, and then each sample's. Returns the packets in hex.
fn pack_by_hand(lines: [Line], values: [Int?]) -> List<Text> {
  var processor = Processor {}, loaded = 0, pieces = List<Text>(), row = ""
  loop {
    line = processor.run(lines)
    match line.name {
      "load" => {
        processor.value = values[loaded]
        loaded += 1
      }
      "put" => row += model.binary(processor.code, line.number(0))
      "cut" => pieces.push(replace(edit row, ""))
      "send" => return send_by_hand(line, pieces[0], pieces[1..])
      else => panic("README.md has no such instruction for packing")
    }
  }
}

fn send_by_hand(line: Line, context: Str, samples: [Text]) -> List<Text> {
  var packets = List<Text>(), next = 0
  while packets.is_empty() or next < samples.size {
    first = next
    var body = ""
    while next < samples.size and body.size + samples[next].size <= line.number(2) {
      body += samples[next]
      next += 1
    }

    row = context
      + model.binary(first, line.number(0))
      + model.binary(next - first, line.number(1))
      + body
    var hex = model.padded_hex(row)
    if line.operands[4..] is ["check", _] { hex += line.check(5, hex) }
    expect hex.size <= 2 * line.number(3)
    packets.push(hex)
  }

  packets
}

// `pieces` has the context, and then each sample.
data Decoded { first: Int = 0, pieces: List<Values> = [] }

fn unpack_by_hand(lines: [Line], hex: Str) -> Decoded {
  packet = model.bytes_of(hex)
  var row: Text = packet.map(byte => model.binary(byte, 8)).join("")
  var processor = Processor {}, decoded = Decoded {}, values: Values = []
  loop {
    line = processor.run(lines)
    match line.name {
      "verify" => {
        expect hex[hex.size - 4..] == line.check(0, hex[..hex.size - 4])
        row.truncate(row.size - 16)
      }
      "get" => processor.code = take_bits(edit row, line.number(0))
      "store" => values.push(processor.value)
      "cut" => decoded.pieces.push(replace(edit values, []))
      "window" => {
        decoded.first = take_bits(edit row, line.number(0))
        processor.keep_samples(line, decoded.first, take_bits(edit row, line.number(1)))
      }
      "end" => {
        expect row.size < 8 and not row.has('1') and packet.size <= line.number(0)
        return decoded
      }
      else => panic("README.md has no such instruction for unpacking")
    }
  }
}

fn take_bits(edit row: Text, width: Int) -> Int {
  number = "0{row[..width]}".parse_digits(2) else panic("a row has only bits")
  row = copy row[width..]
  number
}

// Lists the counter of each of the report's samples, and counts those that this packet has.
fn Processor.keep_samples(edit self, line: Line, first: Int, count: Int) {
  var owners = List<Int>()
  for at in 2..line.operands.size {
    counter = line.number(at, "c")
    owners.grow_by(@counters.put(counter, 0) else 0, counter)
  }

  for counter in owners[first..first + count] { @counters.increment(counter) }
}

test "the printed pack routine makes the model's packets" (seed: u64) {
  var rng = random.new(seed)
  drawn = model.random_schema(edit rng)
  lines = lines_of(drawn.compile().listing(), "pack")
  expect lines.all(line => line.name != "send" or line.number(3) == drawn.packet_bytes())

  report = model.random_report(edit rng, drawn)
  values = report.context.values + report.samples.flat_map(sample => sample.values)
  expect pack_by_hand(lines, values) == report.lines
}

test "the printed unpack routine decodes each of the model's packets alone" (seed: u64) {
  var rng = random.new(seed)
  drawn = model.random_schema(edit rng)
  lines = lines_of(drawn.compile().listing(), "unpack")
  expect lines.all(line => line.name != "end" or line.number(0) == drawn.packet_bytes())

  report = model.random_report(edit rng, drawn)
  for at, share in report.shares {
    pieces = [report.context.values] + share.map(number => report.samples[number].values)
    expect unpack_by_hand(lines, report.lines[at])
      == Decoded { first: share.first() else 0, pieces }
  }
}
