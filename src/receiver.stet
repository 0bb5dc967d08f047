// Turns lines of hex into reports. A line that's refused has no effect on any other.
import codec
import ./checksum
import ./compiler { Program }
import ./fill_value { FillValue }
import ./inbox { Inbox }
import ./machine
import ./report_writer

pub data Refusal { line: Int, reason: Text }
pub data Reception { json: Text, refusals: List<Refusal> }

// With `keeps_apart`, each packet is written as if it were the only one to arrive.
pub fn receive(
  program: Program,
  lines: [u8],
  keeps_apart: Bool = false,
  fill: FillValue? = none,
) -> Reception {
  proved require fill_value.suits_schema(fill, program.schema)

  var received = Inbox.new(), written = List<Text>(), refusals = List<Refusal>()
  unmarked = lines.strip_prefix("\u{FEFF}") else lines
  for index, line in unmarked.split('\n').list() {
    if line.trim().is_empty() { continue }
    if accept(program, line.trim(), edit received) is some(reason) {
      refusals.push(Refusal { line: index + 1, reason })
    } else if keeps_apart {
      written.append(
        report_writer.reports(program.schema, replace(edit received, Inbox.new()), fill)
      )
    }
  }

  written.append(report_writer.reports(program.schema, received, fill))
  Reception { json: report_writer.document(written), refusals }
}

// Adds one packet, or returns why it can't.
fn accept(program: Program, hex: [u8], edit received: Inbox) -> Text? {
  claim if result is not none { identical(received, old received) }
  claim if program.schema.seed is some(seed)
      and codec.from_hex(hex) is some(packet)
      and not checksum.passes(seed, packet) {
    result is not none
  }

  packet = codec.from_hex(hex) else return "it isn't hex"
  fragment = machine.unpack(program.unpack, packet) catch damage { return damage.message }
  if received.add(fragment) {
    none
  } else {
    "it disagrees with an earlier packet that has the same context"
  }
}
