// Runs both routines on a sample report, and says how it was split.
import codec
import unicode
import ./changes { Slot }
import ./compiler { Program }
import ./machine { Record }
import ./routine { Routine }
import ./sender

// Panics if a packet doesn't decode by itself to just what was packed, since that would be a bug in
// the compiler and not in the report.
pub fn run(program: Program, record: Record) -> Text {
  proved require record.is_valid_for(program.schema)

  packets = sender.pack(program, record)
  var rows: List<List<Text>> = [["packet", "bytes", "samples", "hex"]], decoded = 0
  var tallies = Map<Slot, Tally>()
  for index, packet in packets {
    fragment = machine.unpack(program.unpack, packet) catch _ { panic("a packet doesn't decode") }
    end = decoded + fragment.samples.size
    if fragment.context != record.context
        or fragment.first != decoded
        or fragment.samples != record.samples[decoded..end] {
      panic("a packet decodes to something else")
    }

    for flag in fragment.flags {
      edit tally = tallies.get_or_insert(flag.slot, Tally {})
      tally.total += 1
      if flag.is_change { tally.as_changes += 1 }
    }

    samples = if end == decoded { "none" } else { "{decoded}..{end - 1}" }
    rows.push(["{index + 1}", "{packet.size}", samples, preview(packet)])
    decoded = end
  }

  if decoded != record.samples.size { panic("a sample is in no packet") }

  kind = record.context[0].whole_number()
  bytes = packets.sum(packet => packet.size)
  "{program.schema.reports[kind].name}: {decoded.with_noun("sample")} in "
    + "{packets.size.with_noun("packet")} (worst case {program.budgets[kind].most_packets.with_commas()}), "
    + "{bytes.with_noun("byte")}\n"
    + unicode.format_table(rows, [:right, :right])
    + tally_lines(program.unpack, tallies)
    + "each packet decodes alone, to exactly what was packed\n"
}

// How often one reading with `change` was sent.
data Tally { as_changes: Int = 0, total: Int = 0 }

// Slots are numbered in the schema's order.
fn tally_lines(unpack: Routine, tallies: Map<Slot, Tally>) -> Text {
  var lines = ""
  for entry in tallies.entry_list().sorted_by(each => each.key) {
    name = unpack.slot_names.get(entry.key) else panic("the compiler names every slot")
    lines += "{name}: {entry.value.as_changes} of {entry.value.total} sent as changes\n"
  }

  lines
}

const preview_bytes = 20

fn preview(packet: [u8]) -> Text {
  codec.hex(packet.first_items(preview_bytes)) + if packet.size > preview_bytes { "…" } else { "" }
}
