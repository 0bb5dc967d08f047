// Packs a report. The claims here are the tool's main promises, from a record's values to the bytes
// of its packets and back.
import ./checksum
import ./compiler { Program }
import ./flow
import ./machine { Record }
import ./packets { Window }
import ./scripts { Script }
import ./valid { Report }

part proofs/sender

pub fn pack(program: Program, record: Record) -> List<List<u8>> {
  proved require record.is_valid_for(program.schema)

  // A valid report is always packed. The one recursion, in bits.put, is at most 64 calls deep.
  claim never panics except ["deep recursion"]

  // No packet is over the size limit.
  claim every packet in result { packet.size <= program.schema.packet_bytes }

  // A report takes at least one packet, and no more than the worst case for its kind.
  claim record.context.first() is some(:number(kind))
    and 1 <= result.size <= program.budgets[kind].most_packets

  // No packet is refused when it's decoded alone. That decoding never crashes is only tested.
  claim every packet in result {
    if machine.unpack(program.unpack, packet) fails _ { false }
  }

  // Each packet decodes alone, to exactly the context and some whole samples, with their numbers.
  claim every packet in result {
    if machine.unpack(program.unpack, packet) returns fragment {
      fragment.context == record.context
        and fragment.samples == record.samples[fragment.first..fragment.end()]
    }
  }

  // Each sample is in exactly one packet, since the packets run from the first sample to the last,
  // and each one starts where the one before it ends.
  claim every at, packet in result {
    if machine.unpack(program.unpack, packet) returns fragment {
      (at > 0 or fragment.first == 0)
        and (at < result.size - 1 or fragment.end() == record.samples.size)
    }
  }

  claim every at in 1..result.size {
    if machine.unpack(program.unpack, result[at - 1]) returns earlier
        and machine.unpack(program.unpack, result[at]) returns later {
      later.first == earlier.end()
    }
  }

  // With `checked`, each packet ends with its check, and is never decoded if one of its bytes has
  // changed, as it has when one bit is flipped.
  claim if program.schema.seed is some(seed) {
    every packet in result { checksum.passes(seed, packet) }
  }

  claim every seed: checksum.Seed, packet: List<u8>, damaged: List<u8> {
    if program.schema.seed == seed
        and result.has(packet)
        and checksum.differ_in_one_byte(packet, damaged) {
      if machine.unpack(program.unpack, damaged) returns _ { false }
    }
  } by {
    checksum.changed_byte_is_caught(seed, packet, damaged)
  }

  proof record_can_be_packed(program, record)
  sent = machine.pack(program.pack, record)
  proof record_is_delivered(program, record, sent)
  sent
}
