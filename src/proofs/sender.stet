part of sender

spec fn packing(program: Program, report: Report) -> Script {
  require 0 <= report.kind < program.budgets.size

  Script {
    direction: :pack,
    frame: program.budgets[report.kind].frame,
    context: report.context(program.schema),
    first: 0,
    samples: report.samples(program.schema),
  }
}

proof fn record_can_be_packed(program: Program, record: Record) {
  require record.is_valid_for(program.schema)
  claim any script: Script { machine.packs(program.pack, script, record) }

  prove every report: Report {
    if report.is_valid_for(program.schema) and record.holds(report, program.schema) {
      machine.packs(program.pack, packing(program, report), record)
    }
  } by {
    report_is_packed(program, record, report)
  }
}

proof fn report_is_packed(program: Program, record: Record, report: Report) {
  require report.is_valid_for(program.schema) and record.holds(report, program.schema)
  claim machine.packs(program.pack, packing(program, report), record)

  frames = compiler.frames_of(program.budgets)
  flow.routine_follows(program.pack, packing(program, report), program.schema, frames, report)
}

// Whether the unpack routine has a script for this packet, whose values are this window's.
spec fn unpacks_to(program: Program, packet: [u8], record: Record, window: Window) -> Bool {
  window.end <= record.samples.size
    and packet.size <= program.schema.packet_bytes
    and not machine.lacks_check(program.unpack, packet)
    and any script: Script {
      machine.unpacks(program.unpack, script, packet)
        and script.first == window.first
        and script.has_values(record.context, record.samples[window.first..window.end])
    }
}

spec fn is_delivered(program: Program, record: Record, sent: [List<u8>]) -> Bool {
  record.context.first() is some(:number(kind))
    and program.budgets.get(kind) is some(budget)
    and sent.size <= budget.most_packets
    and any windows: List<Window> { is_delivered_in(program, record, sent, windows) }
}

spec fn is_delivered_in(
  program: Program,
  record: Record,
  sent: [List<u8>],
  windows: [Window],
) -> Bool {
  sent.size == windows.size
    and packets.tiles(windows, record.samples.size)
    and every at, packet in sent { unpacks_to(program, packet, record, windows[at]) }
}

proof fn packet_is_delivered(
  program: Program,
  record: Record,
  report: Report,
  packet: [u8],
  window: Window,
) {
  require report.is_valid_for(program.schema) and record.holds(report, program.schema)

  spec whole = packing(program, report)

  require scripts.is_window(window.first, window.end - window.first, record.samples.size)
  require whole.frame.carries(
    packet,
    valid.bits_of(whole.context, []),
    window.first,
    valid.bits_of_each(whole.samples[window.first..window.end]),
  )

  claim unpacks_to(program, packet, record, window)

  script = Script {
    ..whole,
    direction: :unpack,
    first: window.first,
    samples: whole.samples[window.first..window.end],
  }

  flow.routine_follows(
    program.unpack,
    script,
    program.schema,
    compiler.frames_of(program.budgets),
    report,
  )
  prove machine.unpacks(program.unpack, script, packet)
}

proof fn record_is_delivered(program: Program, record: Record, sent: [List<u8>]) {
  require record.is_valid_for(program.schema)
  require every script: Script {
    if machine.packs(program.pack, script, record) { script.is_sent_as(sent) }
  }

  claim is_delivered(program, record, sent)

  prove every report: Report {
    if report.is_valid_for(program.schema) and record.holds(report, program.schema) {
      is_delivered(program, record, sent)
    }
  } by {
    whole = packing(program, report)
    report_is_packed(program, record, report)
    prove every windows: List<Window> {
      if whole.is_shared_out(sent, windows) { is_delivered_in(program, record, sent, windows) }
    } by {
      prove every at, packet in sent { unpacks_to(program, packet, record, windows[at]) } by {
        packet_is_delivered(program, record, report, packet, windows[at])
      }
    }
  }
}
