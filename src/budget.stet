// Shares out the bits of a packet, and works out how many packets a report can take.
import ./checksum
import ./occupancy { Occupancy, Mark }
import ./packets { Frame }
import ./schema { BitRange, Case, Field, Repeat, Schema, Shape }
import ./valid { Datum }

part proofs/budget

// `context` includes the tag that says which report this is.
pub data Budget { context: BitRange, frame: Frame, most_packets: Int }

// A repeat whose samples are spread over packets, and a path such as profile.levels.
pub data Series { path: Text, repeat: Repeat }

fn Series.sample_bits(self) -> BitRange { @repeat.item.bits() }

// `bits` is the smallest packet that the report fits in. `what` is its largest sample, or its
// context if it has no samples.
pub data DoesNotFit { what: Text, bits: Int, packet_bits: Int }

DoesNotFit is Shown {
  fn text(self) -> Text {
    "{@what} needs a packet of {@bits} bits, but a packet has {@packet_bits}"
  }
}

// A report of no bits would be an empty packet, which can't be told from none at all.
pub data NothingToSend { report: Text }

NothingToSend is Shown {
  fn text(self) -> Text { "report {@report} never varies, so there's nothing to send" }
}

// Whether every valid report of this kind can be sent in the budget's frame.
pub spec fn Budget.has_room_for(self, whole: Schema, report: Case) -> Bool {
  @frame.packet_bytes == whole.packet_bytes and @frame.seed == whole.seed and every datum: Datum {
    if valid.fits(report.shape, datum) {
      @frame.has_room_for(
        valid.tag_scale(whole.reports).width()
          + valid.bit_count(valid.entries(report.shape, datum)),
        valid.sizes_of(valid.samples(report.shape, datum)),
        valid.following_sizes_of(valid.samples(report.shape, datum)),
      )
    }
  }
}

// Whether no valid report of this kind takes more packets than the budget's worst case.
pub spec fn Budget.is_never_exceeded(self, report: Case) -> Bool {
  every datum: Datum {
    if valid.fits(report.shape, datum) {
      occupancy.packet_count(valid.sizes_of(valid.samples(report.shape, datum)), @frame.room)
        <= @most_packets
    }
  }
}

pub fn of(whole: Schema, report: Case) -> Budget {
  proved require report.shape.is_well_formed(false)
  claim if succeeds { result.has_room_for(whole, report) }
  claim if succeeds { result.is_never_exceeded(report) }

  packet_bits = 8 * whole.packet_bytes
  check_width = checksum.width(whole.seed is not none)
  context = report.shape.bits().plus(schema.tag(whole.reports).width())
  series = series_in(report.shape, report.name)
  sample_count = most_samples(report.shape)
  first_width = max(sample_count - 1, 0).bit_width()

  // Every packet leaves space for the largest context, so that the room is one number.
  spare = packet_bits - context.most - first_width - check_width
  smallest = series.map(each => each.sample_bits().least).min()
  count_width = if smallest is some(bits) { width_of_count(spare, bits, sample_count) } else { 0 }
  room = spare - count_width
  if room + check_width == packet_bits { fail NothingToSend { report: report.name } }
  if room < 0 or series.any(each => each.sample_bits().most > room) {
    fail does_not_fit(report, context.most + first_width + check_width, packet_bits)
  }

  spec allowed = BitRange { least: smallest else 0, most: room }
  frame = Frame {
    packet_bytes: whole.packet_bytes,
    first_width,
    count_width,
    room,
    seed: whole.seed,
  }

  proof frame_has_room(frame, context.most, report.shape, allowed, sample_count)
  Budget {
    context,
    frame,
    most_packets: worst_occupancy(report.shape, occupancy.empty, room).packets,
  }
}

// `fixed_bits` are those of the context, the first sample's number and any check.
fn does_not_fit(report: Case, fixed_bits: Int, packet_bits: Int) -> DoesNotFit {
  series = series_in(report.shape, report.name)
  largest = series.max_by(each => each.sample_bits().most)
    else return DoesNotFit { what: "the context of {report.name}", bits: fixed_bits, packet_bits }
  smallest = series.map(each => each.sample_bits().least).min() else panic("there's a series")

  // The count's width is that of a packet with just enough room, and not of the one that's too
  // small.
  room = largest.sample_bits().most
  count_width = min(most_samples(report.shape), room / smallest).bit_width()
  DoesNotFit {
    what: "a sample of {largest.path}, with its context,",
    bits: fixed_bits + count_width + room,
    packet_bits,
  }
}

// Lists a shape's series in the order that their samples are sent.
pub fn series_in(shape: Shape, path: Str) -> List<Series> {
  claim if shape.is_well_formed(false) { items_of(result) == valid.series(shape) }

  var found = List<Series>()
  match shape {
    :reading(_) => {}
    :group(fields) => for done, field in fields {
      invariant if shape.is_well_formed(false) {
        items_of(found) == valid.group_series(fields, done)
      }

      found.append(series_in(field.shape, "{path}.{field.name}"))
    }
    :choice(cases) => for done, case in cases {
      invariant if shape.is_well_formed(false) {
        items_of(found) == valid.choice_series(cases, done)
      }

      found.append(series_in(case.shape, "{path}.{case.name}"))
    }
    :repeat(repeat) => found.push(Series { path, repeat })
  }

  found
}

fn most_samples(shape: Shape) -> Int {
  claim result >= 0 and has_at_most(shape, result)

  var most = 0
  match shape {
    :reading(_) => {}
    :group(fields) => for done, field in fields {
      invariant most >= 0 and every datum: Datum {
        if valid.fits(shape, datum) { valid.group_samples(fields, datum, done).size <= most }
      }

      most += most_samples(field.shape)
    }
    :choice(cases) => for case in cases { most = max(most, most_samples(case.shape)) }
    :repeat(repeat) => most = repeat.count.high
  }

  most
}

// Returns the fewest bits that can count a packet's samples. They come out of the spare bits too.
fn width_of_count(spare: Int, smallest_sample: Int, sample_count: Int) -> Int {
  claim 1 <= result <= 62
    and smallest_sample != 0
    and min(sample_count, (spare - result) / smallest_sample) < 1 << result

  var width = 1
  while min(sample_count, (spare - width) / smallest_sample) >= 1 << width { width += 1 }
  width
}

// A fuller start never ends up less full, so the worst case of each part gives that of the whole.
fn worst_occupancy(shape: Shape, start: Occupancy, room: Int) -> Occupancy {
  claim occupancy.within(start.mark(), result.mark())
  claim ends_within(shape, start.mark(), result.mark(), room)

  var worst = start
  match shape {
    :reading(_) => {}
    :group(fields) => for done, field in fields {
      // Whatever a report has for the fields so far, their samples end within `worst`.
      invariant fields_end_within(fields, done, start.mark(), worst.mark(), room)

      spec before = worst
      worst = worst_occupancy(field.shape, worst, room)
      proof one_more_field(fields, done, start.mark(), before.mark(), worst.mark(), room)
    }
    :choice(cases) => for done, case in cases {
      invariant every at in 0..done {
        ends_within(cases[at].shape, start.mark(), worst.mark(), room)
      }

      candidate = worst_occupancy(case.shape, start, room)
      if worst.is_within(candidate) { worst = candidate }
    }
    :repeat(repeat) => {
      item = repeat.item.bits()
      worst = start.add(repeat.count.high, item.most, room)
      proof series_ends_within(repeat, item, start.mark(), room)
    }
  }

  worst
}
