// What an engineer's schema says, and how many bits its parts take.
import decimal
import ./changes { Change }
import ./checksum { Seed }
import ./scale { Scale }
import ./valid { Datum, Entry }

part proofs/schema

// Packet sizes and repeat counts fit in 32 bits, so that sums of them can't overflow.
pub const max_count = 4_294_967_295

pub type PacketBytes = Int where 1 <= it <= max_count

// Only a `checked` schema has a seed. Its packet size includes the check.
pub data Schema { packet_bytes: PacketBytes, seed: Seed?, reports: List<Case> }

pub type Shape = reading(Reading) | group(List<Field>) | choice(List<Case>) | repeat(Repeat)

pub data Reading {
  scale: Scale,
  places: decimal.Places = 0,
  unit: Text = "",
  change: Change? = none,
} where changes.saves_bits(change, scale)

pub data Field { name: Text, is_optional: Bool = false, shape: Shape }
pub data Case { name: Text, shape: Shape }

pub data Repeat { kind: RepeatKind, count: Scale, item: Shape }
  where count.low >= 0 and count.step == 1

// The items of a series are samples, which are spread over packets. `once` is a series of exactly
// one. A list is a repeat inside a sample, so it travels whole.
pub type RepeatKind = series | once | list

// The compiler relies on this, and the parser gives nothing else.
pub spec fn Schema.is_well_formed(self) -> Bool {
  @reports.size > 0 and every report in @reports { report.shape.is_well_formed(false) }
}

// A choice has a case, and lists are just the repeats inside samples.
pub spec fn Shape.is_well_formed(self, is_in_sample: Bool) -> Bool {
  match self {
    :reading(_) => true
    :group(fields) => every field in fields { field.shape.is_well_formed(is_in_sample) }
    :choice(cases) => cases.size > 0
      and every case in cases { case.shape.is_well_formed(is_in_sample) }
    :repeat(repeat) => (repeat.kind == :list) == is_in_sample and repeat.item.is_well_formed(true)
  }
}

pub data BitRange { least: Int, most: Int }

// The flag of an optional field, which is 1 if the field is there.
pub const presence = Scale { low: 0, high: 1 }

// The tag that says which case follows.
pub fn tag(cases: [Case]) -> Scale { Scale { low: 0, high: cases.size - 1 } }

pub fn Case.has_contents(self) -> Bool { @shape != :group([]) }

pub fn Reading.number_text(self, scaled: Int) -> Text {
  claim decimal.read(result, @places) == scaled

  decimal.text(scaled, @places)
}

pub fn Reading.range_text(self) -> Text {
  range = "{@number_text(@scale.low)}..{@number_text(@scale.high)}"
  if @places == 0 and @scale.step == 1 { range } else { "{range} step {@number_text(@scale.step)}" }
}

// Whether some entries take a number of bits in this range, whichever of them are sent as changes.
pub spec fn BitRange.holds(self, row: [Entry]) -> Bool {
  @least <= valid.least_bit_count(row) and valid.bit_count(row) <= @most
}

// Whether all that a valid report can say for this shape takes a number of bits in this range.
pub spec fn BitRange.bounds(self, shape: Shape) -> Bool {
  opaque
  @least >= 0 and @most >= 0 and every datum: Datum {
    if valid.fits(shape, datum) { @holds(valid.entries(shape, datum)) }
  }
}

// Returns the bits that a shape takes where it stands. Of a series, that's only its count.
pub fn Shape.bits(self) -> BitRange {
  claim result.bounds(self)

  match self {
    :reading(reading) => {
      full = reading.scale.width()
      change = reading.change else return exactly(full)
      BitRange { least: change.width(), most: full }.plus(changes.flag_width)
    }
    :group(fields) => {
      parts = fields.map(field => field.bits())
      proof fields_add_up(fields, parts, fields.size)
      BitRange { least: parts.sum(part => part.least), most: parts.sum(part => part.most) }
    }
    :choice(cases) => {
      var parts = List<BitRange>()
      for done, case in cases {
        invariant parts.size == done and every at in 0..done { parts[at].bounds(cases[at].shape) }

        parts.push(case.shape.bits())
      }

      least = parts.map(part => part.least).min() else panic("a choice has a case")
      most = parts.map(part => part.most).max() else panic("a choice has a case")
      prove every at, case in cases {
        parts[at].bounds(case.shape) and least <= parts[at].least and parts[at].most <= most
      }

      proof cases_are_bounded(cases, parts, least, most)
      BitRange { least, most }.plus(tag(cases).width())
    }
    :repeat(repeat) => {
      if repeat.kind != :list { return exactly(repeat.count.width()) }
      item = repeat.item.bits()
      proof list_is_bounded(repeat, item)
      BitRange { least: repeat.count.low * item.least, most: repeat.count.high * item.most }.plus(
        repeat.count.width()
      )
    }
  }
}

fn Field.bits(self) -> BitRange {
  claim result.bounds_field(self)

  inner = @shape.bits()
  if @is_optional {
    BitRange { least: 0, most: inner.most }.plus(presence.width())
  } else {
    inner
  }
}

fn exactly(bits: Int) -> BitRange { BitRange { least: bits, most: bits } }

pub fn BitRange.plus(self, bits: Int) -> BitRange {
  BitRange { least: @least + bits, most: @most + bits }
}
