// Reads the text of a schema. README.md describes the language.
import decimal
import scan { Scanner }
import ./changes { Change, Slot }
import ./checksum
import ./lexer { Number, digits, name_characters, spaces }
import ./scale { Scale, Scaled, max_digits, max_places, read_scaled }
import ./schema { Case, Field, PacketBytes, Reading, Repeat, RepeatKind, Schema, Shape }

// Readings with `change` take their slots in the order that they're written.
data Parser { input: Scanner, next_slot: Slot = 0 }

// What surrounds the shape that's being read. A packet's body is all of it but the check.
data Surroundings { body_bits: Int, is_in_sample: Bool = false, allows_change: Bool = false }

pub fn parse(text: Str) -> Schema {
  claim if succeeds { result.is_well_formed() }

  var input = lexer.scanner_for(text)
  survey = lexer.survey(text, lists_words: starts_as_checked(input))

  // This comes before any other mistake, even an earlier one, since what's hidden may be its cause.
  if survey.hiding_cr is some(offset) {
    fail input.error_at(
      offset,
      "a carriage return alone doesn't end a comment, so it would hide what follows",
    )
  }

  Heading { packet_bytes, is_checked } = parse_heading(edit input)
  var parser = Parser { input }
  reports =
    parser.reports(Surroundings { body_bits: 8 * packet_bytes - checksum.width(is_checked) })
  seed = if is_checked { some(checksum.crc(checksum.initial, survey.words)) } else { none }
  Schema { packet_bytes, seed, reports }
}

data Heading { packet_bytes: PacketBytes, is_checked: Bool }

// Looks ahead, since only a checked schema needs its words. A bad heading is reported later.
fn starts_as_checked(input: Scanner) -> Bool {
  var ahead = copy input
  heading = parse_heading(edit ahead) catch _ { return false }
  heading.is_checked
}

fn parse_heading(edit input: Scanner) -> Heading {
  expect_keyword(edit input, "packet")
  start = next_offset(edit input)
  size = parse_count(edit input)
  has_unit = input.eat_keyword("bytes", name_characters)
  is_checked = has_unit and input.eat_keyword("checked", name_characters)
  if is_checked and size <= checksum.check_bytes {
    fail input.error_at(start, "a checked packet needs at least {checksum.check_bytes + 1} bytes")
  }

  packet_bytes =
    PacketBytes.of(size) else fail input.error_at(start, "a packet needs at least 1 byte")
  if not has_unit { fail input.error("expected `bytes`") }
  Heading { packet_bytes, is_checked }
}

fn Parser.reports(edit self, around: Surroundings) -> List<Case> {
  claim if succeeds {
    result.size > 0 and every report in result { report.shape.is_well_formed(around.is_in_sample) }
  }

  var reports = List<Case>(), names = Set<Text>()
  while reports.is_empty() or @input.skip_to_token() is not none {
    expect_keyword(edit @input, "report")
    name = parse_new_name(edit @input, edit names)
    @input.expect_token("\{")
    shape = @group(around) catch TooDeep(_) { fail @input.error("this is nested too deeply") }
    reports.push(Case { name, shape })
  }

  reports
}

fn Parser.shape(edit self, around: Surroundings) -> Shape {
  max_depth 64  // A report has to stay within the 100 levels that JSON is read to.
  claim if succeeds { result.is_well_formed(around.is_in_sample) }

  start = next_offset(edit @input)
  if @input.eat("\{") { return @group(around) }
  if @input.peek_byte() is some(first) and lexer.starts_number(first) {
    reading = parse_reading(edit @input)
    change = @any_change(reading, around)
    return :reading(Reading { ..reading, change })
  }

  match @input.eat_while(name_characters) {
    "choice" => @choice(around)
    "repeat" => {
      count = parse_count_range(edit @input)
      expect_keyword(edit @input, "of")
      @repeat(around, if around.is_in_sample { :list } else { :series }, count)
    }
    "once" => {
      if around.is_in_sample {
        fail @input.error_at(start, "a sample is already sent only once")
      }

      @repeat(around, :once, Scale { low: 1, high: 1 })
    }
    "optional" => fail @input.error_at(start, "`optional` has to come right after a field's name")
    else => fail @input.error_at(start, "expected a range, `\{`, `choice`, `repeat` or `once`")
  }
}

// Starts after the opening brace.
fn Parser.group(edit self, around: Surroundings) -> Shape {
  claim if succeeds { result.is_well_formed(around.is_in_sample) }

  var fields = List<Field>(), names = Set<Text>()
  while not @input.eat_token("}") {
    name = parse_new_name(edit @input, edit names)
    @input.expect_token(":")
    is_optional = @input.eat_keyword("optional", name_characters)
    fields.push(Field { name, is_optional, shape: @shape(around) })
    expect_separator(edit @input)
  }

  :group(fields)
}

fn Parser.choice(edit self, around: Surroundings) -> Shape {
  claim if succeeds { result.is_well_formed(around.is_in_sample) }

  @input.expect_token("\{")
  var cases = List<Case>(), names = Set<Text>()
  while cases.is_empty() or not @input.eat_token("}") {
    name = parse_new_name(edit @input, edit names)
    shape = if @input.eat_token(":") { @shape(around) } else { Shape.group([]) }

    cases.push(Case { name, shape })
    expect_separator(edit @input)
  }

  :choice(cases)
}

fn Parser.repeat(edit self, around: Surroundings, kind: RepeatKind, count: Scale) -> Shape {
  proved require (kind == :list) == around.is_in_sample
  claim if succeeds { result.is_well_formed(around.is_in_sample) }

  start = next_offset(edit @input)
  inside = Surroundings { ..around, is_in_sample: true, allows_change: kind == :series }
  item = @shape(inside)
  bits = item.bits()

  // Otherwise a few bits in a packet could stand for billions of items.
  if bits.least == 0 {
    fail @input.error_at(start, "this never varies, so there's nothing to send")
  }

  // Testing each list as it's read keeps the size of nested ones from overflowing.
  if kind == :list and count.high > around.body_bits / bits.most {
    fail @input.error_at(
      start,
      "{count.high} of these don't fit in a packet, and a sample can't be split",
    )
  }

  :repeat(Repeat { kind, count, item })
}

// Reads the `change` that may end a reading, if it's allowed here, and gives it the next slot.
fn Parser.any_change(edit self, reading: Reading, around: Surroundings) -> Change? {
  @input.skip_while(spaces)
  start = @input.offset()
  if not eat_on_this_line(edit @input, "change") { return none }
  if not around.allows_change {
    fail @input.error_at(
      start,
      "`change` is for the samples of a repeat, and can't be in the context, a `once` or a list",
    )
  }

  change = parse_change(edit @input, reading, @next_slot)
  @next_slot += 1
  change
}

fn parse_count_range(edit input: Scanner) -> Scale {
  start = next_offset(edit input)
  low = parse_count(edit input)
  high = if input.eat_token("..") { parse_count(edit input) } else { low }
  if low > high {
    fail input.error_at(start, "the range's low end is above its high end")
  }

  if high == 0 {
    fail input.error_at(start, "a repeat has to allow at least one item")
  }

  Scale { low, high }
}

fn parse_count(edit input: Scanner) -> Int {
  start = next_offset(edit input)
  if input.eat_while(digits).parse_digits(10) is some(count) and count <= schema.max_count {
    return count
  }

  fail input.error_at(start, "expected a whole number of at most {schema.max_count}")
}

// Stops before any `change`.
fn parse_reading(edit input: Scanner) -> Reading {
  low = parse_number(edit input)
  input.expect_token("..")
  high = parse_number(edit input)

  step = if eat_on_this_line(edit input, "step") {
    parse_number(edit input)
  } else if low.places == 0 and high.places == 0 {
    Number { text: "1", places: 0, offset: low.offset }
  } else {
    fail input.error("a range with decimals needs a `step`")
  }

  unit = parse_unit(edit input)
  can_be_missing = eat_on_this_line(edit input, "or")
  if can_be_missing { expect_keyword(edit input, "missing") }

  places = decimal.Places.of(max(step.places, max(low.places, high.places)))
    else fail input.error_at(low.offset, "a reading can have at most {max_places} decimal places")
  Reading {
    scale: Scale { ..to_scale(input, low, high, step, places), can_be_missing },
    places,
    unit,
  }
}

// Starts after the keyword.
fn parse_change(edit input: Scanner, reading: Reading, slot: Slot) -> Change {
  first = parse_number(edit input)
  input.expect_token("..")
  last = parse_number(edit input)
  low = to_steps(input, first, reading)
  high = to_steps(input, last, reading)
  if low > high {
    fail input.error_at(first.offset, "the low end of this `change` is above its high end")
  }

  change = Change { slot, low, high }
  if not changes.saves_bits(change, reading.scale) {
    fail input.error_at(
      first.offset,
      "this `change` takes {change.width().with_noun("bit")}, "
        + "and has to take fewer than the reading's {reading.scale.width()}",
    )
  }

  change
}

// Returns one end of a `change` as a number of the reading's steps.
fn to_steps(input: Scanner, end: Number, reading: Reading) -> Scaled {
  step = reading.scale.step
  if read_scaled(end.text, reading.places) is some(scaled) and scaled % step == 0 {
    return scaled / step
  }

  fail input.error_at(
    end.offset,
    "an end of a `change` has to be a whole number of steps of {reading.number_text(step)}, "
      + "with at most {max_digits} digits",
  )
}

fn to_scale(
  input: Scanner,
  first: Number,
  last: Number,
  precision: Number,
  places: decimal.Places,
) -> Scale {
  low = to_scaled(input, first, places)
  high = to_scaled(input, last, places)
  step = to_scaled(input, precision, places)
  if low > high {
    fail input.error_at(first.offset, "the range's low end is above its high end")
  }

  if step <= 0 {
    fail input.error_at(precision.offset, "the step has to be above 0")
  }

  if (high - low) % step != 0 {
    fail input.error_at(
      last.offset,
      "steps of {precision.text} from {first.text} don't land on {last.text}",
    )
  }

  Scale { low, high, step }
}

fn to_scaled(input: Scanner, number: Number, places: decimal.Places) -> Scaled {
  read_scaled(number.text, places) else fail input.error_at(
    number.offset,
    "this has over {max_digits} digits at the reading's precision",
  )
}

fn parse_number(edit input: Scanner) -> Number {
  start = next_offset(edit input)
  number = lexer.eat_number(edit input)
  if number.text.trim_prefix("-").get(0) is not some('0'..='9') {
    fail input.error_at(start, "expected a number")
  }

  if number.text.ends_with(".") { fail input.error("expected a digit after the point") }
  number
}

fn parse_unit(edit input: Scanner) -> Text {
  input.skip_while(spaces)
  if input.peek_byte() is not some('"') { return "" }
  lexer.eat_unit(edit input) else fail input.error("the unit has no closing quote")
}

fn parse_name(edit input: Scanner) -> Text {
  start = next_offset(edit input)
  name: Text = input.eat_while(name_characters)
  if name.is_empty() or name[0].is_digit() { fail input.error_at(start, "expected a name") }
  name
}

fn parse_new_name(edit input: Scanner, edit taken: Set<Text>) -> Text {
  start = next_offset(edit input)
  name = parse_name(edit input)
  if taken.has(name) {
    fail input.error_at(start, "`{name}` is already defined here")
  }

  taken.add(name)
  name
}

// Without this, a stray word after a case, such as a unit with no quotes, would be another case.
fn expect_separator(edit input: Scanner) {
  if input.eat_token(",") or input.skip_to_token() is none | some('}') { return }
  before = input.text_since(0).bytes.last_where(byte => not spaces.has(byte))
  if before is not some('\n') { fail input.error("expected a comma or a new line") }
}

// A word on a later line is the next field's name, even if it's `step` or `or`.
fn eat_on_this_line(edit input: Scanner, keyword: Str) -> Bool {
  input.skip_while(spaces)
  input.rest.starts_with(keyword) and input.eat_keyword(keyword, name_characters)
}

fn expect_keyword(edit input: Scanner, keyword: Str) {
  if not input.eat_keyword(keyword, name_characters) { fail input.error("expected `{keyword}`") }
}

// Skips to the next token, and returns where it starts.
fn next_offset(edit input: Scanner) -> Size {
  _ = input.skip_to_token()
  input.offset()
}
