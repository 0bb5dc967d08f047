// The instruction language. README.md says what each instruction does.
import ./changes { Change, Slot }
import ./checksum { Seed }
import ./packets { Frame }
import ./scale { Scale }
import ./schema { PacketBytes }

pub type Direction = pack | unpack

// The position of an instruction in its routine.
pub type Address = Size

// Each repeat has a counter of its own, which starts at 0.
pub type Counter = Size

// The name in a `load` or a `store` is only for the listing, since values come and go in order.
pub type Instruction =
  | load(name: Text)
  | encode(Scale)
  | put(width: Int)
  | put_change(Scale, Change)
  | get(width: Int)
  | get_change(Scale, Change)
  | decode(Scale)
  | store(name: Text)
  | switch(targets: List<Address>)
  | jump(target: Address)
  | set(Counter)
  | next(counter: Counter, exit: Address)
  | cut
  | send(Frame)
  | verify(Seed)
  | window(first_width: Int, count_width: Int, series: List<Counter>)
  | end(PacketBytes)

// An unpack routine tells how each slot's reading was sent, and its `slot_names` has those
// readings' paths, for `trial`.
pub data Routine {
  code: List<Instruction> = [],
  counter_count: Size = 0,
  slot_names: Map<Slot, Text> = Map(),
}

pub fn Routine.listing(self, title: Str) -> Text {
  var text = "{title}:\n"
  for address, instruction in @code {
    text += "{address}".pad_start(5) + "  {instruction.text()}\n"
  }

  text
}

fn Instruction.text(self) -> Text {
  match self {
    :load(name) => "load    {name}"
    :encode(scale) => "encode  {operands_of(scale)}"
    :put(width) => "put     {width}"
    :put_change(scale, change) => "put     {change_operands(scale, change)}"
    :get(width) => "get     {width}"
    :get_change(scale, change) => "get     {change_operands(scale, change)}"
    :decode(scale) => "decode  {operands_of(scale)}"
    :store(name) => "store   {name}"
    :switch(targets) => "switch  " + targets.map(target => "@{target}").join(" ")
    :jump(target) => "jump    @{target}"
    :set(counter) => "set     c{counter}"
    :next(counter, exit) => "next    c{counter} @{exit}"
    :cut => "cut"
    :send(frame) => {
      "send    {frame.first_width} {frame.count_width} {frame.room} {frame.packet_bytes}"
        + if frame.seed is some(seed) { " check 0x{seed.hex(4)}" } else { "" }
    }
    :verify(seed) => "verify  0x{seed.hex(4)}"
    :window(first_width, count_width, series) => {
      "window  {first_width} {count_width}" + series.map(counter => " c{counter}").join("")
    }
    :end(packet_bytes) => "end     {packet_bytes}"
  }
}

fn operands_of(scale: Scale) -> Text {
  "{scale.low} {scale.high} {scale.step}" + if scale.can_be_missing { " missing" } else { "" }
}

fn change_operands(scale: Scale, change: Change) -> Text {
  "{scale.width()} change b{change.slot} {change.low} {change.high} {change.width()} "
    + "{scale.step_count()}"
}
