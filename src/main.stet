// The floatpack command. Only this module reads files or prints.
import cli
import codec
import io
import scan
import system
import ./budget
import ./compiler { Program }
import ./fill_value { FillValue }
import ./layout
import ./machine { Record }
import ./parser
import ./receiver
import ./report_reader
import ./sender
import ./trial

// Packs ocean float reports into small packets that can each be decoded alone.
// Give pack, unpack or trial `--fill NUMBER` if your JSON has NUMBER in place of null.
type Command =
  | layout(schema: cli.File)    // print each report's bits and worst-case packet count
  | routines(schema: cli.File)  // print the packing and unpacking routines
  // turn JSON reports into packets, one line of hex each
  | pack(schema: cli.File, reports: cli.File?, PackOptions)
  // turn whichever packets arrived into JSON
  | unpack(schema: cli.File, packets: cli.File?, UnpackOptions)
  // pack reports, and check that each packet decodes alone
  | trial(schema: cli.File, reports: cli.File?, PackOptions)

data PackOptions {
  fill: FillValue?,  // take NUMBER for null, in a reading that has `or missing`
}

data UnpackOptions {
  each: Bool,        // print every packet as a report by itself
  fill: FillValue?,  // write NUMBER in place of null
}

Command is cli.Cli
PackOptions is cli.Cli { fill as "--fill NUMBER" }
UnpackOptions is cli.Cli { fill as "--fill NUMBER" }

const invalid_input: u8 = 1
const wrong_command_line: u8 = 2
const unreadable_input: u8 = 2
const lost_output: u8 = 3

data Failure { exit_code: u8, message: Text }

fn read_file(path: Path?) -> List<u8> {
  io.reader_or_stdin(path).read_all() catch e {
    fail Failure { exit_code: unreadable_input, message: "{e}" }
  }
}

fn invalid(message: Str) -> Failure { Failure { exit_code: invalid_input, message } }

fn compile(file: cli.File) -> Program {
  text = read_file(file.path()).into_text() else fail invalid("{file.text()}: this isn't UTF-8")
  compiler.compile(parser.parse(text)) catch problem {
    fail invalid(match problem {
      scan.ParseError(e) => "{file.text()}:{e.line}:{e.column}: {e.message}"
      budget.DoesNotFit(e) => "{file.text()}: {e}"
      budget.NothingToSend(e) => "{file.text()}: {e}"
    })
  }
}

fn check_fill(program: Program, fill: FillValue?) {
  claim succeeds == fill_value.suits_schema(fill, program.schema)

  if fill is some(given) and given.find_unsuited_reading(program.schema) is some(path) {
    fail fill_refusal(given, "it's a real value of {path}")
  }
}

fn fill_refusal(fill: FillValue, reason: Str) -> Failure {
  Failure {
    exit_code: wrong_command_line,
    message: "--fill {fill} can't mark a missing reading, since {reason}",
  }
}

fn name_of(file: cli.File?) -> Str {
  if file is some(named) { named.text() } else { "standard input" }
}

// `handle` mustn't print, since nothing is printed if a later report is bad.
fn each_record(program: Program, file: cli.File?, fill: FillValue?, handle: fn(Record)) {
  check_fill(program, fill)
  source = read_file(file?.path())
  report_reader.each_record(program.schema, source, fill, handle) catch e {
    fail invalid("{name_of(file)}: {e}")
  }
}

fn pack(program: Program, file: cli.File?, fill: FillValue?) {
  var lines = ""
  each_record(program, file, fill, record => {
    for packet in sender.pack(program, record) { lines += "{codec.hex(packet)}\n" }
  })

  print(lines)
}

fn unpack(program: Program, file: cli.File?, options: UnpackOptions) -> u8 {
  check_fill(program, options.fill)
  lines = read_file(file?.path())
  reception = receiver.receive(
    program,
    lines,
    keeps_apart: options.each,
    fill: options.fill,
  ) catch arrived {
    fail fill_refusal(arrived.fill, "a real reading of {arrived.path} arrived with that value")
  }

  print(reception.json)
  var exit_code: u8 = 0
  for refusal in reception.refusals {
    exit_code =
      report(invalid("{name_of(file)}:{refusal.line}: skipped this packet, since {refusal.reason}"))
  }

  exit_code
}

fn run_trials(program: Program, file: cli.File?, fill: FillValue?) {
  var results = ""
  each_record(program, file, fill, record => {
    if not results.is_empty() { results += "\n" }
    results += trial.run(program, record)
  })

  print(results)
}

fn print(text: Str) {
  io.with_stdout(add => add(text)) catch e {
    fail Failure { exit_code: lost_output, message: "the output is incomplete: {e}" }
  }
}

fn run(command: Command) -> u8 {
  match command {
    :layout(schema) => print(layout.describe(compile(schema)))
    :routines(schema) => print(compile(schema).listing())
    :pack(schema, reports, options) => pack(compile(schema), reports, options.fill)
    :unpack(schema, packets, options) => return unpack(compile(schema), packets, options)
    :trial(schema, reports, options) => run_trials(compile(schema), reports, options.fill)
  }

  0
}

fn report(failure: Failure) -> u8 {
  io.report(failure.exit_code, "floatpack: {system.unquoted_line(failure.message)}")
}

fn main() -> u8 {
  command = cli.read<Command>("floatpack") catch e { return cli.report(e) }
  run(command) catch failure { report(failure) }
}
