# floatpack

Drifting ocean floats report through tiny satellite messages, and some of those never arrive. floatpack is a command for the engineers who design such reports. You write a *schema*, which gives the range and precision of each reading. floatpack works out the fewest bits for each, and generates routines that split a report into packets and decode them again. Any packet can be decoded alone, so losing one costs only the samples in it.

[A first report](#a-first-report) shows the whole job, and [What is proved and what is only tested](#what-is-proved-and-what-is-only-tested) says how far you can rely on it. The sections between them are for reference.

## A first report

Run `stet build` in this folder, which writes the program to tmp/main. The commands below then run as shown.

This schema describes a dive, in packets of at most 8 bytes. A dive has a cycle number and up to ten levels, and each level is one *sample*. A temperature may be missing, if the sensor failed.

    $ cat examples/tiny.schema
    packet 8 bytes

    report dive {
      cycle: 0..255
      levels: repeat 0..10 of {
        depth: 0..2000 step 10 "m"
        temperature: -2..30 step 0.01 "deg C" or missing
      }
    }

A report is written in JSON. This one has five levels, and `null` for a missing temperature.

    $ cat examples/tiny.json
    {"dive": {
      "cycle": 42,
      "levels": [
        {"depth": 2000, "temperature": 2.15},
        {"depth": 1000, "temperature": 4.40},
        {"depth": 500, "temperature": null},
        {"depth": 100, "temperature": 14.07},
        {"depth": 0, "temperature": 18.92}
      ]
    }}

`layout` shows the bits that the schema needs, and the most packets that a dive can take.

    $ tmp/main layout examples/tiny.schema
    report dive
    worst case: 5 packets of up to 8 bytes

    every packet starts with 18 bits
       0  (report)  0 = dive
       8  cycle     0..255
       4  levels    0..10 samples, over all packets
       4  (first)   the number of this packet's first sample
       2  (count)   how many samples follow, in up to 46 bits

    a sample of dive.levels takes 20 bits, and a packet has room for 2 of the largest
       8  depth        0..2000 step 10 m
      12  temperature  -2.00..30.00 step 0.01 deg C, 3201 = missing

`pack` turns the report into packets, and prints each as a line of hex. Two levels fit in a packet, so there are three. Each starts with 2a, which is the cycle number, 42.

    $ tmp/main pack examples/tiny.schema examples/tiny.json
    2a50b2067d90a000
    2a528cb2042991c0
    2a544020b0

Now lose the second packet, and give the other two to `unpack`. Their levels come back exactly and in their right places, with a mark for the two that were lost.

    $ tmp/main pack examples/tiny.schema examples/tiny.json | sed 2d | tmp/main unpack examples/tiny.schema
    [
      {"dive": {
        "cycle": 42,
        "levels": [
          {"depth": 2000, "temperature": 2.15},
          {"depth": 1000, "temperature": 4.40},
          {"$lost": 2},
          {"depth": 0, "temperature": 18.92}
        ]
      }}
    ]

examples/argo.schema is a more realistic schema, and examples/argo.json has reports for it.

## Commands

| Command | What it does |
|-|-|
| `layout SCHEMA` | Prints each report's bit widths and its worst-case packet count |
| `routines SCHEMA` | Prints the generated routines, in [the instruction language](#the-instruction-language) |
| `pack SCHEMA [REPORTS]` | Prints a line of hex for each packet |
| `unpack SCHEMA [PACKETS]` | Prints the reports that some packets hold, as JSON. With `--each`, it prints each packet as a report by itself |
| `trial SCHEMA [REPORTS]` | Runs both routines on sample reports, shows how each was split, and checks that each packet decodes alone |

`pack`, `unpack` and `trial` read standard input if there's no second file, and can be given a [fill value](#fill-values).

`pack` and `trial` print nothing if any report is bad, or if two in the file have the same [context](#schemas-and-reports). `unpack` takes packets in any order, and a lost one isn't an error. It names and skips a packet that's damaged or that disagrees with an earlier one, decodes the rest, and exits with 1.

The exit code is 1 for a bad schema, report or packet, 2 for a wrong command line or an unreadable file, and 3 if output was lost. A closed pipe, as with `| head`, ends it quietly with 141.

## Schemas and reports

A schema has a packet size and one or more reports. `#` starts a comment, and a comma or a new line separates fields. A report is written in JSON as `{"dive": {…}}`, and a file holds one, or a list of them. Only a reading can be `null`.

A schema's lines end with LF or CR LF. It's refused if a comment has text after a carriage return, since an editor may show that text on a line of its own.

| After `name:` | Means | In JSON |
|-|-|-|
| `-2..30 step 0.01 "unit"` | A reading. The unit is optional, and so is a step of 1 between whole numbers | `4.4` |
| `0..255 or missing` | A reading that may have failed | a number or `null` |
| `0..255 change -2..5` | A reading in a repeat's samples that's sent as a [change](#changes) when it can be | a number |
| `optional X` | A field that may be absent | left out if it's absent |
| `{ a: X, b: Y }` | A group of fields | `{"a": …, "b": …}` |
| `choice { a, b: X }` | One of some alternatives | `"a"` or `{"b": …}` |
| `repeat 0..10 of X`, `repeat 4 of X` | Samples, which are spread over packets. Inside a sample, it's a list that stays whole | `[…]` |
| `once X` | A single sample, for data that isn't worth repeating in every packet | as X |

Everything outside `repeat` and `once` is the *context*, along with each repeat's count. Packets with the same context belong to the same report, so give it something like a float's id and a cycle number.

Nothing else in a packet tells two reports apart. So after a cycle number wraps, one report's gap can be filled from another with no warning, with or without `checked`. A packet that disagrees with an earlier one of the same context is named and skipped, since nothing says which report it belongs to. `unpack --each` recovers such packets after a wrap. To avoid both problems, give the context something that won't repeat in the float's life, such as a wider cycle number or a date. For a float that's already at sea, unpack the packets from before and after each wrap separately, or use `unpack --each`.

### Fill values

If your files mark a failed reading with a number, give it to `pack`, `trial` or `unpack` as `--fill NUMBER`. The packets don't record it, so you can pack with one fill, and unpack with another or with none:

    $ sed 's/null/-999.90/' examples/tiny.json > bench.json
    $ tmp/main pack --fill -999.9 examples/tiny.schema bench.json > packets.hex
    $ tmp/main unpack --fill 99999 examples/tiny.schema packets.hex | grep 500
          {"depth": 500, "temperature": 99999},

`unpack` writes NUMBER as you typed it, in place of `null`. `pack` and `trial` take any number of exactly that value as missing, and `null` too, but only in a reading that has `or missing`. In any other reading, it's an ordinary number.

NUMBER is a JSON number with no exponent and at most 18 digits. It can't be a real value of any of the schema's readings that have `or missing`, since real and missing would then look alike. So with examples/tiny.schema, `--fill 0` is a wrong command line, and the message names dive.levels.temperature.

It may be a value of another reading, as 99999 is of `float: 0..9999999`, so long as no such reading arrives. If `unpack` would write any real reading with exactly the fill's value, it prints no JSON, names that reading and exits with 2. So `--fill 1000` is refused for the packets above, which have a depth of 1000. Unpack them with another fill, or with none.

## Packets

    report tag | context | first sample's number | sample count | whole samples | zeros to fill the byte

Bits go highest first. A reading is scaled to an integer by its decimal places, and its code is the number of steps above its low end. Missing is the code after the highest. A repeat's count is coded like a reading. Samples are numbered from 0 through all of a report's repeats, in the schema's order, and each packet takes as many as there's room for.

### Changes

Neighbouring samples often differ little. End a reading with `change LOW..HIGH`, after any unit and `or missing`, to send just the difference. This is from examples/changes.schema:

    levels: repeat 0..10 of {
      depth: 0..2000 step 10 "m" change -100..-100
      temperature: -2..30 step 0.01 "deg C" or missing change -0.04..0.10
    }

A level then takes as few as 6 bits, where it took 20. LOW and HIGH are in the reading's units, and each is a whole number of its steps. They may be equal, and needn't include zero, but a change has to take fewer bits than the reading. It's allowed anywhere in the samples of a `repeat` except in a list, and not in the context or under `once`.

Such a reading always starts with a flag bit. After 0 comes its usual code. After 1 comes the number of steps that its change is above LOW, where the change is this reading minus its *base*. The base is the same reading in the sample just before, in the same repeat and the same packet. There's none if that sample has it missing or absent, or took another case. So each packet starts in full, and losing one costs only its own samples.

`pack` sends a change whenever the reading is real, has a base and differs from it by LOW to HIGH. Otherwise it sends the reading in full, so a sharp thermocline is never refused or clipped. A sample joins the current packet if it fits there with its changes, and otherwise starts the next.

The worst case counts every such reading as its flag and full code. Since the flag is always sent, a range that few changes fall in wastes bits. `trial` shows how well each range does:

    $ tmp/main trial examples/changes.schema examples/changes.json | grep changes
    dive.levels.depth: 6 of 10 sent as changes
    dive.levels.temperature: 4 of 10 sent as changes

### Checked packets

A plain packet has no checksum and doesn't identify its schema, so a flipped bit or a revised schema can give wrong readings that look right. To catch both, begin the schema with `packet 10 bytes checked`, as examples/checked.schema does.

The size then includes two check bytes. The packets are those of the same schema with 2 bytes less and no `checked`, each followed by its check, high byte first. `unpack` names and skips a packet whose check is wrong or that's too short to have one, decodes the rest, and exits with 1.

The check is the CRC-16 of the schema's words, followed by the packet's other bytes. It has polynomial 0x1021, starts at 0xffff, takes the highest bit first and has no final inversion, so `123456789` gives 29b1. `layout` and `routines` give the CRC of the words alone, the *seed*, which a float's firmware starts each packet's CRC from.

The words are the schema's keywords, names, numbers (as written, with any minus sign) and the signs `{`, `}`, `:` and `..`, joined by single spaces:

    packet 4 bytes checked report a { t : -2 .. 30 step 0.5 or missing }

So comments, commas, quoted units, spacing, line ends and a byte-order mark can change freely. Renaming a field, or writing `0.50` for `0.5`, makes another schema, so keep the one that each float left with.

Since commas aren't words, the check can't tell apart two schemas that differ only in them. `choice { a: 0..1 or missing }` has one case and `choice { a: 0..1, or, missing }` has three, but neither's check catches the other's packets.

One flipped bit is always caught. But **about one wrong schema or garbled packet in 65,536 passes the check**, and a wrong schema that passes does so for all of its packets.

## The instruction language

The machine has the registers `value` and `code`, a counter for each repeat, which starts at 0, and a base for each reading with `change`, which starts empty. `pack` runs once for a report, and `unpack` once for a packet. Values come and go in the layout's order, as scaled integers, with the context before the samples. A `once` has a count too, which is always 1. The layout leaves that out, since it takes no bits.

| Instruction | What it does |
|-|-|
| `load NAME`, `store NAME` | Takes the next `value` from the report, or adds it to what's decoded. The name is only a comment |
| `encode LOW HIGH STEP [missing]` | Sets `code` from `value` |
| `decode LOW HIGH STEP [missing]` | Sets `value` from `code`, and refuses a code that stands for nothing |
| `put N`, `get N` | Writes or reads `code` in N bits |
| `put N change B LOW HIGH M LAST` | Writes a reading in two forms, for `send` to choose from. *In full,* it's a 0 and then `code` in N bits. *With changes,* it's a 1 and then `code` − B − LOW in M bits, if base B isn't empty, `code` is at most LAST, and `code` − B is from LOW to HIGH. Otherwise it's the same as in full. LOW and HIGH are in steps, and LAST is the highest real reading's code |
| `get N change B LOW HIGH M LAST` | Reads a bit. After 0, it reads `code` in N bits. After 1, it reads X in M bits, and sets `code` to B + LOW + X. It refuses that if base B is empty, LOW + X is over HIGH, or `code` is outside 0 to LAST |
| `jump @A`, `switch @A @B …` | Goes to A, or to the address that `value` picks, counting from 0 |
| `set C` | Copies `value` to a counter |
| `next C @A` | Goes to A if the counter is 0, and otherwise subtracts 1 from it |
| `cut` | Ends the context, or a sample. Each base becomes the `code` that was put or got with it since the last `cut`. It becomes empty if there was none, or that was over LAST |
| `send F N ROOM BYTES` | Ends packing. Each packet gets the context, its first sample's number in F bits, its count in N bits, and up to ROOM bits of samples: the first in full, and then as many as fit with changes |
| `send F N ROOM BYTES check SEED` | The same, and after its padding each packet gets the CRC-16 of its bytes, as above, starting from SEED. BYTES includes those two bytes |
| `verify SEED` | Refuses a packet that doesn't end with that check, and drops the check from the bits to be read |
| `window F N C…` | Reads that number and count, and lowers each counter to its samples in this packet |
| `end BYTES` | Ends unpacking, and refuses a packet that has more than padding left, or is over BYTES with any check included |

## Limits

A reading is [scaled to an integer](#packets), which can have at most 18 digits, from at most 18 decimal places. A packet size or a repeat's count is at most 4,294,967,295, and shapes nest at most 64 deep.

A file of reports has to be under 1 GiB (1,073,741,824 bytes). `pack` and `trial` print nothing if any report is bad, so they hold the whole file and all of their output in memory. Allow 4 to 15 times the file's size, plus the output's. That's about 0.6 GB for 100 MB of examples/argo.schema's drift reports, or for 50 MB of one-digit samples, and 4 to 15 GB near the limit. One very long report needs about 200 bytes for each of its samples. `unpack` needs about 100 bytes for each sample that arrives, or more if a sample has several readings.

## What is proved and what is only tested

What's proved holds for every schema and report that the tool accepts, with or without `checked` and `change`. The main proofs are the claims in src/sender.stet. They follow the generated routines from a report that has been read, to the bytes of its packets, and back to its values by the same schema. Other proofs cover a single step, such as writing one reading, and not the whole command around it.

**The text at either end is only tested, and every rule below depends on it.** That covers reading a schema and a report's JSON as their author meant, writing lines of hex and then reading and gathering them, and writing the decoded JSON with its `$lost` marks.

### Every valid reading comes back exactly

*Proved:* A report is packed only if the values that were read from it fit the schema, and its packets decode to exactly those values. Every value that a reading allows has a code that decodes to exactly that value, and no other number has one. A reading takes the fewest bits that hold its codes.

*Only tested:* A schema that fits is accepted, and so is a valid report. A file is refused if two of its reports have the same context, and nothing is printed if any is bad.

### Missing and real readings never look alike

*Proved:* The code for a missing reading is never the code of a real one. A `null` is never read as a number, and only a reading with `or missing` can be read as missing. A schema rules out a fill just when it's a real value of a reading that has `or missing`, and no report is read or written with such a fill. The step that writes a reading never writes a real one with the fill's value, with or without `or missing`. It refuses such a reading, and no other.

*Only tested:* A number in JSON is read as missing just when it equals the fill, in a reading that has `or missing`. So the rule is proved of the packets and of writing one reading, but not of a whole file of JSON. `--fill` takes just the numbers described, and the fill is written as it was typed. When a reading is refused for having the fill's value, `unpack` prints no JSON and names the right reading, and a skipped packet never causes that.

### No packet is too large, and no report takes too many

*Proved:* No packet is over the size limit, with any check included. No report takes more packets than the worst case that the compiler worked out for its kind.

*Only tested:* The printed layout and worst case say what the compiler worked out, and some report really reaches that worst case.

### Each sample travels whole, in exactly one packet

*Proved:* The context and every sample fit, a packet has only whole samples, and each sample is in exactly one packet. The step that shares out samples starts a packet only for one that doesn't fit in the packet before, with its changes.

### Losing a packet costs only its own samples

*Proved:* No sound packet is refused when it's decoded alone. It gives exactly the report's context and some whole samples, with their right numbers. The step that gathers a decoded packet puts each of its samples in its own place, in the report that has its context, and changes no other sample. It keeps a report that has no samples, and changes nothing if the packet disagrees with an earlier one.

*Only tested:* The whole of `unpack` gives the right JSON from packets that were mixed, lost and repeated.

*Checked at run time:* `trial` decodes each packet alone, and compares it with the report.

### A damaged packet is skipped, if the schema is checked

*Proved:* With `checked`, a packet is never decoded if one of its bits is flipped, or any one of its bytes is changed. That includes the check's bytes. A packet that fails its check is always skipped, and a line that's skipped changes no report.

*Only tested:* A schema's words are listed as described, and the CRC is the standard one. So catching a wrong schema is only tested, and so is refusing a packet that's cut short or padded.

### A reading is sent as a change whenever it can be

*Proved:* The step that codes a reading sends a change just when the reading is real, has a base and differs from it by LOW to HIGH. A change never decodes to a reading that's missing or out of range.

*Only tested:* A base is never taken from another reading or another repeat. `unpack` skips a packet with a bad change, and `trial` counts changes correctly.

### The tool doesn't crash or mislead

*Proved:* Packing never crashes, given enough memory.

*Only tested:* Packing and decoding come to an end, and nothing else crashes. That includes decoding, of a sound packet or a damaged one. The printed routines are the ones that the compiler generated. A schema is refused if a carriage return hides text in a comment, and a report with `NaN` gets advice that works.

### How the tests work

The tests draw schemas and reports at random. Half of the schemas are checked, half get changes where they can have them, and half have a report that fits its packet to the bit. A plain model works out its own widths, room and checks, and the program has to match it:
- in every bit of every packet, in refusing a schema that's one bit too large, and in the packet size that a refusal asks for;
- in the JSON from each single packet, and from the packets of several reports that were mixed, lost and repeated;
- in which fills it refuses, and in the packets and JSON with any other;
- in every line of the printed layout, and in a trial's counts of changes;
- when the printed routines are run from their text, by a second machine that follows the table above.

Other tests run each command on fixed examples. test/large.sh sends a very long profile through the built program, test/wide.sh times the commands on a very wide schema, and test/readme.sh runs the examples on this page. slow/memory.sh measures the memory of `pack` and `trial`, and is run by hand.
