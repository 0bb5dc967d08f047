# Reviews

## 2027-01-08, at ab19220

**I found no bug that would matter to a user.** One limit is off by a byte: NOTES.md says that a file of reports is at most 1 GiB, but one of exactly 1,073,741,824 bytes is refused as too large, with exit code 1.

### What I tried
- A second packer, in Python, on 23,000 drawn schemas with and without `checked`, `change` and `--fill`. It agreed on which schemas and fills are refused, on all 160,000 packets, and on the JSON from packets that were lost, repeated and mixed, with and without `--each`.
- Those packets cut short, padded, and garbled under a correct check. The first two were always refused, and nothing panicked. Every one-byte change to two examples' checked packets was skipped, and left the sound ones alone.
- The ends of ranges, 18 digits, huge exponents, -0, odd and clashing fills, repeated and escaped JSON keys, wrong types, keywords as names, and nesting around 64 deep.
- Links, pipes, a full disk, a closed output, files cut short, and `unpack` piped into `pack`.
- A million reports, five million samples in one packet, 30,000 fields, and nearly 1 GiB of profiles. Each command took under 10 s.

### For the owner to decide
1. **Should a fill be refused if it's a real value of a reading without `or missing`?** With `report r { p: 0..100000, t: -2..30 or missing }`, a real p of 99999 and a missing t come out of `unpack --fill 99999` as `"p": 99999, "t": 99999`, with exit code 0. An archive would take both for missing, against rule 2. In the other direction, a p that the bench marked as failed is packed as a real 99999. NOTES.md allows both, and the ticket asks for the second.
2. **Should a CR alone in a comment be refused?** In `a: 0..1 # note`, CR, `b: 0..1`, LF, the field b is part of the comment, though an editor may show it on its own line. `layout` leaves it out with no warning.
3. **Is 1 GiB the right limit for a file of reports?** `pack` took 5 GB of memory for 1 GiB of examples/argo.schema's profiles, but 2 GB for 100 MB of its drift reports, and over 4 GB for 50 MB of one-digit samples. At those rates, a file within the limit needs 20 to 90 GB. I didn't run those two at full size.

### Known gaps that earlier tickets accepted
I tried each, and it does what README.md or NOTES.md says. All but the last can give wrong readings with exit code 0.
- **A cycle number wraps.** The first packet of `[10, 11]` and the second of `[20, 21]`, with the same context, decode as `[10, 21]`, even with `checked`.
- **A plain packet is damaged, or has another schema.** With examples/tiny.schema, `2a50b2067c90a000` has one flipped bit, and gives a depth of 360 for 1000. If the sound packet follows, that's the one that's skipped. With `-2..35` for `-2..30`, the missing temperature is 30.01.
- **A wrong schema passes the check.** examples/checked.schema with `-2.35..32.64` for `-2..30` has the same seed. Each temperature is then 0.35 too low, and the missing one is 29.66.
- **Units, commas and line ends aren't checked.** Packets in `"deg C"` pass as `"deg F"`, and `{"a": 1}` from `choice { a: 0..1 or missing }` decodes as `"or"` with `choice { a: 0..1, or, missing }`.
- **The link pads packets.** With those of examples/tiny.json filled to 8 bytes, the last is named and skipped.

## 2027-01-08, at 8d2752b

**I found no bug.** The code is as it was for the review above, whose three questions are still open. I looked where that one didn't.

### What I tried
- **The printed routines,** run from their text by a machine in Python that follows README.md's table, for 10,000 drawn schemas. It agreed with `pack` on 64,000 packets, and decoded each alone. It refused the same packets as `unpack --each`, of 410,000 with a flipped bit and, where there's a check, a correct one.
- **The other printed numbers,** for those schemas: `trial`'s sample ranges, bytes and counts of changes, and that no report exceeds `layout`'s header size or worst case. For 2,000 of them I took the packet size that a refusal asked for. It was enough, and a byte less wasn't.
- **A schema's spelling.** The seed was right with tabs, CR LF, comments between words, no spaces, and units such as `"# no"` and `"or missing"`. None of 30,000 stray edits to a schema caused a panic.
- **The command line:** options repeated or out of place, empty and odd paths, swapped files, closed streams, slow non-blocking pipes, and a schema replaced during a run. If `--fill` is given twice, the last one counts.
- **Files in the wrong form:** UTF-16, Latin-1, terminal escapes, files joined end to end, hex wrapped at 60 columns, and `$lost` marks given back to `pack`. Each was refused or named, or for escapes printed harmlessly.
- **Sizes and times:** 1,000 readings in a sample, 5,000 cases, 2,000 repeats, two million packets and a million bad lines each took about 3 s or less. 4.6 GB of JSON from one `unpack` had all of its samples. The largest packet size and counts didn't overflow.

### For the owner to decide
1. **Should `unpack` keep the later report when a cycle number wraps?** With `packet 6 bytes checked report r { cycle: 0..255, t: repeat 2 of 0..65535 }`, pack `[10, 11]` and then `[20, 21]`, both as cycle 1, and unpack all four packets. Only `[10, 11]` comes out. The last two packets are sound, but they're named and skipped, with exit code 1. NOTES.md allows that, though rule 5 says that each packet that arrives still decodes. `--each` gives all four.

### Noticed, and not bugs
- **A stray line of digits can pass as a plain packet.** With examples/tiny.schema, the line `100000` gives a dive with cycle 16 and no levels, with exit code 0. It was the only one of 10,365 dates and numbers that did, and none passed with examples/checked.schema. README.md warns that a plain packet has no check.
- **`trial` is slow for a huge schema with `change`.** With 500 kinds of report, each with 20 such readings, 100,000 reports of one sample took 26 s. They took 0.4 s without `change`, and 0.6 s with 10 kinds.
- **The message for `NaN` in a report** says "send null or a string", but a reading can't be a string.
