# Notes

## Open questions about the spec
None.

## Rules that must always hold
They all hold with or without `change` and `--fill`. All but the seventh hold with or without `checked`, and a packet's size includes its check.
1. Every valid reading comes back exactly as I sent it.
2. A missing reading never looks like a real one, and a real one never looks missing. So `unpack` never writes a real reading with the fill's value, wherever it is in the schema.
3. No packet is larger than the size limit.
4. Each sample travels whole, in exactly one packet.
5. Whichever packets are lost, each one that arrives still decodes, and its samples land in their right places. The limit is a packet that disagrees with an earlier one of the same context. Without `--each`, it's named and skipped, since nothing says which report it belongs to.
6. No report takes more packets than the worst case that was printed for it.
7. With `checked`, a packet with one flipped bit is never decoded, and never changes what the sound packets decode to.
8. A reading never depends on another packet: losing one costs me only the samples in it.

## Other rules
- The context is every field that isn't under a `repeat` or a `once`, and the length of each repeat.
- Packets with the same context are one report, with or without `checked`, even if they were packed in separate runs.
- A choice's cases share one room for samples. So in 8 bytes, `m: choice { park: 0..1099511627775, dive: repeat 0..3 of 0..16777215 }` is refused, though each case would fit by itself.
- A packet has to arrive at the length that it was sent. One that the link has padded is refused, with or without `checked`.
- A reading between two steps is refused, like one that's out of range. That includes floating-point noise, such as 4.4000000000000004.
- A checked schema has the packets and worst cases of the same schema with 2 bytes less and no `checked`, and is refused if that one is. So its size is at least 3 bytes. Each packet is followed by the CRC-16 of the schema's words and the packet's other bytes.
- Every packet size that's printed includes the check, in the routines too.
- A packet is damaged if it's cut short, too long or badly padded, or has an unused code or a sample number that its report lacks. So is one with a change that has no base, or that leads outside the reading's range, even to the code for missing. A reading in full is accepted where a change would have done. With `checked`, a packet is also damaged if its check is wrong, or it has under 2 bytes. The check is tested first, so a wrong one is always the reason that's given.
- A packet's room for samples is what the report's largest context would leave, even when this one's context is smaller. So the printed worst case is one that some report really reaches.
- A packet's first sample's number takes the fewest bits that number the most samples that its kind of report can have. Its count takes the fewest that count as many of the smallest sample as fit in the room that's then left, or that most if it's lower. A kind of report with no repeat or `once` has neither.
- A report with no samples still sends one packet.
- A schema is refused if a report's largest sample doesn't fit beside its largest context, or if a repeated item, or the only report, takes no bits. The size in a refusal is the smallest packet that the named report fits in.
- A range's high end has to be a whole number of steps above its low end. `step`, the unit, `or missing` and `change` come in that order, on the range's line.
- A schema is refused, at that place and with a message that mentions `change`, if a `change` is in the context, under `once` or in a list, if an end isn't a whole number of the reading's steps, if its low end is above its high end, or if it takes no fewer bits than the reading. The reading's bits include its code for missing. `change` is still allowed as a name.
- The ends of a `change` are scaled integers at the reading's precision, so they have at most 18 digits there. Their decimal places don't alter how readings are printed. A change that no two readings could differ by is allowed, and is never sent.
- A reading with `change` counts as its flag and full code in the largest sample, and as its flag and change in the smallest.
- `trial` counts the changes of each reading that's in at least one of that report's samples, even as missing. So it never prints "0 of 0". Those counts have no commas.
- A schema's lines end with LF or CR LF. A CR alone doesn't end a line, or a comment. If a CR in a comment is followed, before the next LF, by anything but spaces, tabs and CRs, the schema is refused at the first such CR, with a message that mentions `carriage return`. That comes before any other mistake in its text, since what's hidden may be the cause.
- Only a reading can be `null`. An optional field that's absent has to be left out.
- `NaN`, `Infinity` and `-Infinity` are refused with exit code 1. The message says that a failed reading is written as `null` and needs `or missing`. It gives the line and column, or on the first line the byte.
- With `--fill NUMBER`, `unpack` writes NUMBER as it was typed in place of `null`. `pack` and `trial` take `null`, or any number of exactly NUMBER's value, as missing in a reading that has `or missing`. The packets don't record the fill.
- A fill is a JSON number with no exponent and at most 18 digits. Every digit that's typed counts, so 0.50 has three. -0 has the value 0.
- A fill can't be used if it's a real value of a reading that has `or missing`, anywhere in the schema, whatever the file holds. The message names the first such reading. It may lie between two steps, or be a real value of a reading without `or missing`, where `pack` and `trial` take it as an ordinary number.
- Nor can `unpack` use a fill if it would write any real reading with exactly that value, with or without `--each`. The message names the first that it would write. Readings in skipped packets don't count, and nor do `$lost` counts, repeats' lengths or choices.
- A fill that can't be used is a wrong command line: nothing goes to standard output, the message mentions `fill`, and the exit code is 2. That's so even if packets were skipped, and they aren't named then.
- A scaled integer has at most 18 digits and 18 decimal places, a packet size or a count is at most 4,294,967,295, and shapes nest at most 64 deep. A file of reports is under 1 GiB.
- `pack` and `trial` print nothing if any report is bad. An unknown field is bad, and so is a second report with the same context in one file.
- `unpack` takes packets in any order, ignores repeats and blank lines, and lists reports in the order that they were first heard from. A lost packet isn't an error. A report that lost all of its packets doesn't appear.
- `unpack` names and skips a packet that's damaged, or that disagrees with an earlier one, decodes the rest, and exits with 1.
