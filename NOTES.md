# Notes

## Open questions about the spec
None.

## Rules that must always hold
They hold with or without `change` and `--fill`, and all but the last with or without `checked`.
1. Every valid reading comes back exactly as I sent it.
2. A missing reading never looks like a real one, and a real one never looks missing. So `unpack` never writes a real reading with the fill's value, wherever it is in the schema.
3. No packet is larger than the size limit, with any check included.
4. Each sample travels whole, in exactly one packet.
5. Losing a packet costs me only the samples in it, since a reading never depends on another packet. Whichever are lost, each one that arrives still decodes, and its samples land in their right places. The limit is a packet that disagrees with an earlier one of the same context, which is named and skipped without `--each`.
6. No report takes more packets than the worst case that was printed for it.
7. With `checked`, a packet with one flipped bit is never decoded, and never changes what the sound packets decode to.

## Other rules
These are the ones that neither SPEC.md nor README.md gives.

### Schemas
- A range's high end has to be a whole number of steps above its low end. `step`, the unit, `or missing` and `change` come in that order, on the range's line. A keyword can also be a name.
- A schema is refused if a report's largest sample doesn't fit beside its largest context, or if a repeated item, or the only report, takes no bits. The size in a refusal is the smallest packet that the named report fits in.
- A `change` that breaks a rule is refused at that place, with a message that mentions `change`. Its low end can't be above its high end, and the bits that it has to beat include the reading's code for missing. Its ends have at most 18 digits at the reading's precision, and their decimal places don't alter how readings are printed. A change that no two readings could differ by is allowed, and is never sent.
- A CR alone doesn't end a line or a comment. In a comment, it hides text if anything but spaces, tabs and CRs follows it before the next LF. The refusal is at the first such CR, mentions `carriage return`, and comes before any other mistake in the schema's text.

### Packets
- A packet's room for samples is what the report's largest context would leave, even when this one's context is smaller. So a choice's cases share one room, and in 8 bytes `m: choice { park: 0..1099511627775, dive: repeat 0..3 of 0..16777215 }` is refused, though each case would fit by itself.
- The first sample's number takes the fewest bits that number the most samples that its kind of report can have. The count takes the fewest that count as many of the smallest sample as fit in the room that's then left, or that most if it's lower. There a reading with `change` counts as its flag and change. A kind of report with no repeat or `once` has neither number.
- A report with no samples still sends one packet.
- A checked schema has the worst cases of the same schema with 2 bytes less and no `checked`, and is refused if that one is. So its size is at least 3 bytes. Every packet size that's printed includes the check.

### Packing and trials
- A report is bad if it has an unknown field, or a reading that's out of range or between two steps. That includes floating-point noise, such as 4.4000000000000004.
- `NaN`, `Infinity` and `-Infinity` make a report bad. The message says that a failed reading is written as `null` and needs `or missing`. It gives the line and column, or on the first line the byte.
- `trial` counts the changes of each reading that's in at least one of that report's samples, even as missing. So it never prints "0 of 0". Those counts have no commas.

### Unpacking
- `unpack` ignores repeated packets and blank lines, and lists reports in the order that they were first heard from. A report that lost all of its packets doesn't appear.
- A packet is damaged if it's cut short, too long or badly padded, so one that the link has padded is refused, with or without `checked`. It's also damaged if it has an unused code, a sample number that its report lacks, or a change that has no base or leads outside the reading's range, even to the code for missing. A reading in full is accepted where a change would have done. Any check is tested first, so a wrong one is always the reason that's given.

### Fills
- Every digit that's typed counts toward a fill's 18, so 0.50 has three. -0 has the value 0, and a fill may lie between two of a reading's steps.
- When the schema rules out a fill, it does so whatever the file holds, and the message names the first such reading in the schema. When a reading that arrived does, with or without `--each`, it names the first that `unpack` would write. Readings in skipped packets don't count, and nor do `$lost` counts, repeats' lengths or choices.
- Whenever a fill is refused, nothing goes to standard output, the message mentions `fill`, and the exit code is 2. That's so even if packets were skipped, and they aren't named then.
