# Notes

## Open questions about the spec
- **Should a comma count as a word where it changes the meaning?** Commas and line ends are never among a schema's words. So `choice { a: 0..1 or missing }` has the same check as `choice { a: 0..1, or, missing }`, which has three cases, and neither catches the other's packets. It takes two cases named `or` and `missing`, right after a range. The alternative is to refuse those names in a checked schema.

## Rules that must always hold
The first six hold with or without `checked`, and a packet's size includes its check.
1. Every valid reading comes back exactly as I sent it.
2. A missing reading never looks like a real one, and a real one never looks missing.
3. No packet is larger than the size limit.
4. Each sample travels whole, in exactly one packet.
5. Whichever packets are lost, each one that arrives still decodes, and its samples land in their right places.
6. No report takes more packets than the worst case that was printed for it.
7. With `checked`, a packet with one flipped bit is never decoded, and never changes what the sound packets decode to.

## Other rules
- The context is every field that isn't under a `repeat` or a `once`, and the length of each repeat.
- Packets with the same context are one report, with or without `checked`, even if they were packed in separate runs.
- A choice's cases share one room for samples. So in 8 bytes, `m: choice { park: 0..1099511627775, dive: repeat 0..3 of 0..16777215 }` is refused, though each case would fit by itself.
- A packet has to arrive at the length that it was sent. One that the link has padded is refused, with or without `checked`.
- A reading between two steps is refused, like one that's out of range. That includes floating-point noise, such as 4.4000000000000004.
- A checked schema has the packets and worst cases of the same schema with 2 bytes less and no `checked`, and is refused if that one is. So its size is at least 3 bytes. Each packet is followed by the CRC-16 of the schema's words and the packet's other bytes.
- Every packet size that's printed includes the check, in the routines too.
- A packet is damaged if it's cut short, too long or badly padded, or has an unused code or a sample number that its report lacks. With `checked`, it's also damaged if its check is wrong, or it has under 2 bytes. The check is tested first, so a wrong one is always the reason that's given.
- A packet's room for samples is what the report's largest context would leave, even when this one's context is smaller. So the printed worst case is one that some report really reaches.
- A packet's first sample's number takes the fewest bits that number the most samples that its kind of report can have. Its count takes the fewest that count as many of the smallest sample as fit in the room that's then left, or that most if it's lower. A kind of report with no repeat or `once` has neither.
- A report with no samples still sends one packet.
- A schema is refused if a report's largest sample doesn't fit beside its largest context, or if a repeated item, or the only report, takes no bits. The size in a refusal is the smallest packet that the named report fits in.
- A range's high end has to be a whole number of steps above its low end. `step`, the unit and `or missing` come in that order, on the range's line.
- A schema's lines end with LF or CR LF. A CR alone doesn't end a line, or a comment.
- Only a reading can be `null`. An optional field that's absent has to be left out.
- A scaled integer has at most 18 digits and 18 decimal places, a packet size or a count is at most 4,294,967,295, and shapes nest at most 64 deep. A file of reports is at most 1 GiB.
- `pack` and `trial` print nothing if any report is bad. An unknown field is bad, and so is a second report with the same context in one file.
- `unpack` takes packets in any order, ignores repeats and blank lines, and lists reports in the order that they were first heard from. A lost packet isn't an error. A report that lost all of its packets doesn't appear.
- `unpack` names and skips a packet that's damaged, or that disagrees with an earlier one, decodes the rest, and exits with 1.
