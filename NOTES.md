# Notes

## Open questions about the spec
- **Which fields are "the context that each packet needs"?** The spec doesn't say. Here it's every field that isn't under a `repeat` or a `once`, and the length of each repeat. So a field is repeated unless its author opts out.
- **Can two reports have the same context?** Here they're taken for one. `pack` refuses that within a file, but can't see it across runs, as when a cycle number wraps. `unpack` then skips the later report's packets where they disagree, and where the earlier one lost a packet, fills the gap from the later one with no warning. `unpack --each` keeps them apart. The alternative is a report number in every packet, which takes bits and a counter in the sender.
- **Can the two ends have different schemas?** Here a packet doesn't identify its schema, so both ends need the same one. After a range is changed, old packets may decode with no error to other readings, and a missing one to a real one. The alternative is a few bits of the schema's hash in every packet.
- **Should each alternative have its own room for samples?** Here they share one, so in 8 bytes `m: choice { park: 0..1099511627775, dive: repeat 0..3 of 0..16777215 }` is refused, though each case would fit by itself. Two kinds of report get around that. A room for each case would accept more schemas and save packets, but change the format.
- **Does the link pad short messages?** Here a packet has to arrive at the length that it was sent, and one that's filled with zero bytes is refused. Accepting those would suit a link with frames of one size, and catch less damage.
- **Should a reading between two steps be rounded?** Here it's refused, like one that's out of range, since it couldn't decode exactly. That includes floating-point noise, such as 4.4000000000000004.
- **Can a packet arrive damaged?** The spec only speaks of loss, so packets have no checksum. A packet is refused if it's cut short, too long or badly padded, or has an unused code or a sample number that its report lacks. But a flipped bit may decode as another valid reading, sample number or report. If such a packet comes first, it's kept, and the sound ones that disagree with it are skipped. The alternative is a checksum in every packet.

## Rules that must always hold
1. Every valid reading comes back exactly as I sent it.
2. A missing reading never looks like a real one, and a real one never looks missing.
3. No packet is larger than the size limit.
4. Each sample travels whole, in exactly one packet.
5. Whichever packets are lost, each one that arrives still decodes, and its samples land in their right places.
6. No report takes more packets than the worst case that was printed for it.

## Other rules
- A packet's room for samples is what the report's largest context would leave, even when this one's context is smaller. So the printed worst case is one that some report really reaches.
- A packet's first sample's number takes the fewest bits that number the most samples that its kind of report can have. Its count takes the fewest that count as many of the smallest sample as fit in the room that's then left, or that most if it's lower. A kind of report with no repeat or `once` has neither.
- A report with no samples still sends one packet.
- A schema is refused if a report's largest sample doesn't fit beside its largest context, or if a repeated item, or the only report, takes no bits. The size in a refusal is the smallest packet that the named report fits in.
- A range's high end has to be a whole number of steps above its low end. `step`, the unit and `or missing` come in that order, on the range's line.
- A schema's lines end with LF or CR LF. A CR alone doesn't end a line, or a comment.
- Only a reading can be `null`. An optional field that's absent has to be left out.
- A scaled integer has at most 18 digits and 18 decimal places, a packet size or a count is at most 4,294,967,295, and shapes nest at most 64 deep. A file of reports is at most 1 GiB.
- `pack` and `trial` print nothing if any report is bad. An unknown field is bad, and so is a second report with the same context in one file.
- `unpack` takes packets in any order, ignores repeats and blank lines, and lists reports in the order that they were first heard from. A lost packet isn't an error. A report that lost all of its packets doesn't appear.
- `unpack` names and skips a packet that's damaged, or that disagrees with an earlier one, decodes the rest, and exits with 1.
