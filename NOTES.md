# Notes

## Open questions about the spec
- **Which fields are "the context that each packet needs"?** The spec doesn't say. Here it's every field that isn't under a `repeat` or a `once`, and the length of each repeat. So a field is repeated unless its author opts out.
- **Should a reading between two steps be rounded?** Here it's refused, like one that's out of range, since it couldn't decode exactly.
- **Can a packet arrive damaged?** The spec only speaks of loss, so packets have no checksum. A packet that no report could give is refused, but a flipped bit may decode as another valid reading.

## Rules that must always hold
1. Every valid reading comes back exactly as I sent it.
2. A missing reading never looks like a real one, and a real one never looks missing.
3. No packet is larger than the size limit.
4. Each sample travels whole, in exactly one packet.
5. Whichever packets are lost, each one that arrives still decodes, and its samples land in their right places.
6. No report takes more packets than the worst case that was printed for it.
