# Notes

## Open questions about the spec
- **May a step end just past a block?** C allows that, but here it's refused. A block that fills its slot ends where its neighbor starts, so that offset would resolve to the neighbor. Padding each block by a byte would allow it, but would break the rule of the smallest class.
- **What does an empty block resolve to?** It has no offset inside it. Its start resolves to it anyway, with a length of 0, so that it can be freed and told apart from other blocks.
- **When does a class have an alignment?** Here, when all of its slots do. A 48-byte slot that happens to lie on a multiple of 32 doesn't serve a request for that alignment.
- **May a new version place blocks differently?** Here the offsets that `allocate` returns count as answers, and tests/placement.tests pins them. Under bench/runtime.stet, about a tenth of the memory is gaps that freed buffers leave, which another placement might shrink.
- **May a region be larger than the system will grant, if little of it is used?** Here it may not. Stet can't catch a lack of memory, so such a region stops the program in `Region.new`, and not in some later `allocate`.
- **May a region be copied?** Here it may, like any value, and Stet makes some copies without being asked. But a copy of a 4 GiB region with one small block takes 0.5 to 4 GiB, and a copy asks for memory again in `allocate`. Making Region a `unique type` would rule that out, and would break callers that keep snapshots.
- **Should a stale offset be refused for longer?** Here a freed slot is the next to be used, so freeing an offset twice can free someone else's block. Holding slots back for a while would catch more of that, but would take memory and change where blocks go.

## Rules that always hold
1. Every offset inside a live block resolves to that block's exact start and requested length, and no other offset resolves to a block, apart from an empty block's start.
2. A copy, a fill or a string operation that would cross either block's end writes nothing, and one that fits is never refused.
3. Each request uses the smallest class that holds it with the required alignment.
4. Nothing that I do to one block changes another block's bytes or bounds.
5. A step never takes me out of the block that I started in.
6. A bounds lookup takes constant time, and doesn't divide.
7. Memory that I free can be used again, for blocks of any size.
8. No offset, count, length or alignment that I pass to a region makes it panic or hang.
9. Allocating and freeing don't slow down with the number of blocks and gaps in the region.

## Other rules
- A region's size is rounded down to whole zones.
- Alignment is of offsets, and not of the machine's addresses.
- Each class in use holds at least one zone, so a region of a few zones can run out with most of its bytes unused. Blocks never move.
- A request is refused for lack of memory only if its class has no free slot, and no row of free zones would hold one slot at that alignment.
- An operation on no bytes still needs an offset in a live block.
- `write_string` refuses text that has a zero byte, since it would read back shorter.
- `compare_strings` refuses a string with no zero in its block, even if the two differ before that.
