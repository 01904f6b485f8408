# Notes

## Open questions about the spec
- Is it enough that a region of under 32 MiB asks for its size when it's made, and gives that back at once? Room that it kept could take real memory, against rule 15. So under a limit on address space, many such regions can all be made, and a later call that fills one can stop the program.
- Is 72 MiB of addresses too much for a small region whose alignments skip zones? Only a list that long is sure to take no memory for what's skipped, so rule 15 is kept, but WebAssembly and a Stet server's memory limit count all of it.
- Should rule 17 cover a few live blocks too? Once two zones near a region's start have live blocks, classes that have come and gone can still push a new block toward its middle. Preventing that costs time: a lone block that comes and goes in 20 classes in 1 MiB takes 95 ns a turn, against 22 ns in 4 MiB.

## Rules that always hold
1. Every offset inside a live block resolves to that block's exact start and requested length, and no other offset resolves to a block, apart from an empty block's start.
2. A copy, a fill or a string operation that would cross either block's end writes nothing, and one that fits is never refused.
3. Each request uses the smallest class that holds it with the required alignment.
4. Nothing that I do to one block changes another block's bytes or bounds.
5. A step never takes me out of the block that I started in.
6. A bounds lookup takes constant time, and doesn't divide.
7. Memory that I free can be used again, for blocks of any size.
8. No offset, count, length or alignment that I pass to a region makes it panic or hang.
9. Allocating, freeing, resizing and cutting don't slow down with the number of blocks and gaps in the region.
10. A resize never loses a byte that still fits, and never shows me a byte that I didn't write, other than zero.
11. A refused resize leaves my block where it was, with its length and bytes. No resize changes another block's bytes or bounds.
12. Every rule that holds for an allocated block holds for one that's been resized or cut.
13. A cut removes just the bytes that I named, and keeps the rest in their order. A refused cut removes none.
14. No cut changes another block's bytes or bounds.
15. A region takes memory as I use it, however many regions I have.
16. Growing buffers in turn takes time in proportion to their final total, while that's at most half of the region.
17. A region of at least 1 MiB has room for a block of three quarters of its size, if it has never had two live blocks at once, one of over 1 KiB, or any alignment but the default.

## Other rules
- A region's size is rounded down to whole zones.
- Alignment is of offsets, and not of the machine's addresses.
- Each class in use holds at least one zone, so a region of a few zones can run out with most of its bytes unused. A block only moves when it's resized or cut.
- A request is refused for lack of memory only if its class has no free slot, and no row of free zones would hold one slot at that alignment.
- An operation on no bytes still needs an offset in a live block.
- `write_string` refuses text that has a zero byte, since it would read back shorter.
- `compare_strings` refuses a string with no zero in its block, even if the two differ before that.
- A step to just past a block's end is refused.
- An empty block's start resolves to it.
- A class has an alignment only if all of its slots do.
- The same calls give the same offsets, but a new version may place blocks differently.
- A region that the system won't grant stops the program when it's made. Running out of the machine's memory later may stop it too.
- A region may be copied.
- A stale offset is refused only until its memory is used again.
- A resize that has several faults is refused for its offset first, then its length, and then its alignment.
- A cut that has several faults is refused for its offset first, then its count, and then its alignment.
- A cut of 0 bytes is a resize to the same length, so it may move a block if it's given another alignment.
- A `Block` that I build by hand needs an end that fits in an Int.
