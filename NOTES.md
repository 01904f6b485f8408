# Notes

## Rules that always hold
1. Every offset inside a live block resolves to that block's exact start and requested length. An empty block's start resolves to it, and no other offset resolves to a block.
2. A copy, a fill or a string operation that would cross either block's end writes nothing, and one that fits is never refused.
3. Each request uses the smallest class that holds it with the required alignment.
4. Nothing that I do to one block, including a resize or a cut, changes another block's bytes or bounds.
5. A step never takes me out of the block that I started in.
6. A bounds lookup takes constant time, and doesn't divide.
7. Memory that I free can be used again, for blocks of any size.
8. No offset, count, length or alignment that I pass to a region makes it panic or hang.
9. Allocating, freeing, resizing and cutting don't slow down with the number of blocks and gaps in the region.
10. A resize never loses a byte that still fits, and never shows me a byte that I didn't write, other than zero.
11. A refused resize or cut leaves my block where it was, with its length and bytes.
12. Every rule that holds for an allocated block holds for one that's been resized or cut.
13. A cut removes just the bytes that I named, and keeps the rest in their order.
14. A region takes memory as I use it, however many regions I have.
15. Growing buffers in turn takes time in proportion to their final total, while that's at most half of the region.
16. A region of at least 1 MiB has room for a block of three quarters of its size, if it has never had two live blocks at once, one of over 1 KiB, or any alignment but the default.

## Other rules
- A region's size is rounded down to whole zones.
- Alignment is of offsets, and not of the machine's addresses.
- An operation on no bytes still needs an offset in a live block.
- The same calls give the same offsets, but a new version may place blocks differently.
- A resize that has several faults is refused for its offset first, then its length, then its alignment, and last for lack of room.
- A `Block` that I build by hand needs an end that fits in an Int.
