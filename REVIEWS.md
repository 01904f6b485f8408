# Reviews

## 2027-01-08, at 18c2abb
I found one bug, of speed. I saw no wrong answer, no lost byte and no panic in a call on a region.

### What I tried
All of it was through callers that aren't committed, and each time is from one run of an optimized build.
- 4,000 random histories of 1,500 turns against a model of my own, in regions of 64 KiB to 31 MiB. They had lengths at the classes' edges, alignments up to 2^62, overlapping copies and strings, and copies of the region. They made 800,000 cuts, of which 217 moved a block up over itself, and 116,000 more were refused for lack of room. In regions up to 1 MiB, each cut or resize that lacked room was compared with freeing and allocating.
- Every mix of 20 odd numbers, from -2^63 to 2^63 - 1, as offsets, counts, lengths and alignments, in nine regions of 0 bytes to 20 MiB.
- Cutting a 5 GiB block so that it moves over itself, and README.md's examples and the demo.
- Allocating, resizing, cutting and freeing among 100 gaps and among 100,000, which was no slower. I also measured the memory of a new region and of a copy, which is as README.md says.

### Bug: buffers that grow side by side take minutes
**Input.** Allocate some empty blocks. Go round them in turn, resizing each to 4 KiB more and writing 1 to its last byte, until each has 16 MiB. A runtime does this when it fills a table's columns, or splits its input among buckets.

**The right answer** is a few seconds. The ticket for resizing was written because growing a buffer 4 KiB at a time took 38 seconds, and rule 9 in NOTES.md says that resizing doesn't slow down with the number of blocks. One block grows to the same 4 GiB as the last row's, by as many resizes, in 1.5 s, and that row's calls take 11 s with C's `realloc`. The ticket does allow each single move, so it's their total cost that's wrong.

**What it did.** The live blocks never take much more than half of the region.

| Blocks | Region | Time | For each resize | Resizes that moved | Bytes that moved |
|-:|-:|-:|-:|-:|-:|
| 1 | 1 GiB | 0.011 s | 3 µs | 16 | under 1 MiB |
| 8 | 1 GiB | 0.41 s | 13 µs | 484 | 1.4 GiB |
| 32 | 1 GiB | 5.3 s | 40 µs | 5,624 | 29 GiB |
| 256 | 8 GiB | **146 s** | 139 µs | 104,945 | 710 GiB |

A caller who doubles each length avoids it, and the last row then takes 2.3 s.

### For the owner to decide
These follow the rules as they're written, but each could hurt a user.
1. **Should a cut be refused in a region that's almost empty?** Fill 1 MiB with blocks of 17 bytes, and free all but the first two in each zone. That leaves 62 of 29,853. Cutting 1 byte from one is refused with "the region has no room for the block". This is the open question in NOTES.md, but that and README.md only speak of a full region.
2. **Should a cut forget a block's alignment?** Allocate 40 bytes, and then 40 at alignment 64. `cut_bytes(second, 0)` moves the second to an offset that's 48 past a multiple of 64, though it removes nothing.
3. **Is it enough that a cut returns the new start?** Cut 5 bytes from "heron grey egret", as in README.md, and allocate 20 bytes. The new block has the string's old start, so a second cut at that stale offset succeeds, and removes the new block's bytes. Likewise, an offset that `+` has put just past a block of 16 bytes is its neighbor's, so a cut of 0 bytes there returns the neighbor's start.
4. **Should README.md warn against cutting a long input from the front?** The ticket names a parser's finished input as a use, but each such cut copies all the rest. Using up 16 MiB by cuts of 80 bytes took 65 s, and 1 MiB took 0.14 s. The ticket's promise to keep the start requires that copy.
5. **Should `compare_strings` cost as much as its longer string?** It has to refuse a string with no zero, even if the two differ before that. Comparing "a" with 16 MiB of "b" 10,000 times took 6.2 s, though they differ in their first byte.
6. **Should skipped zones take memory?** With 400 MiB in use of 1 GiB, I cut a block to 9 bytes at alignment 512 MiB, and allocated 1 byte at alignment 256 MiB. Those took 352 MiB more of the machine's memory. README.md's small pages for a region "before half of it is in use" only hold if skipped zones count as in use.
