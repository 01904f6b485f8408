# Reviews

## 2027-01-08, at 18c2abb
I found one bug, of speed. I saw no wrong answer, no lost byte and no panic in a call on a region.

### What I tried
All of it was through callers that aren't committed, and each time is from one run of an optimized build.
- 4,000 random histories of 1,500 turns against a model of my own, in regions of 64 KiB to 31 MiB. They had lengths at the classes' edges, alignments up to 2^62, overlapping copies and strings, and copies of the region. They made 800,000 cuts, of which 217 moved a block up over itself, and 116,000 more were refused for lack of room. In regions up to 1 MiB, each cut or resize that lacked room was compared with freeing and allocating.
- Every mix of 20 odd numbers, from -2^63 to 2^63 - 1, as offsets, counts, lengths and alignments, in nine regions of 0 bytes to 20 MiB.
- Cutting a 5 GiB block so that it moves over itself, and README.md's examples and the demo.
- Allocating, resizing, cutting and freeing among 100 gaps and among 100,000, which was no slower. I also measured the memory of a new region and of a copy, which is as README.md says.

### Bug: buffers that grow side by side take minutes
**Input.** Allocate some empty blocks. Go round them in turn, resizing each to 4 KiB more and writing 1 to its last byte, until each has 16 MiB. A runtime does this when it fills a table's columns, or splits its input among buckets.

**The right answer** is a few seconds. The ticket for resizing was written because growing a buffer 4 KiB at a time took 38 seconds, and rule 9 in NOTES.md says that resizing doesn't slow down with the number of blocks. One block grows to the same 4 GiB as the last row's, by as many resizes, in 1.5 s, and that row's calls take 11 s with C's `realloc`. The ticket does allow each single move, so it's their total cost that's wrong.

**What it did.** The live blocks never take much more than half of the region.

| Blocks | Region | Time | For each resize | Resizes that moved | Bytes that moved |
|-:|-:|-:|-:|-:|-:|
| 1 | 1 GiB | 0.011 s | 3 µs | 16 | under 1 MiB |
| 8 | 1 GiB | 0.41 s | 13 µs | 484 | 1.4 GiB |
| 32 | 1 GiB | 5.3 s | 40 µs | 5,624 | 29 GiB |
| 256 | 8 GiB | **146 s** | 139 µs | 104,945 | 710 GiB |

A caller who doubles each length avoids it, and the last row then takes 2.3 s.

### For the owner to decide
These follow the rules as they're written, but each could hurt a user.
1. **Should a cut be refused in a region that's almost empty?** Fill 1 MiB with blocks of 17 bytes, and free all but the first two in each zone. That leaves 62 of 29,853. Cutting 1 byte from one is refused with "the region has no room for the block". This is the open question in NOTES.md, but that and README.md only speak of a full region.
2. **Should a cut forget a block's alignment?** Allocate 40 bytes, and then 40 at alignment 64. `cut_bytes(second, 0)` moves the second to an offset that's 48 past a multiple of 64, though it removes nothing.
3. **Is it enough that a cut returns the new start?** Cut 5 bytes from "heron grey egret", as in README.md, and allocate 20 bytes. The new block has the string's old start, so a second cut at that stale offset succeeds, and removes the new block's bytes. Likewise, an offset that `+` has put just past a block of 16 bytes is its neighbor's, so a cut of 0 bytes there returns the neighbor's start.
4. **Should README.md warn against cutting a long input from the front?** The ticket names a parser's finished input as a use, but each such cut copies all the rest. Using up 16 MiB by cuts of 80 bytes took 65 s, and 1 MiB took 0.14 s. The ticket's promise to keep the start requires that copy.
5. **Should `compare_strings` cost as much as its longer string?** It has to refuse a string with no zero, even if the two differ before that. Comparing "a" with 16 MiB of "b" 10,000 times took 6.2 s, though they differ in their first byte.
6. **Should skipped zones take memory?** With 400 MiB in use of 1 GiB, I cut a block to 9 bytes at alignment 512 MiB, and allocated 1 byte at alignment 256 MiB. Those took 352 MiB more of the machine's memory. README.md's small pages for a region "before half of it is in use" only hold if skipped zones count as in use.

## 2027-01-08, a second review, at c8bd822
I found one more bug, of memory use. I saw no wrong answer, no lost byte and no panic in a call on a region. The code hasn't changed since the review above, so its bug and questions still stand.

### What I tried
I looked where that review didn't, again through callers that aren't committed. Each time is from one run of an optimized build.
- Thousands of regions, both at once and one after another, and filling a copy of a 1 GiB region that was made before its move to huge pages, and one that was made after.
- Filling and emptying one 5 MiB region with each of the 54 classes up to 320 KiB, upward and then downward. Each time I checked every offset's bounds, each new block's zeros, and each block as a string with a zero and without.
- Appending a 2 GiB string to itself, and comparing and copying the result over itself.
- Adding the package to another program by `stet add`, passing lent bytes back to their own region (the compiler asks for a `copy`), and building that program as JavaScript and as WebAssembly. Both gave the right answers to a few resizes and cuts, in regions of up to 1 GiB.
- One buffer that grows among other allocations, a stack at a class's edge, repeated refusals, allocating after every alignment has been used, and how much room a few live blocks leave.

### Bug: with many regions, memory is taken before it's used
**Input.** Make 1,000 regions of 4 MiB and keep them in a list, as a runtime would that gives each actor or connection a heap. In each, allocate 6 bytes and write "heron".

**The right answer** is some tens of MiB. README.md says that "a region takes memory from the system as it's used", that the system "only supplies pages as they're written", and that a region's records add under half a percent, which is 20 MiB here. C's `calloc` takes 9 MiB for the same sizes and writes.

**What it did.** It took 1.6 GiB, and took as much with no block allocated at all. The promise held for 150 regions, but from about 200 on, each new one took some 2 MiB. These are peaks of resident memory, on Linux with transparent huge pages set to `madvise`.

| Regions | Size of each | Memory | For each |
|-:|-:|-:|-:|
| 150 | 4 MiB | 9 MiB | 0.06 MiB |
| 300 | 4 MiB | 215 MiB | 0.7 MiB |
| 1,000 | 4 MiB | **1.6 GiB** | 1.6 MiB |
| 4,000 | 4 MiB | **7.5 GiB** | 1.9 MiB |
| 1,000 | 1 MiB | 591 MiB | 0.6 MiB |
| 1,000 | 64 MiB | **5.0 GiB** | 5.1 MiB |
| 1,000 | 256 MiB | 542 MiB | 0.5 MiB |

The last row is as README.md says, so asking for larger regions takes a ninth of the memory. A program that's planned by README.md could run the machine out of memory, which stops it. I didn't take it that far.

### For the owner to decide
These follow the rules as they're written, but each could hurt a user.
1. **Should blocks that are gone split the free space?** In a new 1 MiB region, grow one string a byte at a time to 500 bytes. It ends up at offset 524,288, in the middle, and allocating 500,000 bytes is then refused. Had it been allocated at that length, 983,040 would fit. Emptying a region doesn't reset this: allocate and free each length from 17 to 512, and then allocate 6 bytes. That only block is at 524,288 too, and the same request is refused.
2. **Should README.md say how large a region has to be?** Its examples use 1 MiB. There, 31 blocks of the 31 smallest classes, with 37,663 bytes in all, leave no room for a block of any other class. So do six blocks of 25,000, 35,000, 50,000, 70,000, 100,000 and 10 bytes, after which 20 bytes are refused. NOTES.md only warns of "a region of a few zones", and neither file says that one block of 25,000 bytes holds seven zones.
3. **Should README.md warn against a stack that's always resized to fit?** Push 8 bytes onto a block of 114,688 by `resize`, and pop them by `cut_bytes`. Ten million such pairs took 53 s, against 0.19 s from a length of 114,000. The ticket wants a cut near the end of a long array to be cheap, but it doesn't promise that at a class's edge.
4. **Should a program under `must not panic` be able to use the package?** README.md says that each call but `Region.new` is proved not to panic. But under that line, `stet prove` reports that a release would reject a caller of `allocate`, `read_bytes`, `write_bytes` or `write_string`, as in "`read_bytes` may panic". I tried no other calls on a region, and this may be a limit of the toolchain.
