# lowfat
This Stet package is a heap for programs that refer to memory by plain offsets, such as interpreters and other language runtimes. You make a *region* of a fixed size, and allocate *blocks* of bytes in it. Any offset inside a block reveals that block's start and exact length, in constant time and with no division. So the heap can refuse a read, a write or a copy that would pass a block's end, though no reference carries a length.

## A first program
Make a program with `stet new birds tool empty`, and in its folder run `stet add PATH_TO_THIS_FOLDER local/lowfat`. Then put this in src/main.stet:

```stet
import local/lowfat { Region }

fn main() {
  var region = Region.new(1 << 20)
  var line = region.allocate(17)
  region.write_string(line, "heron grey egret")

  // An offset into the middle is enough to find the block.
  grey = region.step(line, 6)
  if region.bounds(grey) is some(block) {
    Console.print("offset {grey} is in the {block.length} bytes at {block.start}")
  }

  // "grey egret" and its zero don't fit in 5 bytes, so nothing is written.
  var name = region.allocate(5)
  region.copy_string(to: name, from: grey) catch refusal { Console.print("refused: {refusal}") }

  // A resize or a cut may move the block, so use the start that comes back.
  name = region.resize(name, region.string_length(grey) + 1)
  region.copy_string(to: name, from: grey)
  Console.print(region.read_string(name).utf8_lossy())

  line = region.cut_bytes(grey, 5)
  Console.print(region.read_string(line).utf8_lossy())

  region.free(name)
  region.free(line)
}
```

`stet run src/main.stet` prints this:

```text
offset 32774 is in the 17 bytes at 32768
refused: going 11 bytes from offset 65536 would leave its block
grey egret
heron egret
```

demo/main.stet is a longer example, with blocks that refer to each other. `stet run demo/main.stet` runs it from this folder.

## How large to make a region
A region never grows. **As a rule of thumb, take twice the most bytes that will be live at once, and add 3 MiB.** Count each block as at least 16 bytes, or as its alignment if that's more. A region takes memory as it's used, so be generous. The example gets by with 1 MiB since it has only two small blocks.

If your program goes from one size of block to another, and leaves a few of each behind, add up each size's own peak in place of the most that's live at once. [Limits and costs](#limits-and-costs) says why.

## Calls
| Call | What it does |
|-|-|
| `Region.new(size)` | Makes a heap of a fixed size. It needs at least 64 KiB to hold anything. |
| `allocate(length, alignment = 1)` | Returns the start of a block of zeros. That's a multiple of 16, and never 0. The alignment may be any power of two. |
| `resize(start, length, alignment = 1)` | Gives a block a new length, and returns its start, which may have changed. It keeps the bytes that fit, and any more are zeros. |
| `cut_bytes(at, count, alignment = 1)` | Removes bytes from a block and closes the gap. It returns the block's start, which may have changed. |
| `free(start)` | Frees a block. |
| `bounds(at)` | Returns the `start`, `length` and `class_size` of the live block that has this offset, or none. |
| `step(at, distance)` | Moves an offset forward or back, inside its block. |
| `read_bytes(at, count)`, `write_bytes(at, bytes)` | Lend a block's bytes, or write to them. |
| `copy_bytes(to, from, count)`, `fill_bytes(at, byte, count)` | C's `memmove` and `memset`. |
| `read_string(at)`, `write_string(at, text)` | Lend or write a string that ends at a zero byte. |
| `string_length(at)`, `copy_string(to, from)`, `append_string(to, from)`, `compare_strings(left, right)` | C's `strlen`, `strcpy`, `strcat` and `strcmp`. |

A call on a region that can't be done fails with a `Refusal` that says why, and changes no block. Offsets and counts may be any Int. Pass a region to your own functions with `edit`, since a copy is costly.

`write_string` refuses a text that has a zero byte, since it would read back shorter. `compare_strings` refuses a string with no zero in its block, even if the two differ before that.

A region is cut into *zones* of 32 KiB, and each block sits in a *slot*, whose size is the block's *class*. The classes are 16, 32, … 128 bytes, then four to each doubling (160, 192, 224, 256, 320, …), and from 128 KiB every multiple of a zone. A request gets the smallest class that's long enough and whose size is a multiple of the alignment. For an alignment beyond 32 KiB, it gets whole zones that start at such an offset.

### Resizing
A resized block is in the smallest class that holds it with the alignment that's passed, since it doesn't remember an earlier one. A length of 0 leaves an empty block, and doesn't free it. The offsets that it no longer has resolve to nothing, and that memory can be used again at once. No other block moves.

If its start has the alignment, it keeps that start when:
- its class doesn't change,
- both classes are whole zones, and the new one is smaller, or
- both classes are whole zones, the region has the further zones that it needs, and no live block [holds on to](#room-in-a-region) those.

A valid resize is only refused if freeing the block and then allocating would be refused too, so the block's own memory counts as room.

### Cutting
A cut takes an offset anywhere in a live block, and makes the block shorter by exactly the count. It returns the block's start, and not the offset that was passed. Cutting every byte leaves an empty block, and doesn't free it. An offset or a count is refused as `fill_bytes` would refuse it, and after that a bad alignment is.

The block goes where a resize to its new length and that alignment would put it, even if the count is 0. So it keeps its start if that has the alignment, and its class doesn't change or both classes are whole zones. A cut doesn't remember an earlier alignment.

## Limits and costs
### Mistakes that aren't caught
An offset is only a number, so two mistakes can't be caught:
- **An offset that `+` has carried into another live block** is checked against that block. Move offsets with `step`, which refuses to leave the block, even for the offset just past its end.
- **An offset into a freed block** is refused only until that memory is allocated again.

### Room in a region
The first 64th of a region, rounded up to a zone, is its *side table*, which records the blocks' lengths. Blocks can have all of the rest.

One live block holds on to its whole *run*, which is the row of 32 KiB zones that its slot was cut from, and only blocks of its class can use the rest.

| A block of | Can hold on to |
|-|-|
| Up to 6 KiB | 32 KiB |
| Up to 112 KiB | As much as 224 KiB, as one of 25,000 bytes does |
| More | Its length, rounded up to 32 KiB |

So one block in each class up to 112 KiB holds nearly 3 MiB. A region of 1 MiB is full after blocks of 25,000, 35,000, 50,000, 70,000, 100,000 and 10 bytes, and refuses 20 more.

A block only moves when it's resized or cut, and never to make room. So a few scattered survivors can keep all the runs that their class ever had.

**Even a shrink or a cut can be refused,** if the smaller class has no room, and the block is then as it was. The region needn't be full for that. In 1 MiB, 62 blocks of 17 bytes are enough, if there are two in each zone.

A region of at least 1 MiB has room for a block of three quarters of its size, as long as it has only had one block at a time, of up to 1 KiB and with the default alignment. That covers one live block only. With two or more, classes that have come and gone can push a new block toward the region's middle.

### Time
Allocating, freeing, resizing and cutting don't slow down with the number of blocks and gaps in the region. A resize that keeps its start takes time for the bytes and zones that it adds or removes, and a cut that keeps its start takes none for the bytes before it. These take longer:
- **A cut copies all that follows it,** so using up a long input from the front takes quadratic time.
- **A block that goes back and forth over the edge of a class under 128 KiB is copied each time.**
- **`compare_strings` takes time for both whole strings,** even if their first bytes differ.
- A growing block is copied when another is in its way. If it's over 128 KiB and grows by less than half, it's placed with free zones beside it, which any other block may still have. So when a new region's blocks grow in turn, to at most half of its size in all, the bytes that move come to at most eight times their final total.
- Any `allocate`, `resize` or `cut_bytes` may be the call that copies the region's memory, as the next section describes. That happens at most twice, unless the region is a copy, or is under 32 MiB and still growing.

### The machine's memory
A region takes memory from the system as it's used, however many regions there are, and freeing a block gives none back. With one small block, it takes at most 128 KiB plus a 32nd of its size:

| Each region's size | 1 MiB | 4 MiB | 16 MiB | 64 MiB | 256 MiB |
|-|-:|-:|-:|-:|-:|
| 1,000 of them take | 68 MiB | 110 MiB | 335 MiB | 160 MiB | 545 MiB |

A region of under 32 MiB starts with its side table and one zone, and grows by at least a quarter at a time, which may copy it. A larger one takes only the pages that are written. Once a region has used an eighth of its size and 2 MiB more, one call copies that part into huge pages, and all of that part then takes memory. If alignments of 32 KiB or more skip much of a region before its blocks have reached past its middle, it keeps to small pages or is copied back to them once. Offsets never change.

- **A region that has just moved to huge pages can take over twice what's in use.** 500 regions of 16 MiB, with 4 MiB of blocks in each, took 4,350 MiB.
- **Zones that an alignment skips can take memory,** even before half of the region has live blocks. With 400 MiB live in 1 GiB, two large alignments took 353 MiB more.
- **A region of 32 MiB or more asks for at least 72 MiB of addresses,** and so does a smaller one whose alignments skip much of it. Those count in full against WebAssembly's memory and a Stet server's memory limit.
- **A region may be copied, but the copy can take much more memory.** A copy of a region of 32 MiB or more takes at least an eighth of its size, however little is in use. A copy of one that large alignments have moved to small pages takes its whole size. As a copy grows, it may ask the system for up to twice its size.
- **Running out of the machine's memory stops the program,** and isn't a refusal. `Region.new` asks the system for the whole size, so a region that the system won't grant stops it there. But the system only supplies pages as they're written, so a machine that's short of memory by then can still stop a later call.
- **A region of under 32 MiB doesn't keep the size that it asked for,** and asks again as it grows. So does a copy, or a region that large alignments move to small pages. Under a limit on address space, many small regions can all be made, and a later call that fills one can then stop the program.

### Programs that forbid panics
No call panics, but **a program that has added the package can't call a region under `must not panic`.** `stet prove` reports that each call "may panic", and that a release rejects those unproved guards. Do either of these instead:
- Write `must only panic explicitly` in place of that line, and `claim never panics` at the top of `main`. That claim covers all that `main` calls, the region included, and a release has to prove it.
- Keep `must not panic`, and make the heap part of the program. Copy the .stet files here, but for package.stet, and those in proofs/ to a folder such as src/lowfat/, and write `import ./lowfat/lowfat`.

## What's proved
Stet's compiler proves that these hold after any sequence of calls, as long as the machine has the memory. Their claims are in lowfat.stet, resize.stet, cut.stet, access.stet and strings.stet, and proofs/ has the reasons.

Allocating and freeing:
- **Every offset in a live block resolves to that block's start and exact length, and no other offset resolves,** apart from an empty block's start.
- A new region has no blocks, `allocate` adds exactly one, which overlaps no other, and `free` removes exactly one. `free` succeeds just when it's given a live block's start.
- A new block is all zeros.
- A block that's allocated, resized or cut has the alignment that was passed to that call, and is in the smallest class that holds it with that alignment.
- Allocating, freeing, resizing or cutting leaves every other block's bounds and bytes as they were. If the call is refused, it changes no block.
- `allocate` is only refused for lack of room if the block's class has no free slot, and no row of unused zones would hold it at that alignment. One live block keeps its whole run in use. A run has as many slots as fit in it, counting two bytes more for each in a class under 128 bytes.
- No memory is lost: once every block is freed, one block can have all of the region but the side table, at any alignment up to 32 KiB.

Resizing and cutting:
- **A resized block has its new length and keeps each byte that still fits, and every added byte is zero.**
- **A cut removes just the bytes that it names, and keeps the rest in their order.** The block is shorter by the count. A cut is refused for an offset or a count that a fill would refuse, and then for a bad alignment.
- After either, the offsets that the block no longer has resolve to nothing.
- The block keeps its start in the three cases under [Resizing](#resizing), if that start has the alignment.
- With valid arguments, either is only refused if freeing the block and then allocating its new length would be refused too.

Bytes and strings:
- **A step, a read, a write, a copy or a fill succeeds exactly when it stays in its blocks.** So does a string operation, which also needs each string that it reads to have a zero in its block, and a text that it writes to have none.
- If one of those is refused, it changes nothing. If it succeeds, it writes exactly the bytes that it should and no others, even when the source and the destination overlap, and every offset resolves as it did before.
- `compare_strings` orders two strings by their unsigned bytes, as `strcmp` does, so "Zebra" comes before "apple". The bytes after their zeros make no difference.

Every call:
- It ends without a panic, whatever its arguments. `Region.new` takes a `Size`, so its caller has to rule out a negative one. `bounds` also allocates nothing.
- If it's refused for anything but lack of room, the `Refusal` names a fault that the call really has, with the offset, count or other number that's at fault.

## What's only tested
- **A lookup takes constant time and doesn't divide.** test/lookup_code.sh reads its optimized machine code, on the machine that runs the tests, and fails if that has a division, a loop or a call.
- `allocate`, `resize`, `cut_bytes` and `free` do no more work for the blocks and gaps that they have to pass, even at a large alignment. A resize in place does no more for the zones that it keeps, and a cut in place does no more for the bytes before it. tests/work.tests counts their steps.
- One block of up to 1 KiB at a time leaves room for three quarters of a region of 1 MiB or more. tests/room.tests tries that, and how much one block can hold on to.
- Buffers that grow in turn move at most eight times their total. tests/side_by_side.tests tries up to 100 of them, and test/large.stet tries 256.
- Many regions with one small block each take little memory. test/many_regions.sh measures that on Linux, for sizes from 64 KiB to 256 MiB.
- A region that the system won't grant stops the program in `Region.new`, which test/oversize.sh tries. No proof covers running out of the machine's memory.
- Only tests check which free slot a block gets, and that a cut moves it just where a resize would.
- Only tests check each refusal's text, and which one a call other than a cut gives if it has several faults.

The tests fill regions with each class up to 192 KiB, and compare random histories with a plain heap and a plain allocator. test/large.stet tries two million blocks, offsets beyond 4 GiB, a buffer that grows to 256 MiB, and 10,000 cuts from one that long, which have to take less CPU time than filling it. Other times and memory use are only measured by hand. slow/no_panics.sh, which the tests don't run, proves a program that has added the package and claims never to panic.

## How it works
A zone in use has slots of one class. A lookup shifts the offset to index a table of zones, and multiplies by that zone's reciprocal to get the slot's number. It then reads the slot's entry in a side table inside the region. That's one byte in a class under 256 bytes, and otherwise two, however long the block is, since it holds only what the slot has to spare. The slot's size comes from the first zone of its run, so a resize needn't rewrite the others.

Entries are packed together in the side table, so that they stay in the cache. If that part fills up, each zone has a place of its own for them, which for a class under 128 bytes is two bytes a slot after its last slot. The table of zones and the allocator's records are outside the region, and add under half a percent to it. A free slot holds the number of the next one.

A class keeps one empty run, so that a block can come and go cheaply. Those runs are given up when their room is needed, or if they would put a lone small block past the first quarter of a region of 1 MiB or more.

Strings are searched 64 bytes at a time, and a copy or a fill of up to 128 bytes is four overlapping pieces. A search may look at bytes past its block, but they never change its answer.

## Benchmarks
These times are from a shared AMD EPYC, whose speed drifts by a fifth.

`stet build bench/runtime.stet -o tmp/runtime` builds a language runtime's load, with a million live blocks in 512 MiB and 200 million mixed calls. It takes 8.4 s and 373 MB. Some two fifths of that time is the load's own choosing of calls and blocks, and much of the rest is spent waiting for memory.

`stet build bench/main.stet -o tmp/bench` builds a benchmark of single calls, and `tmp/bench 1000` runs it on 1,000 blocks of 16 to 255 bytes, at random offsets.

| | 1,000 blocks | 1,000,000 blocks |
|-|-:|-:|
| `bounds` | 2.4 ns | 3.9 ns |
| A binary search of the blocks | 6.5 ns | 48 ns |
| `copy_bytes` of 16 bytes | 4.2 ns | 32 ns |
| The same copy, by references that carry their ends | 2.6 ns | 9 ns |
| `free` and then `allocate` | 19 ns | 96 ns |

`stet build bench/resize.stet -o tmp/resize` builds a benchmark of resizing and cutting. Growing a buffer to 256 MiB, 4 KiB at a time, takes about 120 ms in a new region and 35 ms in pages that have been used, where filling it once takes 30 ms. Growing a short string by a byte takes about 15 ns, and cutting one from it about 20 ns. Cutting a byte near the end of that buffer takes about 15 ns, and cutting its first byte takes 20 ms. Growing 256 buffers in turn to 16 MiB each, in 8 GiB, takes about 5 s.
