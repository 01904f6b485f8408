# lowfat
A heap for runtimes that pass around plain offsets. Any offset inside a block reveals that block's start and exact length, in constant time and with no division, so a copy can be checked though no reference carries a length.

Add it to a program with `stet add PATH_TO_THIS_FOLDER local/lowfat`.

```stet
import local/lowfat { Region }

fn main() {
  var region = Region.new(1 << 20)
  name = region.allocate(6)
  region.write_string(name, "heron")

  // An offset into the middle is enough to find the block.
  inside = region.step(name, 2)
  if region.bounds(inside) is some(block) { Console.print("{block.length} bytes") }

  // "ron" and its zero don't fit in 3 bytes, so nothing is written.
  small = region.allocate(3)
  region.copy_string(to: small, from: inside) catch refusal { Console.print("{refusal}") }
}
```

demo/main.stet is a longer example, with blocks that refer to each other. `stet build demo/main.stet -o tmp/demo` builds it.

## Calls
| Call | What it does |
|-|-|
| `Region.new(size)` | Makes a heap of a fixed size. It needs at least 64 KiB to hold anything. |
| `allocate(length, alignment = 1)` | Returns the start of a block of zeros. That's a multiple of 16, and never 0. The alignment may be any power of two. |
| `resize(start, length, alignment = 1)` | Gives a block a new length, and returns its start, which may have changed. It keeps the bytes that fit, and any more are zeros. |
| `cut_bytes(at, count, alignment = 1)` | Removes bytes from a block and closes the gap. It returns the block's start, which may have changed. |
| `free(start)` | Frees a block. |
| `bounds(at)` | Returns the `start`, `length` and `class_size` of the live block that has this offset, or none. |
| `step(at, distance)` | Moves an offset forward or back, inside its block. |
| `read_bytes(at, count)`, `write_bytes(at, bytes)` | Lend a block's bytes, or write to them. |
| `copy_bytes(to, from, count)`, `fill_bytes(at, byte, count)` | C's `memmove` and `memset`. |
| `read_string(at)`, `write_string(at, text)` | Lend or write a string that ends at a zero byte. |
| `string_length(at)`, `copy_string(to, from)`, `append_string(to, from)`, `compare_strings(left, right)` | C's `strlen`, `strcpy`, `strcat` and `strcmp`. |

A call on a region that can't be done fails with a `Refusal` that says why, and changes no block. Offsets and counts may be any Int.

Running out of the machine's memory isn't a refusal, and stops the program. `Region.new` asks the system for the whole size, so a region that the system won't grant stops it there. The system only supplies pages as they're written, though, and a region asks again if it's under 32 MiB, if it's a copy or if large alignments move it to small pages. So a machine that's short of memory by then can still stop a later call.

Pass a region with `edit`, and avoid copying one. A copy of a region of 32 MiB or more takes memory for at least an eighth of its size, however little is in use. A copy of one that large alignments have moved to small pages takes its whole size. As a copy grows, it may ask the system for up to twice its size.

An offset is only a number, so two mistakes can't be caught:
- **An offset that `+` has carried into another live block** is checked against that block. Move offsets with `step`, which refuses to leave the block, even for the offset just past its end.
- **An offset into a freed block** is refused only until that memory is allocated again.

## How large a region has to be
**As a rule of thumb, take twice the most bytes that will be live at once, and add 3 MiB.** Count each block as at least 16 bytes, or as its alignment if that's more. A region only takes memory as it's used, so be generous. The examples here get by with 1 MiB since they have a few small blocks.

One live block holds on to its whole *run*, which is the row of 32 KiB zones that its slot was cut from, and only blocks of its class can use the rest.

| A block of | Can hold on to |
|-|-|
| Up to 6 KiB | 32 KiB |
| Up to 112 KiB | As much as 224 KiB, as one of 25,000 bytes does |
| More | Its length, rounded up to 32 KiB |

So one block in each class up to 112 KiB holds nearly 3 MiB. A region of 1 MiB is full after blocks of 25,000, 35,000, 50,000, 70,000, 100,000 and 10 bytes, and refuses 20 more.

Blocks are never moved to make room, so a few scattered survivors can keep all the runs that their class ever had. If your program leaves those behind as it goes from one size to another, add up each size's own peak in place of the most that's live at once.

## Resizing
```stet
import local/lowfat { Region }

fn main() {
  var region = Region.new(1 << 20)
  word = region.allocate(7)
  region.write_string(word, "heron ")

  var line = region.allocate(1)
  for _ in 0..5 {
    // The block may move, so use the start that comes back.
    line = region.resize(line, region.string_length(line) + region.string_length(word) + 1)
    region.append_string(to: line, from: word)
  }

  Console.print("{region.string_length(line)} bytes")
}
```

A resized block is in the smallest class that holds it with the alignment that's passed, since it doesn't remember an earlier one. A length of 0 leaves an empty block, and doesn't free it. Its old offsets that it no longer has resolve to nothing, and that memory can be used again at once. No other block moves.

If its start has the alignment, it keeps that start when:
- its class doesn't change,
- both classes are whole zones, and the new one is smaller, or
- both classes are whole zones, and the further zones that it needs are free, or in runs with no live block.

Those resizes take time for the bytes and zones that they add or remove, and not for those that they keep. But like an `allocate`, one may be the call that moves the region to other pages, which happens at most twice unless the region is a copy, or is under 32 MiB and still growing (see below).

A block of over 128 KiB that has to move in order to grow by less than half is placed with free zones beside it, so that it can go on growing there. Any other block may still have those zones. So when a new region's blocks grow in turn, to at most half of its size in all, the bytes that move come to at most eight times their final total.

A valid resize is only refused if freeing the block and then allocating would be refused too, so the block's own memory counts as room. **Even a shrink can be refused,** if the smaller class has no room. The block is then as it was.

## Cutting
```stet
import local/lowfat { Region }

fn main() {
  var region = Region.new(1 << 20)
  var line = region.allocate(17)
  region.write_string(line, "heron grey egret")

  // What comes back is the block's start, and not the offset that was passed.
  line = region.cut_bytes(region.step(line, 6), 5)
  Console.print(region.read_string(line).utf8_lossy())  // This prints "heron egret".
}
```

A cut takes an offset anywhere in a live block, and makes the block shorter by exactly the count. Cutting every byte leaves an empty block, and doesn't free it. An offset or a count is refused as `fill_bytes` would refuse it, and after that a bad alignment is.

The block goes where a resize to its new length and that alignment would put it, even if the count is 0. So it keeps its start if that has the alignment, and its class doesn't change or both classes are whole zones. Such a cut takes no time for the bytes before it. A cut doesn't remember an earlier alignment.

**A cut can be refused for lack of room,** just as a shrink can, and then it removes nothing. The region needn't be full, since a few scattered blocks can hold all of its zones. In 1 MiB, 62 blocks of 17 bytes are enough, if there are two in each zone.

## Programs that forbid panics
No call panics, but **a program that has added the package can't call a region under `must not panic`.** The compiler doesn't carry the heap's proofs across a package's edge for that line, and reports that the calls "may panic". Such a program can do either of these:
- Write `must only panic explicitly` in place of that line, and `claim never panics` at the top of `main`. That claim covers all that `main` calls, the region included, and a release has to prove it.
- Keep `must not panic`, and make the heap part of the program. Copy the .stet files here, but for package.stet, and those in proofs/ to a folder such as src/lowfat/, and write `import ./lowfat/lowfat`.

## How it works
The region is cut into aligned zones of 32 KiB, and a zone in use has slots of one class. The classes are 16, 32, … 128 bytes, then four to each doubling (160, 192, 224, 256, 320, …), and from 128 KiB every multiple of a zone. A request gets the smallest class that's long enough and whose size is a multiple of the alignment. For an alignment beyond 32 KiB, it gets whole zones that start at such an offset.

A lookup shifts the offset to index a table of zones, and multiplies by that zone's reciprocal to get the slot's number. It then reads the slot's entry in a side table inside the region. That's one byte in a class under 256 bytes, and otherwise two, however long the block is, since it holds only what the slot has to spare. The slot's size comes from the first zone of its run, so a resize needn't rewrite the others.

The first 64th of the region, rounded up to a zone, is the side table. Entries are packed together there, so that they stay in the cache. If that part fills up, each zone has a place of its own for them, which for a class under 128 bytes is two bytes a slot after its last slot. The table of zones and the allocator's records are outside the region, and add under half a percent to it. A free slot holds the number of the next one.

A class keeps one empty run, so that a block can come and go cheaply. Those runs are given up when their room is needed, or if they would put a lone small block past the first quarter of a region of 1 MiB or more.

Strings are searched 64 bytes at a time, and a copy or a fill of up to 128 bytes is four overlapping pieces. A search may look at bytes past its block, but they never change its answer.

A region takes memory from the system as it's used, however many regions there are, and freeing a block gives none back. With one small block, it takes at most 128 KiB plus a 32nd of its size:

| Each region's size | 1 MiB | 4 MiB | 16 MiB | 64 MiB | 256 MiB |
|-|-:|-:|-:|-:|-:|
| 1,000 of them take | 68 MiB | 110 MiB | 335 MiB | 160 MiB | 545 MiB |

A region of under 32 MiB starts with its side table and one zone, and grows by at least a quarter at a time, which may copy it. A larger one takes only the pages that are written. To be sure of that it asks for at least 72 MiB of addresses, and so does a smaller one that large alignments move to small pages. Those count in full against WebAssembly's memory and a Stet server's memory limit.

Once a region has used an eighth of its size and 2 MiB more, one `allocate`, `resize` or `cut_bytes` copies that part into huge pages, and the whole side table then takes memory. If alignments of 32 KiB or more skip much of a region before half of it is in use, it keeps to small pages or is copied back to them once. Offsets never change.

## What's proved
These hold after any sequence of calls, as long as the machine has the memory. Their claims are in lowfat.stet, resize.stet, cut.stet, access.stet and strings.stet, and at the end of proofs/resize.stet. The rest of proofs/ has the reasons.

Allocating and freeing:
- **Every offset in a live block resolves to that block's start and exact length, and no other offset resolves,** apart from an empty block's start.
- A new region has no blocks, `allocate` adds exactly one, which overlaps no other, and `free` removes exactly one. `free` succeeds just when it's given a live block's start.
- A new block is all zeros.
- A block that's allocated, resized or cut has the alignment that was passed to that call, and is in the smallest class that holds it with that alignment.
- Allocating, freeing, resizing or cutting leaves every other block's bounds and bytes as they were. If the call is refused, it changes no block.
- `allocate` is only refused for lack of room if the block's class has no free slot, and no row of unused zones would hold it at that alignment. One live block keeps its whole run in use. A run has as many slots as fit in it, counting two bytes more for each in a class under 128 bytes.
- No memory is lost: once every block is freed, one block can have all of the region but the side table, at any alignment up to 32 KiB.

Resizing and cutting:
- **A resized block has its new length and keeps each byte that still fits, and every added byte is zero.**
- **A cut removes just the bytes that it names, and keeps the rest in their order.** The block is shorter by the count. A cut is refused for an offset or a count that a fill would refuse, and then for a bad alignment.
- After either, the offsets that the block no longer has resolve to nothing.
- The block keeps its start in the three cases under [Resizing](#resizing), if that start has the alignment.
- With valid arguments, either is only refused if freeing the block and then allocating its new length would be refused too.

Bytes and strings:
- **A step, a read, a write, a copy or a fill succeeds exactly when it stays in its blocks.** So does a string operation, which also needs each string that it reads to have a zero in its block, and a text that it writes to have none.
- If one of those is refused, it changes nothing. If it succeeds, it writes exactly the bytes that it should and no others, even when the source and the destination overlap, and every offset resolves as it did before.
- `compare_strings` orders two strings by their unsigned bytes, as `strcmp` does, so "Zebra" comes before "apple". The bytes after their zeros make no difference.

Every call:
- It ends without a panic, whatever its arguments. `Region.new` takes a `Size`, so its caller has to rule out a negative one. `bounds` also allocates nothing.
- If it's refused for anything but lack of room, the `Refusal` names a fault that the call really has, with the offset, count or other number that's at fault.

## What's only tested
- **That a lookup takes constant time and doesn't divide.** test/lookup_code.sh reads its optimized machine code, on the machine that runs the tests, and fails if that has a division, a loop or a call.
- Which `Refusal` a call other than a cut gives if it has several faults.
- That `allocate`, `resize`, `cut_bytes` and `free` do no more work for the blocks and gaps that they have to pass, even at a large alignment, that a resize in place does no more for the zones that it keeps, and that a cut in place does no more for the bytes before it. tests/work.tests counts their steps.
- Which free slot a block gets, when it's allocated or moves, and that a cut moves it just where a resize would.
- That one block of up to 1 KiB at a time leaves room for three quarters of a region of 1 MiB or more.
- That buffers which grow in turn move at most eight times their total. tests/side_by_side.tests tries up to 100 of them, and test/large.stet tries 256.
- That many regions take little memory. test/many_regions.sh measures that on Linux, for sizes from 64 KiB to 256 MiB.
- That a region the system won't grant stops in `Region.new`, which test/oversize.sh tries. No proof covers running out of the machine's memory.

The tests fill regions with each class up to 192 KiB, and compare random histories with a plain heap and a plain allocator. test/large.stet tries two million blocks, offsets beyond 4 GiB, a buffer that grows to 256 MiB, and 10,000 cuts from one that long, which have to take less CPU time than filling it. Other times and memory use are only measured by hand. slow/no_panics.sh, which the tests don't run, proves a program that has added the package and claims never to panic.

## Speed
These times are from a shared AMD EPYC, whose speed drifts by a fifth.

`stet build bench/runtime.stet -o tmp/runtime` builds a language runtime's load, with a million live blocks in 512 MiB and 200 million mixed calls. It takes 8.4 s and 373 MB. Some two fifths of that time is the load's own choosing of calls and blocks, and much of the rest is spent waiting for memory.

`stet build bench/main.stet -o tmp/bench` builds a benchmark of single calls, and `tmp/bench 1000` runs it on 1,000 blocks of 16 to 255 bytes, at random offsets.

| | 1,000 blocks | 1,000,000 blocks |
|-|-:|-:|
| `bounds` | 2.4 ns | 3.9 ns |
| A binary search of the blocks | 6.5 ns | 48 ns |
| `copy_bytes` of 16 bytes | 4.2 ns | 32 ns |
| The same copy, by references that carry their ends | 2.6 ns | 9 ns |
| `free` and then `allocate` | 19 ns | 96 ns |

`stet build bench/resize.stet -o tmp/resize` builds a benchmark of resizing and cutting. Growing a buffer to 256 MiB, 4 KiB at a time, takes about 120 ms in a new region and 35 ms in pages that have been used, where filling it once takes 30 ms. Growing a short string by a byte takes about 15 ns, and cutting one from it about 20 ns. Cutting a byte near the end of that buffer takes about 15 ns, and cutting its first byte takes 20 ms. Growing 256 buffers in turn to 16 MiB each, in 8 GiB, takes about 5 s.
