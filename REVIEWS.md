# Reviews

## 2027-01-07, at 1f1a59d

I read the code and its claims, and drove the built program in a terminal. I tried:
- Reloading through links that were pointed elsewhere, folders that were replaced, a pipe, a folder,
  an emptied file, and layouts with CRLF, control bytes or mistakes too long for the screen.
- The extreme integers and floats, odd text, screens down to 1×1, a million problems and a 4 GiB file.
- 220,000 random layouts, each with a file of up to 200 bytes, and 870 sessions of random keys and
  reloads. These looked only for a crash or a hang, and found neither.

I found nothing wrong with reloading. There are two bugs elsewhere, and the second is slight.

### Bugs

**1. A sound file with no overlap is flagged, and its data is called unexplained.** It has six boxes,
each inside the last, and an index that lists them from the inside out. That's the order of a writer
that indexes each box as it closes it.

    n: u32
    index: (offset u32 -> Box)[n]
    names: (offset u32 -> cstring)[3]
    record Box { len: u32, kind: u8, body: sized[len] match kind { 1: Box[*], else: bytes[*] } }

This Python writes the file:

    from struct import pack
    size = 2 << 20
    boxes = b"".join(pack("<IB", size + 5 * (5 - i), i < 5) for i in range(6)) + bytes(size)
    end = 40 + len(boxes)
    head = pack("<10I", 6, 65, 60, 55, 50, 45, 40, end, end + 2, end + 4)
    open("nested.bin", "wb").write(head + boxes + b"a\0b\0c\0")

- Right: no problems, and all 2,097,228 bytes explained. Every count and offset is sound, and no byte
  belongs to two fields. With the index in the order 40, 45, … 65, that's what the viewer shows.
  The targets do add up to more than NOTES.md's budget, but NOTES.md says that "only heavy overlaps
  reach that", and that the same type at the same place is one field.
- Seen: 4 problems. `index[5]` and the three `names` aren't followed, and 11 bytes are unexplained,
  among them "a", "b" and "c". The flag says "not followed: offsets have already claimed the file
  several times over", while the map says "0 doubly claimed".

**2. A search can match an integer field that has a different value.** The layout is
`pad: u8, gold: u16`, on `ff e2 04`. Search for `1250.0000000000001`.

- Right: "Not found", as for `1250.001`. NOTES.md says that an integer field has to match exactly.
- Seen: the cursor goes to `gold`, 1250. Likewise, `1e-400` finds a `u8` that holds 0.

### For the owner to decide

The first three are gaps that NOTES.md or README.md names.

1. **A damaged count that isn't quite wild can still take 50 times the file's size in memory.** The
   layout is `n: u32, items: Item[n], rest: bytes[*]`, with
   `record Item { a: u8, b: u8, c: u16, d: u32 }`, on a file of 64 MiB. With `n` at 3 it takes 139 MB,
   and at 0x10000003, which is wild, 153 MB. At 0x01000003, one bit away from 3, the items also run
   past the end, and it takes 3,354 MB and 4.6 s. At that rate a file of 512 MiB would need 27 GB,
   which I didn't run. Rule 3 forbids shortening this list, and rule 6 forbids a crash. Which wins?
2. **One wrong number that fits in the file hides sound data, and isn't flagged itself.** The layout
   is `width: u32, rows: (offset u32 -> bytes[width])[100], player: offset u32 -> Player`, on a file
   of 40 KB. Change `width` from 4 to 0x8004. There are 64 problems, all "not followed", and the
   viewer opens at `rows[37]`. `player` is sound, but can't be followed, and a search for a field of
   Player says "Not found".
3. **Two descriptions that agree can be called doubly claimed.** `p: offset u8 -> u16[3],
   w: (sized[2] u16)[3]`, on `01 01 00 02 00 03 00`, has 6 such bytes.
   `p: offset u8 -> offset u8 -> text[n], at: offset u8 -> text[n], n: u8`, on `01 03 02 61 62`, has 1.
4. **A search for `NaN` or `Infinity` doesn't find a float that's shown as just that.** With
   `x: f32, y: f32` on `00 00 c0 7f 00 00 80 7f`, both say "Not found", since a word is sought as
   text. Someone who's hunting for a NaN in a bad save would conclude that there's none.
5. **A search for `0` is slow where the explained bytes are zeros,** as in a disk image under
   `bytes[*]`. The screen is frozen for 22 s with 1 GiB, and for 70 s with 4 GiB. That file opens in
   5 s, and a search for text crosses it in under 1 s.

## 2027-01-07, a second review, at 89d88c9

I read the code, and drove the built program in a terminal, looking where the first review didn't:
- Real formats, against totals worked out separately: an ELF program, and a ZIP that holds ZIPs,
  cut short at every byte. I also searched for 400 random integers and floats as they're shown.
- Odd labels, encodings and file names, pasted text, and 120 runs of keys sent singly and all at once.
- One wild count among offsets, nesting at its limit, the time for a key, and memory over 25 reloads.

There are three bugs. The first two come from one flipped bit in a count, and the third is slight.

### Bugs

**1. One wild count of offsets takes 170 times the file's size in memory, and seconds for each key.**

    audio: offset u32 -> bytes[*]
    n: u32
    tracks: (offset u32 -> Track)[n]
    record Track { len: u16, points: Point[len] }
    record Point { x: i16, y: i16 }

This Python writes the file, which is sound with 1 for `n`. Random bytes stand for compressed audio.

    from random import Random
    from struct import pack
    n = 0x40000001
    open("song.bin", "wb").write(pack("<3IHhh", 18, n, 12, 1, 3, 4) + Random(1).randbytes(32 << 20))

- Right: `n` is flagged, in a few hundred MB, and the cursor moves at once. The owner called 2.5 GB
  for a wild count in a 32 MiB save a fault, and asked for under 300 MB there (the ticket in
  fb47b8f). That ticket's limit leaves out what's behind an offset, so the program keeps to its
  letter, but the harm is the same, and larger. Unlike the first review's count, this one is wild.
- Seen: `n` is flagged, at the costs below. At that rate 256 MiB would need 44 GB, which I didn't run.

  | File | Peak memory | To open | Each `h`, after End |
  |-|-|-|-|
  | 32 MiB, sound | 69 MB | 0.1 s | 0.01 s |
  | 32 MiB | 5,622 MB | 10 s | 2.2 s |
  | 64 MiB | 11,060 MB | 19 s | 4.6 s |

- Keys can be slow without damage too. With `all: offset u32 -> bytes[*], xs: u16[*]`, on
  `04 00 00 00` and 20 MiB of zeros, each takes 0.5 s near the end. With `all: u32`, it's 0.01 s.

**2. One count that runs past the end hides sound data, even behind offsets that come before it.**

    width: u32
    rows: (offset u32 -> Row)[100]
    record Row { name: offset u32 -> cstring, pixels: u8[width] }

This file of 41,504 bytes is sound with 400 for `width`:

    from struct import pack
    width = 0x40000190
    head = pack("<101I", width, *(404 + 404 * i for i in range(100)))
    rows = b"".join(pack("<I", 40804 + 7 * i) + bytes(400) for i in range(100))
    open("rows.bin", "wb").write(head + rows + b"".join(b"row %02d\0" % i for i in range(100)))

- Right: Enter on `rows[0]→name`, at 0x194, goes to "row 00". It's read before the first damaged
  list. NOTES.md says that "offsets that were read before it are still followed", and lets sound data
  go unfollowed only if the file is damaged in several places, or the wrong number fits in the file.
  Neither is so here. README.md says that "one count, raised past the end, hides no sound data".
- Seen: it's flagged "not followed", and Enter says "This offset is flagged, and can't be followed."
- It also happens where two tables share a count. With the records of bug 1, use this layout:

      n: u32
      tracks: offset u32 -> (offset u32 -> Track)[n]
      titles: offset u32 -> (offset u32 -> cstring)[n]
      audio: offset u32 -> bytes[*]

  The file is `pack("<6IHhh", n, 16, 20, 36, 24, 30, 1, 3, 4) + b"Intro\0"`, and then
  `Random(1).randbytes(1 << 20)`. With 1 for `n`, Enter on `titles→[0]`, at 0x14, goes to "Intro".
  With 0x40000001, press `o` there to reach it. It's "not followed", though it's the one real title.

**3. A reload takes three times the memory.** The layout is `r: bytes[*]`, on 512 MiB of zeros.
Press `r`.

- Right: a peak of about 2,100 MB. README.md says "about twice the memory".
- Seen: the peak (VmHWM) goes from 1,062 MB to 3,176 MB. The memory is given back afterwards.

### For the owner to decide

1. **A sound ZIP has its whole directory doubly claimed,** if it's described as a run of parts whose
   last has an offset to a list of the directory's parts. In small, that's
   `last: offset u8 -> P[1], ps: P[2]` with `record P { x: u8 }`, on `02 0a 0b`, which has 1 such
   byte. With `-> P` for the offset's list, the ZIP has none. NOTES.md says that "any other overlap
   is doubly claimed", but also that the same type at the same place is one field. Should a list
   that's a slice of another share its items?
2. **An offset doesn't always start the count of nesting again,** as NOTES.md says it does. The layout
   is `a: offset u16 -> N, b: offset u16 -> N`, with
   `record N { more: u8, next: match more { 0: text[0], else: N } }`. The file is the offsets 4 and
   904, then 1,200 ones and a zero. `b` leads to only 301 levels, but it shares the field that `a`
   found too deep, and 202 bytes are unexplained. With the two offsets swapped, all are explained,
   and nothing is flagged.
3. **A search doesn't find the hexadecimal that's shown beside a negative integer.** With `a: i32` on
   `ff ff ff ff`, the Value line is `-1  (0xffffffff)`, and a search for `0xffffffff` says "Not found".
