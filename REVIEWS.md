# Reviews

## 2027-01-07, at 1f1a59d

I read the code and its claims, and drove the built program in a terminal. I tried:
- Reloading through links that were pointed elsewhere, folders that were replaced, a pipe, a folder,
  an emptied file, and layouts with CRLF, control bytes or mistakes too long for the screen.
- The extreme integers and floats, odd text, screens down to 1×1, a million problems and a 4 GiB file.
- 220,000 random layouts, each with a file of up to 200 bytes, and 870 sessions of random keys and
  reloads. These looked only for a crash or a hang, and found neither.

I found nothing wrong with reloading. There are two bugs elsewhere, and the second is slight.

### Bugs

**1. A sound file with no overlap is flagged, and its data is called unexplained.** It has six boxes,
each inside the last, and an index that lists them from the inside out. That's the order of a writer
that indexes each box as it closes it.

    n: u32
    index: (offset u32 -> Box)[n]
    names: (offset u32 -> cstring)[3]
    record Box { len: u32, kind: u8, body: sized[len] match kind { 1: Box[*], else: bytes[*] } }

This Python writes the file:

    from struct import pack
    size = 2 << 20
    boxes = b"".join(pack("<IB", size + 5 * (5 - i), i < 5) for i in range(6)) + bytes(size)
    end = 40 + len(boxes)
    head = pack("<10I", 6, 65, 60, 55, 50, 45, 40, end, end + 2, end + 4)
    open("nested.bin", "wb").write(head + boxes + b"a\0b\0c\0")

- Right: no problems, and all 2,097,228 bytes explained. Every count and offset is sound, and no byte
  belongs to two fields. With the index in the order 40, 45, … 65, that's what the viewer shows.
  The targets do add up to more than NOTES.md's budget, but NOTES.md says that "only heavy overlaps
  reach that", and that the same type at the same place is one field.
- Seen: 4 problems. `index[5]` and the three `names` aren't followed, and 11 bytes are unexplained,
  among them "a", "b" and "c". The flag says "not followed: offsets have already claimed the file
  several times over", while the map says "0 doubly claimed".

**2. A search can match an integer field that has a different value.** The layout is
`pad: u8, gold: u16`, on `ff e2 04`. Search for `1250.0000000000001`.

- Right: "Not found", as for `1250.001`. NOTES.md says that an integer field has to match exactly.
- Seen: the cursor goes to `gold`, 1250. Likewise, `1e-400` finds a `u8` that holds 0.

### For the owner to decide

The first three are gaps that NOTES.md or README.md names.

1. **A damaged count that isn't quite wild can still take 50 times the file's size in memory.** The
   layout is `n: u32, items: Item[n], rest: bytes[*]`, with
   `record Item { a: u8, b: u8, c: u16, d: u32 }`, on a file of 64 MiB. With `n` at 3 it takes 139 MB,
   and at 0x10000003, which is wild, 153 MB. At 0x01000003, one bit away from 3, the items also run
   past the end, and it takes 3,354 MB and 4.6 s. At that rate a file of 512 MiB would need 27 GB,
   which I didn't run. Rule 3 forbids shortening this list, and rule 6 forbids a crash. Which wins?
2. **One wrong number that fits in the file hides sound data, and isn't flagged itself.** The layout
   is `width: u32, rows: (offset u32 -> bytes[width])[100], player: offset u32 -> Player`, on a file
   of 40 KB. Change `width` from 4 to 0x8004. There are 64 problems, all "not followed", and the
   viewer opens at `rows[37]`. `player` is sound, but can't be followed, and a search for a field of
   Player says "Not found".
3. **Two descriptions that agree can be called doubly claimed.** `p: offset u8 -> u16[3],
   w: (sized[2] u16)[3]`, on `01 01 00 02 00 03 00`, has 6 such bytes.
   `p: offset u8 -> offset u8 -> text[n], at: offset u8 -> text[n], n: u8`, on `01 03 02 61 62`, has 1.
4. **A search for `NaN` or `Infinity` doesn't find a float that's shown as just that.** With
   `x: f32, y: f32` on `00 00 c0 7f 00 00 80 7f`, both say "Not found", since a word is sought as
   text. Someone who's hunting for a NaN in a bad save would conclude that there's none.
5. **A search for `0` is slow where the explained bytes are zeros,** as in a disk image under
   `bytes[*]`. The screen is frozen for 22 s with 1 GiB, and for 70 s with 4 GiB. That file opens in
   5 s, and a search for text crosses it in under 1 s.
