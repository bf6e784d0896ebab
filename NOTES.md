# Notes

## Rules that must always hold
1. An integer is shown exactly, in the size, sign and byte order that I declared.
2. A count or an offset that runs past the end of the file is flagged at that field.
3. Whatever was decoded before the damage stays viewable. With a wild count the damage is at the
   count, and the items beyond the limit come after it. A list whose count isn't wild is never
   shortened by the limit.
4. No offsets, circular or overlapping, hang the viewer.
5. The map tells the truth: a byte is unexplained if no field claims it, explained if one does, and
   doubly claimed if more do. Zooming out never hides a bad byte.
6. No file and no key crashes the viewer, or moves the cursor off the file. Memory can still run
   out, since rule 3 holds whatever memory it takes.
7. My files are never changed.
8. How a count is spelled never changes which fields are one, and so which bytes are doubly claimed,
   apart from the rules below that tell a name from a number.
9. Every row of the map that holds a flag shows it without color, wherever the cursor is.
10. No field inside a window claims a byte outside it, except behind an offset.
11. After a window that fits, the next field starts exactly N bytes on, whatever bytes it holds,
    unless they nest too deeply.
12. A choice is read as the case that equals its tag, or as `else` if none does. Otherwise there's a
    flag.
13. After a reload, the bytes, fields, flags and map are exactly those of a fresh start on the same
    two files.
14. A reload that fails changes nothing but the message.
15. One count raised past the end hides no sound data that doesn't depend on it, short of a limit
    that README.md gives.
16. A sound file with no doubly claimed byte has every offset followed, in whatever order they come.
    The exception is lists of windows that hold nothing and lie over one another, as in
    `(offset u32 -> (sized[1] text[0])[*])[*]`. They claim no byte, but could take hours to read.
    Rule 4 outranks this one, so they can spend the budget.

## Other rules

### Layouts
- A choice may have only an `else`, and may have a label that its tag could never equal, such as 300
  for a `u8`. In a quoted label, a backslash that doesn't begin `\xNN` is a mistake.
- A list ends at the first item that takes no bytes, since the rest would be the same. If that's its
  first, it's shown as empty.
- An offset may point at the very end of the file if its target is empty.
- A field may be inside 999 records and lists, with the top level as one. The next one in is flagged
  as nested too deeply. An offset starts the count again, so a chain may be of any length. But one
  that leads to a field that was already found too deep shares that field, damage and all.
- A window or a choice adds nothing to the depth of nesting, or to a wild list's tally of fields.
  One that can't be read is shown as a field with no bytes.

### Sharing
- The same type at the same place is one field, however many offsets lead to it. It has the path,
  the written type and the enclosing records by which it was first reached. Any other overlap is
  doubly claimed, and that includes the items of a list that's a slice of another.
- Two types are the same if their counts come to the same, by a name, a number or arithmetic, and
  all else agrees:
  - `[*]` matches only `[*]`, and a count that's negative, too large or not yet read matches
    nothing. So in `at: offset u8 -> text[n], n: u8`, an offset that points at `at` itself claims it
    twice.
  - `text` isn't `bytes`, and records with different names differ.
  - A list of windows or choices isn't a plain list, so `(sized[2] u16)[3]` isn't `u16[3]`. Two
    offsets differ if only one leads to a window or a choice, though their targets are one field.
- A window's end makes two fields of one if their parts, their bytes or their damage would differ.
  So a record whose string is too long for both the window and the file is one field, and its flag
  names the end that was met first.

### Damage and flags
- Damage ends the records and lists that it's in, as far as the nearest window that fits. Offsets
  that were read before it are still followed, within README.md's limits, and damage behind an
  offset doesn't stop the record that holds the offset.
- A field that's cut off claims the bytes that it has, but shows no value. A list whose count runs
  past the end shows the items that fit, of which the last are misread if the count itself is wrong.
- The viewer can't know which number is the wrong one, so it flags each that's involved: a string's
  length, the count of every list around it, every field in a count's arithmetic, and the offset
  whose target runs past the end. For a shared field, that's the counts and offsets of all who share
  it.
- Flags with the same words at the same field are one problem, which is shown and counted once.
- In a window that runs past the end, a flag names the end that was really met: the file's, or that
  of the window around it. If the window is flagged itself and holds a record or a list, the `!` is
  at its first byte, `p` leads to the flag, and the fields inside keep their own colors and values.
- A circle of offsets is flagged, unless the layout says that it's meant. Circles that run through
  the same fields may share one flag.

### Wild counts
- A string whose length is wild claims no bytes. A list that stops at the limit for a wild count is
  damaged. Its count's flag says how many items are shown, and no item is flagged for being the
  last. The flags of the lists around it say how many of their own items fit.
- The limit behind a wild list's offsets also stops the offsets in their targets, and sharing the
  list or its items doesn't lift it. A field that was read already doesn't count toward it, since it
  takes no more memory. An offset that's left names the outermost wild list that it's in or behind,
  but a null one isn't flagged, and one that points outside the file is flagged for that.
- A count that's only numbers *confirms* an equal, wild count for that kind of string, list or
  window at that place, as `sized[1500000] u8[*]` does for `sized[n] u8[*]`. The count is still
  flagged, but the field is read to the end of the file or its window, with neither limit. A count
  that isn't confirmed leaves bytes unread that a number would claim, so an overlap there doesn't
  show.

### Following offsets
- In README.md's budgets, each offset counts as one byte, as does a window that holds nothing. A
  damaged field counts as all the bytes that it spans, and as 64 KiB more if it's nested too deeply.
  One that stops at the limit for a wild count counts as reaching the end of the file or its window.
- Offsets of a written type that has led to damage wait for the sound ones, and come before those in
  a damaged record or list. Each of those is followed with all that's sound behind it. Where damaged
  lists nest, an offset's turn goes by the furthest item that any of them has reached. So a count's
  spelling can decide which offsets go unfollowed, in a damaged file that spends their budget.

### The screen and searches
- At the start, a mistake in the layout is reported with its line and column, and the program exits
  with 1, as it does if a file can't be read.
- The viewer opens at the first problem, passing over an offset that's flagged only because its
  target is cut off or wasn't followed, if there's any other.
- On the map, a cell with a gap or a double claim keeps its symbol, and a flag only colors it.
- Searches, `u` and `d` go round the end of the file. Text is matched with its case. In unexplained
  bytes an integer is sought in both byte orders, in the smallest of 1, 2, 4 and 8 bytes that holds
  it.
- A float field matches a number that rounds to it, and `0` finds both zeros, though the negative
  one is shown as `-0`.
- An integer field has to match exactly, and hexadecimal is a value and not bits, so `0xffffffff`
  doesn't find an `i32` of -1. A number with a point or an exponent is first rounded to an `f64`, so
  `1250.0000000000001` finds 1250. Such a number finds no integer of 2^53 or more.

### Reloading
- Only `r` reloads, and only on the bytes or the map. It isn't a jump. Afterwards the cursor, and
  each place that `b` goes back to, is on the field that `g` would show there now, and the list of
  problems opens at its first. An earlier jump that's now beyond the end keeps its address, in case
  the file grows again, and until it does, `b` goes to the last byte.
- A reload that fails says why until the next key. The path follows the reason only if both fit on
  the bottom line. A reason that's wider than the screen wraps over the lines about the field.
