# Notes

## Open questions
- **Are two offsets to one record a double claim?** Decided no: the same type at the same place is
  one field, however many offsets lead to it. Any other overlap is doubly claimed.
- **Is a circle of offsets a fault?** Decided that it's flagged, unless the layout says that it's
  meant, as a ring or a link to a parent is.
- **What's shown of a list whose count runs past the end?** Decided on the items that fit, which
  suits a truncated file. If the count itself is wrong, the last of them are other data, misread.

## Rules that must always hold
1. An integer is shown exactly, in the size, sign and byte order that I declared.
2. A count or an offset that runs past the end of the file is flagged at that field.
3. Whatever was decoded before the damage stays viewable.
4. Circular offsets never hang the viewer.
5. The map tells the truth: a byte is unexplained if no field claims it, explained if one does, and
   doubly claimed if more do. Zooming out never hides a bad byte.
6. No file and no key crashes the viewer, or moves the cursor off the file.
7. My files are never changed.
