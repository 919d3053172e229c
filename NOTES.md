# Notes

## Rules that must always hold
1. Every shape stays paired with its own attribute row, including empty shapes, and no row gets a shape that wasn't delivered for it. If the pairing is in doubt, nothing is written. Apart from damage that leaves no sign, there are two exceptions:
   - Records that count from 0 have lost their first, and zeros of just its size follow the rest. That reads as a set whose last shape was wiped.
   - Records of one size have changed places, and the index still follows the file. They're renumbered.
2. Coordinates are never moved, added or dropped. A ring comes out as it went in, or backwards.
3. Outlines run clockwise and holes counterclockwise, and an island inside a lake is land.
4. Rings that cross are reported, and no repair is guessed at.
5. Nothing changes without being reported, so a sound set comes out byte for byte as it went in.
6. The three files that are written agree with each other, so a second run finds nothing more to fix. It reports a wiped shape again.
7. A record is never left out in favor of one that comes earlier in the file, and a set that was edited in place, and has its own index, comes back with just its latest shapes. The exception is a set in which what an edit left behind reads as a record with no row's number. It's refused, since that could be a shape that has lost its row.
8. With `--hold`, every delivered shape is in exactly one of the two sets. A check of the passed set finds no fault, so a wiped shape never passes. A check of the held set finds nothing to fix, and just the faults that were reported, under its own numbers. The exception is a held set that takes another type than the file's, as README.md says.
9. If any of the set's files changes while the set is being read, the run exits with 2 and writes nothing.
10. The new folder appears whole or not at all, with both sets if there are two. A run that's refused, or can't write its set, leaves the folder as it was. If the disk fails just after the new set has taken its place, the set stays, and the run exits with 2. A run that replaced a folder then says so.
11. The delivered files are never touched. A folder is only replaced with `--replace`, and only if all that it holds is this set's, by README.md's list, and none of that is a delivered file. It then holds just what the run would have written into a new one.

## Other rules

### Rings and shapes
- A ring is a hole if an odd number of its own shape's rings are around it. Different shapes aren't compared with each other.
- Rings may touch each other or themselves at points, and may repeat a point. Sharing a stretch of line, doubling back, being open or having fewer than three corners is reported like a crossing.
- An open ring is never closed. Only x and y have to close, so a last z or measure may differ from the first.
- No ring is turned in a shape that has a faulty ring, but its box and its length are still corrected. Each pair of rings gets one line, which names one edge.
- A shape that can't be read, is of another type, has an x, y or z that isn't finite, or seems wiped is copied as it is and keeps its row. The file's box may then grow, but doesn't shrink.
- In the rule for wiped points, -0 counts as 0, a ring's last point and its first aren't in a row, and a box with a side that isn't a number leaves out (0, 0). If the shape can't be read for another reason too, that one is given.
- Empty shapes are no part of the file's box, and "no data" measures are no part of a range.
- Zeros at the end of a record are trimmed as padding, unless they could be an open ring's last point or a wiped polygon. They could be that if the shape has no points, and its record has room for a triangle.

### Finding the records
- Any of the records' lengths and numbers may be wrong at once. But an empty shape with the wrong length is only found by the index, or by its own and its neighbors' numbers. Otherwise the set is refused, or that shape is reported as unreadable.
- A record that only the index shows, with no right length, polygon's type or number in sequence, may be made up from padding or measures. It's believed only in the case below. Otherwise the index is rebuilt if the geometry's own lengths account for all of its bytes, and the set is refused if they don't.
  - The index has one entry for each record, with its offset, and its true or stated length. The record reaches just to the next, or to the file's end.
  - If it's an empty shape, it isn't among measures that are all 0, which the polygon before it counts in its length.
  - If it isn't, as when a polygon was wiped, it's among no measures that are counted in that way, and the other records are numbered in order, from 1 or from a first one's 0. One that's numbered 0 is passed over.
- Bytes after a PolygonZ or PolygonM that are just as many as its measures would take are kept as its measures, whatever its length says. But if the index leaves them out too, their range has to be right, and they can't repeat a level shape's height or a PolygonM's last point, as what's left by an edit does. Otherwise they count as bytes outside any record.

### Pairing them with rows
- If a file was edited in place, the index is followed when it leads each row to a record with that row's number, and every record has some row's number. The records that it replaced, and bytes outside any record, are reported and left out.
- Otherwise rows get the records in the file's order, and that order is in doubt in just these cases:
  - There are more records than rows, or fewer. Nothing says which is the odd one out, so the set is always refused.
  - A record has another row's number, and the index doesn't follow the file exactly. Numbers that all count from 0 don't count.
  - An index entry and a record's number agree that the record belongs somewhere else.
  - An entry leads to another row's record, in an index with one entry for each row, or the entries are out of order, in an index of any length. An entry is passed over if it leads nowhere, or to a record whose own entry leads there too.
- If the order isn't in doubt, records that are numbered out of order are renumbered, such as 101, 103 and 102.
- Equal counts can be chance, so the pairing is also in doubt in these cases:
  - The table's row count had to be corrected, and the index or a record's number speaks of more shapes. Or the table has lost rows, and the geometry has lost bytes.
  - The records aren't numbered in order or come after what reads as an empty shape numbered 0, the index doesn't match them exactly, and some bytes of the geometry aren't accounted for by a shape's counts. If the table has lost rows, the numbers aren't enough, and the records' lengths have to be right too.
- If the geometry is cut short, and an index that's otherwise right leads a row into the lost part, the set is refused. The record that's left for that row is an older copy.
- If a record that would be left out lies later in the file than the one that's kept for its number, the set is refused, even if the two are alike. The lowest such shape is named.
  - That includes a record among the bytes outside any other, if its length agrees with its counts or reaches just to the next record or the file's end, or if it's a polygon that's cut off in a part of the file that the header still counts.
  - It doesn't include bytes that only spell a row's number, with neither a right length nor a shape after it, as what an edit left behind can. So a later record that's damaged in both ways may be left out with them.
- An index that lists a missing edit, by README.md's rule, is refused whatever lengths its entries give. The lowest such shape is named.
- A refusal gives the number of shapes only if it's sure, and otherwise says that the geometry is too damaged. It's sure in these cases:
  - The index has entries that start within the geometry, and each of those leads to its own row's number.
  - Each record has a right length, a polygon's type or an empty shape, and fewer than 12 bytes come before the first. Each shape is followed by nothing but zeros, unless every length is right, and either fewer than 12 bytes follow or the next record has the next number. Measures only count as a shape's if their range is right.
- A run that has several reasons to stop gives the first of these:
  1. The geometry's header, or else the table, can't be read.
  2. The order is in doubt: by the count, then by the numbers, then by the index.
  3. The equal counts may be chance.
  4. The geometry is cut short, and has only an older copy of a shape.
  5. A record may be made up.
  6. A shape has a later record.
  7. The index lists a missing edit.
  8. With `--hold`, the table has an unrepaired fault. That's so even if no shape would be held.
  9. The folder holds files that aren't this set's.
  10. The folder holds the delivered files.

### The table
- One wrong number in the table's header (row count, header length or row length) is corrected if the fields then add up to a row, and the rows fill the file exactly. The values in the rows aren't checked.
- If the rows are longer than the flag and the fields add up to, one note says by how much, before any lines about single rows. A table with no rows gets no note.
- Anything may follow the table's end mark, unless a row is marked neither as live nor as deleted. Then only zeros may, or more marks if one is inside the last row, or the set is refused.
- A table whose end mark is inside a row, by README.md's rule, is copied as it is.
- A row that's marked as deleted stays, and so does its shape. It gets a note.

### Holding back
- The passed set and the held set each have their own box. A held shape that can't be read could be anywhere, so the held set then has the whole set's box.
- Each of the two tables ends with whatever followed the delivered rows. If the table's own last row would be taken to have the end mark in it, a real one is put after that row, so that rule 8 holds. If the row's very last byte is 26, a 4 follows that mark.
- In faults.csv, a crossing's x and y are each the nearest that a coordinate can be to the true value. For a shared stretch, the point is the westernmost that the named edge shares with that ring, or the southernmost if the edge runs north.

### Files and folders
- The other files' extensions may be in lower case or in capitals. The case of the geometry's comes first, and if there's both a plots.shp and a plots.SHP, each keeps to its own.
- For `--replace`, all of a name but its extension has to match exactly, as do `held` and faults.csv. The geometry's own name always counts, such as plots.Shp, since it's written under that name.
- `--out` can't be a link.
- A folder holds the delivered files if any of the set's files lies in it, even by way of a link. A second hard link there doesn't count, since the delivered file stays as it is.
- If two runs write one folder at once, one may exit with 2 and say that it's busy.
- A change to any file that `--replace` counts as the set's stops a run that's reading it, even if the run has no use for that file. So does a new owner, mode or hard link.
