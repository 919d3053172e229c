# Notes

## Open questions
- Rule 19 can't be kept where the damage leaves no sign, or where an earlier rule says how to read it. Should any of these be refused, though sets that can be repaired today would be too?
  - Records that count from 0 have lost their first, and zeros of just its size follow the rest. That reads as a set whose last shape was wiped.
  - Records of one size have changed places, and the index still follows the file. They're renumbered.

## Rules that must always hold
1. Every shape stays paired with its own attribute row, including empty shapes. If the pairing is in doubt, nothing is written.
2. Coordinates are never moved, added or dropped. A ring comes out as it went in, or backwards.
3. Outlines run clockwise and holes counterclockwise, and an island inside a lake is land.
4. Rings that cross are reported, and no repair is guessed at.
5. The three files that are written agree with each other, so a second run finds nothing more to fix.
6. Nothing changes without being reported, so a sound set comes out byte for byte as it went in.
7. The delivered files are never touched, and the new set appears whole or not at all.
8. A record is never left out in favor of one that comes earlier in the file.
9. A set that was edited in place, and has its own index, comes back with just its latest shapes. The exception is a set in which what an edit left behind reads as a record with no row's number. It's refused, since that could be a shape that has lost its row.
10. With `--hold`, every delivered shape is in exactly one of the two sets, with its own row, and the two appear together or not at all.
11. A check of the passed set finds no fault.
12. A check of the held set finds nothing to fix, and just the faults that were reported, under its own numbers. The exception is when the only polygons to hold are of another type than the file's. The held set then takes the first one's type, and its shapes are repaired and checked as that type, so only the report and faults.csv may name that fault.
13. After a run that replaces a folder, it holds just what that run would have written into a new one.
14. A run that's refused, or can't write its set, leaves the folder as it was. If the disk fails just after the new set has taken its place, the set stays, and the run exits with 2. A run that replaced a folder then says so.
15. Without `--replace`, nothing is ever replaced.
16. A folder is only replaced if all that it holds is this set's. That means ordinary files with the set's name and an extension that the program writes or copies, or .sbn, .sbx or .qix, and a folder `held` with only such files and faults.csv. One that holds the delivered files is never replaced.
17. A shape that's reported as wiped is reported again by the next run, and `--hold` never passes it.
18. If any of the set's files changes while the set is being read, the run exits with 2 and writes nothing.
19. No row gets a shape that wasn't delivered for it.

## Other rules
- A ring is a hole if an odd number of its own shape's rings are around it. Different shapes aren't compared with each other.
- Rings keep their order within a shape, so a hole isn't moved to follow its outline.
- Rings may touch each other or themselves at points, and may repeat a point. Sharing a stretch of line, doubling back, being open or having fewer than three corners is reported like a crossing.
- An open ring is never closed. Only x and y have to close, so a last z or measure may differ from the first.
- No ring is turned in a shape that has a faulty ring.
- A shape with such a fault still has its box and its length corrected. Each pair of rings gets one line, which names one edge.
- A shape that can't be read, is of another type, has an x, y or z that isn't finite, or seems wiped is copied as it is and keeps its row. The file's box may then grow, but doesn't shrink.
- In the rule for wiped points, -0 counts as 0, a ring's last point and its first aren't in a row, and a box with a side that isn't a number leaves out (0, 0). If the shape can't be read for another reason too, that one is given.
- Empty shapes are no part of the file's box, and "no data" measures are no part of a range.
- If a file was edited in place, the index is followed when it leads each row to a record with that row's number, and every record has some row's number. The records that it replaced, and bytes outside any record, are reported and left out.
- Otherwise rows get the records in the file's order, and that order is in doubt in just these cases:
  - There are more records than rows, or fewer. Nothing says which is the odd one out, so the set is always refused.
  - A record has another row's number, and the index doesn't follow the file exactly. Numbers that all count from 0 don't count.
  - An index entry and a record's number agree that the record belongs somewhere else.
  - An entry leads to another row's record, in an index with one entry for each row, or the entries are out of order, in an index of any length. An entry is passed over if it leads nowhere, or to a record whose own entry leads there too.
- A refusal gives the number of shapes only if it's sure, and otherwise says that the geometry is too damaged. It's sure in these cases:
  - The index has entries that start within the geometry, and each of those leads to its own row's number.
  - Each record has a right length, a polygon's type or an empty shape, and fewer than 12 bytes come before the first. Each shape is followed by nothing but zeros, unless every length is right, and either fewer than 12 bytes follow or the next record has the next number. Measures only count as a shape's if their range is right.
- If the order isn't in doubt, records that are numbered out of order are renumbered. So they are if the index follows the file, or if no row has their numbers, such as 101, 103 and 102.
- Equal counts can be chance, so the pairing is also in doubt in these cases:
  - The table's row count had to be corrected, and the index or a record's number speaks of more shapes. Or the table has lost rows, and the geometry has lost bytes.
  - The records aren't numbered in order or come after what reads as an empty shape numbered 0, the index doesn't match them exactly, and some bytes of the geometry aren't accounted for by a shape's counts. If the table has lost rows, the numbers aren't enough, and the records' lengths have to be right too.
- If the geometry is cut short, and an index that's otherwise right leads a row into the lost part, the set is refused. The record that's left for that row is an older copy.
- If a record that would be left out lies later in the file than the one that's kept for its number, the set is refused, even if the two are alike. The lowest such shape is named. Any other reason to refuse the set comes first, except the next rule's.
  - That includes a record among the bytes outside any other, if its length agrees with its counts or reaches just to the next record or the file's end, or if it's a polygon that's cut off in a part of the file that the header still counts.
  - It doesn't include bytes that only spell a row's number, with neither a right length nor a shape after it, as what an edit left behind can. So a later record that's damaged in both ways may be left out with them.
- A set is refused if its index has one entry for each row, some entry starts exactly where the geometry ends, and every entry that starts before that leads to its own row's record, whatever length it gives. The lowest such shape is named, and any other reason to refuse the set comes first.
- Any of the records' lengths and numbers may be wrong at once. But an empty shape with the wrong length is only found by the index, or by its own and its neighbors' numbers. Otherwise the set is refused, or that shape is reported as unreadable.
- A record that only the index shows, with no right length, polygon's type or number in sequence, may be made up from padding or measures. It's believed only in the case below. Otherwise the index is rebuilt if the geometry's own lengths account for all of its bytes, and the set is refused if they don't.
  - The index has one entry for each record, with its offset, and its true or stated length. The record reaches just to the next, or to the file's end.
  - If it's an empty shape, it isn't among measures that are all 0, which the polygon before it counts in its length.
  - If it isn't, as when a polygon was wiped, it's among no measures that are counted in that way, and the other records are numbered in order, from 1 or from a first one's 0. One that's numbered 0 is passed over.
- A record that's shorter than its length says just has its length corrected, if what's left is a whole shape.
- Bytes after a PolygonZ or PolygonM that are just as many as its measures would take are kept as its measures, whatever its length says. But if the index leaves them out too, their range has to be right, and they can't repeat a level shape's height or a PolygonM's last point, as what's left by an edit does. Otherwise they count as bytes outside any record.
- Zeros at the end of a record are trimmed as padding, unless they could be an open ring's last point or a wiped polygon. They could be that if the shape has no points, and its record has room for a triangle.
- One wrong number in the table's header (row count, header length or row length) is corrected if the fields then add up to a row, and the rows fill the file exactly. The values in the rows aren't checked.
- If the rows are longer than the flag and the fields add up to, one note says by how much, before any lines about single rows. The table and the exit code stay as they are, and a table with no rows gets no note.
- Anything may follow the table's end mark, unless a row is marked neither as live nor as deleted. Then only zeros may, or more marks if one is inside the last row, or the set is refused.
- A table whose end mark is inside a row, by README.md's rule, is reported as unrepaired, and copied. That comes before correcting a header length that's one too large.
- A row that's marked as deleted stays, and so does its shape. It gets a note, which doesn't affect the exit code.
- Files beside the set that README.md doesn't list are neither copied nor named in the report.
- The other files' extensions may be in lower case or in capitals. The case of the geometry's comes first, and if there's both a plots.shp and a plots.SHP, each keeps to its own.
- With `--hold`, a set whose table has an unrepaired fault is refused, even if no shape would be held. Any other reason to refuse it comes first.
- The passed set and the held set each have their own box. A held shape that can't be read could be anywhere, so the held set then has the whole set's box.
- Each of the two tables ends with whatever followed the delivered rows. If the table's own last row would be taken to have the end mark in it, a real one is put after that row, so that rules 11 and 12 hold. If the row's very last byte is 26, a 4 follows that mark.
- In faults.csv, a crossing's x and y are each the nearest that a coordinate can be to the true value. For a shared stretch, the point is the westernmost that the named edge shares with that ring, or the southernmost if the edge runs north.
- For `--replace`, an extension is all in lower case or all in capitals, and the rest of a name has to match exactly, as do `held` and faults.csv. The geometry's own name always counts, such as plots.Shp, since it's written under that name.
- A link in the folder isn't an ordinary file, wherever it leads, and `--out` can't itself be a link.
- A folder holds the delivered files if any of the set's files lies in it, even by way of a link. A second hard link there doesn't count, since the delivered file stays as it is.
- Any reason to refuse the set comes before one not to replace the folder. Of those, files that aren't this set's come first.
- If two runs write one folder at once, one may exit with 2 and say that it's busy.
- A change to any file that rule 16 counts as the set's stops a run that's reading it, even if the run has no use for that file. So does a new owner, mode or hard link.
