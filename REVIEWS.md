# Reviews

## 2027-01-08, at 7b89012
One bug was found. Everything below was seen in the built program.

### Bug: a delivery that's copied over during a run gives shapes the wrong rows, with exit 0
**Input.** `old` and `new` each hold a sound plots.shp, .shx, .dbf and .prj. They have the same 500,000 squares and rows, but `new` has both in the opposite order, and another .prj. A correction arrives by `cp` while a run is reading:

    cp -r old in
    shprepair in/plots.shp --out out &
    sleep 0.1; cp new/* in/

**The right answer** is exit 2 with nothing written, or else one whole set. NOTES.md says that a run exits with 2 if its geometry is replaced before all of its files have been read, and rule 1 says that every shape keeps its own row. With `mv` in place of `cp`, it did exit with 2, in all 29 runs.

**What it did.** It printed `0 fixed, 0 unrepaired`, exited with 0, and wrote a mix of the two sets:
- With the copy begun from 5 to 400 ms into the run, `out` had the old geometry and table with the new .prj in 25 of 29 runs. So the coordinates had another set's projection.
- With the copy timed to meet the table's read, `out` had the old geometry and the new table, so every shape had another's row. That happened in 1 of 60 runs with the copy begun in the first 65 ms. It happened in 10 of 10 that were paused (SIGSTOP) while they had plots.dbf open, and continued after the whole copy.

### For the owner to decide
README.md or NOTES.md names most of these. Each could hurt a user.

A row gets another's shape or values, with exit 0:
1. Of three records of one size, the first two have changed places, and are numbered 2, 1, 3. They're renumbered, since the index still follows the file. Among shapes of one size, such as a grid's cells, it would do so in any order.
2. Of three records of one size, the second is lost, and 12 zeros pad the file. Row 2 gets the record numbered 3, and row 3 gets an empty shape. README.md says that nothing shows a loss with a gain, but here the numbers and the index's last length both do.
3. A table with no end mark has lost a byte of its last row, and is padded with zeros. It's called sound.

An edited shape gets its old boundary back, with exit 0:

4. The index is newer than the geometry, and the shape shrank, grew twice, or was the last and grew in place. Only the index is reported as fixed.
5. The geometry is cut off just where the shape's new record began, and the index is missing or older. The header still counts the lost bytes, but its length is just corrected.
6. The index is older, and the first 12 bytes of the shape's new record are wiped. The record is left out as "184 bytes outside any record".

Measures change, with exit 0:

7. A record that's cut off just before its measures loses them, and measures that an edit took off come back. With an older index, about 2% of the edited sets that were written had a shape with leftovers as its measures.

The folder:

8. No page says that an existing folder loses its group and some of its permissions. An empty one that was made for a team (2770, group staff) came back as 750 in the user's own group, with no warning, even without `--replace`. With `--replace`, the same folder gives exit 2 and "access is denied", empty or not, though README.md says that the option works on an empty folder.
9. A file that was saved in the folder late in a `--replace` run was deleted, with exit 0, in 2 of 60 tries.
10. Only names say whose a folder is. So `--replace` also deletes another delivery that's called plots, or a held set that someone has been correcting by hand.

Others:

11. A PolygonZ that's held from among Polygons makes a held set that a check calls sound.
12. A table whose field has become narrower gets a note, and exit 0.
13. Beside plots.shp, a plots.SHP.xml or a plots.qpj is left behind without a word.
14. A ring that goes around one square 20,000 times (1.6 MB) was stopped after 100 s. No real delivery is likely to have one.

### Also tried, with no bug
- 63,000 shapes on small grids, full of touching and nested rings, against a separate exact model. Each was also tried at a survey's coordinates, at the smallest and largest floats, and with negative zeros.
- 170,000 sets of all three types with up to three kinds of damage: no crash, nothing for a second run to fix, and rules 10 to 12 held with `--hold --replace`. In 10, a row got another's polygon. The four that were looked at had both lost and gained bytes, as in 2 above.
- 170,000 sets that were edited in place, each with its own index and an older one. None was refused with its own, and no row got an older shape.
- `--replace` with links, `.`, `..` and trailing slashes, a delivery inside the folder, odd and non-UTF-8 names, 40 kills, two writers at once, and up to four replacements of a folder that was being read.
- An empty set, a set that's all held, and a Visual FoxPro table.
- A traced raster of 93,000 rings in one shape, a million empty shapes, and 300,000 records half wiped or shifted. None took over 2 s. A 4 GiB file and a failing disk weren't tried.

## 2027-01-08, a second look, at 3877b01
Four more bugs were found, in the built program. The code hasn't changed since the review above, so its bug and its list still stand.

### Bug 1: a table whose values have shifted is called sound if it ends in more than one end mark
**Input.** Three sound squares, and a table with two numeric fields of width 6, ID and AREA. Its rows are (1, 150000), (2, 250000) and (3, 350000). It ends in two end marks (0x1a), as a file that was padded with them does. Take out byte 99, counting from 0, which is a blank in row 1's ID.

**The right answer** is `unrepaired: table: its end mark is inside a row, …` and exit 1, or exit 3 with `--hold`. That's what it gives with one end mark. NOTES.md says that anything may follow the mark, and that a table whose mark is inside a row is reported. README.md says that a table which has lost a part of a row isn't called sound if it has an end mark.

**What it did.** It printed `0 fixed, 0 unrepaired` and exited with 0, and `--hold` passed all three shapes. The written rows read as (11, 50000), (22, 50000) and (33, 50000 with an end mark). It did the same with 101 marks, and when no byte was lost but the header's length was 98 for 97.

### Bug 2: a wrong index makes up a shape, so a row that has none is accepted
**Input.** Two sound PolygonZ sets, in which every z is 5 and every measure is 0:
- A has one shape, with the ring (0, 0), (0, 2), (1, 3), (2, 2), (2, 0), (0, 0).
- B has two: the ring (0, 0), (1, 3), (2, 0), (0, 0), and an empty shape.

Deliver A's geometry with B's index and table, as when only some of the files are resent.

**The right answer** is exit 3, with `the geometry has 1 shape, but the table has 2 rows`, as it says if the index is taken away. NOTES.md says that a set with fewer records than rows is always refused.

**What it did.** It exited with 0, and wrote two shapes. Shape 1 had lost its measures, and row 2 had an empty shape that isn't in the geometry:

    fixed: geometry: it has 52 bytes outside any record
    fixed: shape 1: it has 208 bytes, but its record says 272
    fixed: shape 2: its record is numbered 0
    fixed: shape 2: it has 4 bytes, but its record says 0
    4 fixed, 0 unrepaired

With A's own table and B's index, it refuses the set because `the geometry has 2 shapes`, though it has one, and README.md says that such an index is rebuilt. Both happen with 1,000 squares in front, too. It's rare: 40 of 52,488 such pairs of small PolygonZ or PolygonM sets were accepted, all with measures of 0.

### Bug 3: a table's header length isn't corrected if it's one too large and the rows begin with a number
**Input.** Bug 1's table, whole and with one end mark, but with a header length of 98 for 97.

**The right answer** is `fixed: table: its header length is 97, but its header says 98`, and exit 0. NOTES.md says that one wrong number is corrected if the fields then add up to a row and the rows fill the file exactly, and they do. It does correct 99, and 98 if there's no end mark.

**What it did.** It said that the end mark is inside a row, exited with 1, and wrote the table uncorrected, so the values read as in bug 1. `--hold` refused the set. A table of one row whose row length is one too large isn't corrected either.

### Bug 4: a report that can't be written is lost without a word
**Input.** A set with a ring that crosses itself, and a full disk for the report:

    shprepair plots.shp --out out > /dev/full

**The right answer** is a message on standard error and exit 2, which README.md gives for a file that couldn't be written. Without `--hold`, only the report says which shapes are still faulty.

**What it did.** It wrote the set, printed nothing on standard error, and exited with 1, just as if the report had been saved. A check does the same. A run that would have exited with 0 does give a message, but exits with 101, which README.md doesn't list.

### For the owner to decide
1. Wiped coordinates can pass as a wrong box. One 512-byte block was zeroed in a ring of 2,000 corners around (500000, 4000000), so the ring reached out to (0, 0). For 31 of its 61 blocks, the run only "fixed" the boxes to match, and exited with 0, and `--hold` passed the one of those that was tried. The delivered box showed the damage, and the new one doesn't.
2. Real measures are dropped as "bytes outside any record", with exit 0, if the lengths and the index leave them out and their range is written as 0 to 0. NOTES.md says so, but README.md's list of ways to lose measures doesn't.
3. A sound table with no end mark is called faulty if its last value is the 4-byte integer 26.
4. A delivery that only its owner can read (600, in a 700 folder) comes out readable by all, under the usual umask.
5. A plots.Prj is left behind without a word, so the new set has no projection.
6. A set with a control character in its name, such as a tab, can be checked but not written. The message names a setting that the user doesn't have.
7. Two odd shapes are costly. An outline with 100,000 short teeth in a row from west to east, and a hole in each (14 MB), was stopped after 100 s. With 40,000 it took 39 s, and 0.1 s when turned to run from north to south. One square repeated as 3,000 rings took 2 GB of memory for 4.5 million lines.

### Also tried, with no other bug
- 30,000 sets from writers that get every record wrong in the same way, such as the wrong byte order, lengths in bytes, or offsets that leave out the header. Each came back byte for byte, or was refused.
- 40,000 sound geometries and tables with another set's index, and 18,000 tables of varied fields with one wrong number.
- A failing disk: 9,000 runs with an error put into each file call in turn, on a new, an empty and a replaced folder. The folder always held the old set or the new one, whole, and the exit code was 2 whenever it was the old one, unless the program couldn't start.
- A geometry just under 4 GiB with no index, also with `--hold --replace`. It came back right, in 37 s and 17 GiB at most. One just over that gives exit 2.
- Over 30 odd names for the set, the .shx or .dbf given as the geometry, and wrong command lines.
- A traced raster of 165,000 rings, 1,000 nested bands of 1,000 corners, 5,000 rings that meet at a point, 20,000 overlapping circles, and a shuffled ring of a million points. None took over 3 s.

Files from real mapping software still haven't been tried, and nor has a user who isn't root.
