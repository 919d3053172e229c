# Reviews

## 2027-01-08, at 7b89012
One bug was found. Everything below was seen in the built program.

### Bug: a delivery that's copied over during a run gives shapes the wrong rows, with exit 0
**Input.** `old` and `new` each hold a sound plots.shp, .shx, .dbf and .prj. They have the same 500,000 squares and rows, but `new` has both in the opposite order, and another .prj. A correction arrives by `cp` while a run is reading:

    cp -r old in
    shprepair in/plots.shp --out out &
    sleep 0.1; cp new/* in/

**The right answer** is exit 2 with nothing written, or else one whole set. NOTES.md says that a run exits with 2 if its geometry is replaced before all of its files have been read, and rule 1 says that every shape keeps its own row. With `mv` in place of `cp`, it did exit with 2, in all 29 runs.

**What it did.** It printed `0 fixed, 0 unrepaired`, exited with 0, and wrote a mix of the two sets:
- With the copy begun from 5 to 400 ms into the run, `out` had the old geometry and table with the new .prj in 25 of 29 runs. So the coordinates had another set's projection.
- With the copy timed to meet the table's read, `out` had the old geometry and the new table, so every shape had another's row. That happened in 1 of 60 runs with the copy begun in the first 65 ms. It happened in 10 of 10 that were paused (SIGSTOP) while they had plots.dbf open, and continued after the whole copy.

### For the owner to decide
README.md or NOTES.md names most of these. Each could hurt a user.

A row gets another's shape or values, with exit 0:
1. Of three records of one size, the first two have changed places, and are numbered 2, 1, 3. They're renumbered, since the index still follows the file. Among shapes of one size, such as a grid's cells, it would do so in any order.
2. Of three records of one size, the second is lost, and 12 zeros pad the file. Row 2 gets the record numbered 3, and row 3 gets an empty shape. README.md says that nothing shows a loss with a gain, but here the numbers and the index's last length both do.
3. A table with no end mark has lost a byte of its last row, and is padded with zeros. It's called sound.

An edited shape gets its old boundary back, with exit 0:

4. The index is newer than the geometry, and the shape shrank, grew twice, or was the last and grew in place. Only the index is reported as fixed.
5. The geometry is cut off just where the shape's new record began, and the index is missing or older. The header still counts the lost bytes, but its length is just corrected.
6. The index is older, and the first 12 bytes of the shape's new record are wiped. The record is left out as "184 bytes outside any record".

Measures change, with exit 0:

7. A record that's cut off just before its measures loses them, and measures that an edit took off come back. With an older index, about 2% of the edited sets that were written had a shape with leftovers as its measures.

The folder:

8. No page says that an existing folder loses its group and some of its permissions. An empty one that was made for a team (2770, group staff) came back as 750 in the user's own group, with no warning, even without `--replace`. With `--replace`, the same folder gives exit 2 and "access is denied", empty or not, though README.md says that the option works on an empty folder.
9. A file that was saved in the folder late in a `--replace` run was deleted, with exit 0, in 2 of 60 tries.
10. Only names say whose a folder is. So `--replace` also deletes another delivery that's called plots, or a held set that someone has been correcting by hand.

Others:

11. A PolygonZ that's held from among Polygons makes a held set that a check calls sound.
12. A table whose field has become narrower gets a note, and exit 0.
13. Beside plots.shp, a plots.SHP.xml or a plots.qpj is left behind without a word.
14. A ring that goes around one square 20,000 times (1.6 MB) was stopped after 100 s. No real delivery is likely to have one.

### Also tried, with no bug
- 63,000 shapes on small grids, full of touching and nested rings, against a separate exact model. Each was also tried at a survey's coordinates, at the smallest and largest floats, and with negative zeros.
- 170,000 sets of all three types with up to three kinds of damage: no crash, nothing for a second run to fix, and rules 10 to 12 held with `--hold --replace`. In 10, a row got another's polygon. The four that were looked at had both lost and gained bytes, as in 2 above.
- 170,000 sets that were edited in place, each with its own index and an older one. None was refused with its own, and no row got an older shape.
- `--replace` with links, `.`, `..` and trailing slashes, a delivery inside the folder, odd and non-UTF-8 names, 40 kills, two writers at once, and up to four replacements of a folder that was being read.
- An empty set, a set that's all held, and a Visual FoxPro table.
- A traced raster of 93,000 rings in one shape, a million empty shapes, and 300,000 records half wiped or shifted. None took over 2 s. A 4 GiB file and a failing disk weren't tried.
