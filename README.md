# shprepair

shprepair checks and repairs boundary data that's delivered as a polygon shapefile. It works out which lines are outlines and which are holes, corrects their directions and any wrong bounding boxes and lengths, and rebuilds the index. It never moves a coordinate or changes the delivered files, and it reports what it couldn't safely repair. It reads Polygon, PolygonZ and PolygonM files.

## What's in a shapefile
A shapefile is a *set* of files that share one name. Three of them hold the data:
- The *geometry* (.shp) holds the shapes. A *record* is one shape there, with its number and its length. A shape may be empty.
- The *index* (.shx) has an *entry* for each shape, which says where its record starts and how long it is.
- The *table* (.dbf) has a *row* of attributes for each shape. Only their order says which row goes with which shape.

A shape is made of rings. A *ring* is a line of points that ends where it starts. An outline has to run clockwise and a hole counterclockwise, and an island inside a hole is an outline again. Each point has an x and a y. In a PolygonZ it also has a height, and in a PolygonZ or a PolygonM it may have one more number, called its *measure*.

## Checking and repairing a set
Build the program from the top of the project:

    stet build -o tmp/shprepair

The folder sample/ has a small set with some faults and no index. Its first shape is land with a lake and an island, its second is empty, and its third crosses itself. Given just the geometry's name, the program checks the set and writes nothing:

    $ tmp/shprepair sample/plots.shp
    fixable: shape 1: ring 2 is a hole in ring 1, but runs clockwise
    fixable: shape 1: ring 3 is an island in ring 2, but runs counterclockwise
    unrepaired: shape 3: ring 1 crosses itself between (0, 0) and (6, 3)
    fixable: index: it's missing
    3 fixable, 1 unrepaired

With `--out`, it also writes the repaired plots.shp, plots.shx and plots.dbf into a folder:

    $ tmp/shprepair sample/plots.shp --out tmp/repaired
    fixed: shape 1: ring 2 is a hole in ring 1, but runs clockwise
    fixed: shape 1: ring 3 is an island in ring 2, but runs counterclockwise
    unrepaired: shape 3: ring 1 crosses itself between (0, 0) and (6, 3)
    fixed: index: it's missing
    3 fixed, 1 unrepaired

Both runs exit with 1, because a fault is left. Shapes, rings and rows are counted from 1. A line that begins with `note:` doesn't affect the exit code.

Without `--replace`, the folder has to be new or empty. It has to be in a folder that exists, and it appears whole or not at all. Any .prj, .cpg, .shp.xml or memo file (.dbt, .fpt) is copied into it. Spatial indexes (.sbn, .sbx, .qix) aren't, so make those again.

| Exit code | Meaning |
|-|-|
| 0 | The set is sound. With `--out`, the new set is. |
| 1 | It has faults. With `--out`, the new set was written, and still has the unrepaired ones. With `--hold`, they're all in the held set. |
| 2 | The command line is wrong, a file couldn't be read or written, the set changed while it was being read, or the folder can't be replaced. |
| 3 | Nothing was written: it isn't a polygon shapefile, its shapes and rows can't be paired safely, or an older copy would replace an edited shape. With `--hold`, a table that has an unrepaired fault is refused too. |
| 101 | The report couldn't be written (see [The report](#the-report)), or the program crashed. |

## Holding back the faulty shapes
With `--hold`, everything is repaired as usual. Then each shape that has an `unrepaired` line goes, with its row, into a set of its own in the folder `held`. The rest have passed, and are ready to load.

    $ tmp/shprepair sample/plots.shp --out tmp/divided --hold
    fixed: shape 1: ring 2 is a hole in ring 1, but runs clockwise
    fixed: shape 1: ring 3 is an island in ring 2, but runs counterclockwise
    unrepaired: shape 3: ring 1 crosses itself between (0, 0) and (6, 3)
    fixed: index: it's missing
    held: shape 3 is shape 1 of the held set
    3 fixed, 1 unrepaired; 2 passed, 1 held

The report uses the delivered numbers. Both sets keep the delivered order and file names, are numbered from 1, and get copies of the other files. They appear together or not at all, and if nothing is held, there's no `held`. The file held/faults.csv has a line for each `unrepaired` one, to show as points on a map:

    $ cat tmp/divided/held/faults.csv
    shape,held_shape,x,y,fault
    3,1,3,1.5,"ring 1 crosses itself between (0, 0) and (6, 3)"

The point is where the named edge is crossed, one end of a stretch that it shares, an open ring's last point, or the first point of a ring that has too few. Any other fault has none.

A check of the passed set finds no fault, and one of the held set finds just those that were reported. There's one exception. If the only polygons to be held are of another type than the file's, such as a PolygonZ among Polygons, the held set takes the first one's type, and its shapes are repaired and checked as that type. So a check may call it sound, and only the report and faults.csv say why they were held.

## Replacing the last run's folder
With `--replace`, the folder may already hold a set of the same name, and the new files take the place of everything in it:

    tmp/shprepair sample/plots.shp --out tmp/repaired --replace

Nothing old stays, such as a `held` folder, a .prj or a spatial index. It works with or without `--hold`, and on a new or empty folder too. The report and the exit code are as for a new folder.

For plots.shp, the folder may hold only:
- ordinary files named `plots`, with .shp, .shx, .dbf, .prj, .cpg, .dbt, .fpt, .shp.xml, .sbn, .sbx or .qix, in lower case or capitals
- a folder `held`, with only such files and faults.csv

If it holds anything else, even a link or a hidden file, there's no report, and the exit code is 2:

    shprepair: can't replace tmp/repaired: it holds files that aren't this set's

Nor is a folder replaced if it holds the delivered files. So to repair tmp/divided/held/plots.shp, name another folder.

A run that's refused, or can't write its set, leaves the folder as it was. The new set is written beside it, in .partial-tree-of-repaired, so the disk needs room for both. Then the two are swapped in one step. If the disk fails just after that, the exit code is 2, and the message says that the folder was replaced. On a disk that can't swap, such as NFS, the folder is missing for a moment, and after a kill just then, the next run that writes it puts it back.

## Limits

### Rows that get the wrong shape
A set is refused if the pairing of its shapes and rows is in doubt. These kinds of damage aren't refused, so a row can get another row's shape:
- Records of one size have changed places, and the index still follows the file, as it would for a grid's cells. They're renumbered where they lie, and the exit code can be 0.
- Records that count from 0 have lost their first, and zeros of just its size follow the rest. That reads as a set whose last shape was wiped.
- The damage leaves no sign, as when a row was removed and another added. That can happen whenever one file has both lost and gained bytes.

### Wiped points and records
Zeroed bytes drag a ring out to (0, 0). If a ring has two points in a row at exactly (0, 0), and the shape's delivered box leaves that point out, the report says `some of its points seem to have been wiped`. The shape is copied as it is, no box grows to reach that point, and `--hold` holds it. The rule misses these wipes, so the boxes may be "fixed" to match them, with exit code 0:
- One that doesn't take two whole points of one ring. That's any of under 32 bytes, and can be a longer one that cuts into its first and last points, or runs past a ring's end.
- One in a shape whose delivered box has (0, 0) in it or on its edge, such as a box that's all zeros, or one that was made after the wipe.
- One that takes only heights or measures, or leaves anything but zeros.

Twelve zeros read as an empty shape, so a record that only the index shows isn't believed unless the index fits the whole geometry exactly. The set is refused instead, or the index is rebuilt if the geometry's own lengths account for every byte. If the index does fit, zeros can't be told from a record that was wiped. They're then taken for an empty shape if the index lists one there, and reported if it lists a polygon.

### Sets that were edited in place
An editor puts a shape that has grown at the end of the geometry, so resending only some of the files can lose an edit. Two signs of that are refused:
- `shape 2 has a later record than the one that the index leads to` means that the index is from before the edit. Ask for the geometry's own index.
- `the index lists an edit of shape 2 that the geometry doesn't have` means that the index is from after it. Ask for the newer geometry. If you trust the one that you have, take the index away and run the command again.

A newer index can't always be told from a damaged one. It's only refused for this if it has one entry for each row, some entry starts exactly where the geometry ends, and every entry that starts before that leads to its own row's record. Any other wrong index is rebuilt, so the old boundary is written, and the exit code can be 0. That can happen if the shape didn't grow, or if it grew twice.

With an older index or none, the old boundary can also come back in these cases, with exit code 0:
- The geometry is cut off just where the shape's new record began. Only the length in its header is reported as fixed.
- The start of the new record is damaged too, as when its first 12 bytes are wiped. It's left out, and reported as bytes outside any record.

An edited set can be refused even with its own index, if what an edit left behind reads as a record with a number that no row has. That could be a shape that has lost its row, so the reason given is that there are more shapes than rows. It happened to about 1 in 9,000 edited sets that were drawn at random.

### Measures
Measures can be lost or brought back, and the exit code can still be 0, because only a record's length says whether it has them:
- They're lost if the record was cut off just before them, or among measures that are all 0. What's left is a whole shape, so its length is corrected. Rarely, a record that has lost its middle passes for a polygon with no rings in the same way.
- They're lost if the record's length and the index both leave them out, and their range is wrong, such as 0 to 0. They're reported as bytes outside any record.
- They're brought back if an edit took only the measures off a shape, and left their bytes in the file. They're kept even if the record's length and the index both leave them out.
- What an edit left behind a shape that shrank can be taken for measures, if it's just their size and the index is missing or from another day. With an older index, that happened in about 2% of the edited sets that were drawn at random and written.

### Damaged tables
A table that has lost bytes has shifted values, and its last row takes in the end mark (byte 26). A binary value can end in that byte too, so there's one rule: a table is reported as `unrepaired` if its last row ends in 26, or in 26 and zeros when no mark follows the row.
- A sound table whose last value ends that way is reported too. To say that it's sound, put the bytes 26 and 4 straight after its rows. `--hold` does that when it makes such a row the last.
- A shifted table is missed if it has no end mark, or if its last row has taken in other padding too. That means anything but marks and zeros, or zeros that have another mark after them.
- A header length that's one too large can look just the same, and so can a row length that's one too large in a table of one row. The table is then reported and copied with the wrong length, and `--hold` refuses it.

A field that has become narrower only gets a note, which says that each row has bytes that no field accounts for. Some writers do leave room, so look at the table's values.

### A delivery that's still being copied
If any of the set's files is rewritten, replaced, added or removed while the set is being read, the run exits with 2 and writes nothing. It compares each file's identity, size and times from before the first read and after the last, so it can't see:
- A copy that's stalled throughout, or that's between two files for all that time. Some files are then old and some new, and if their counts agree they pass for one set. So wait for a copy to finish.
- A write that keeps the file's size, and comes within a tick of the disk's clock after the one before. That's a few milliseconds, or 2 seconds on FAT.
- A change that the disk doesn't report in time, as on a network share, or from a program that has the file mapped into memory.

### Other files, and odd names
No other file beside the set, such as a .qml or a .qpj, is copied or named in the report. An extension has to be all in lower case or all in capitals, so a plots.Prj is left behind without a word, and the new set has no projection.

A set with a control character in its name, such as a tab, can be checked but not written. The message names a setting that you don't have, so rename the files.

### The output folder
The new files don't take the delivered ones' permissions. So under the usual umask, a delivery that only its owner can read comes out readable by all.

An empty folder that's already there loses its group and some of its permissions, with no warning. One that was made for a team, with mode 2770, comes back as 750 in your own group. With `--replace`, such a folder gives exit code 2 and "access is denied", even if it's empty.

Only names say whose a folder is. So `--replace` also removes another delivery of the same name, or a held set that someone has been correcting by hand.

Don't save anything in the folder during a run with `--replace`. It's looked at again once the new files are written, but what's put there while they're being flushed to the disk is removed with the old set.

### The report
The report is printed after the set is written. If it can't be written, as on a full disk, the set stays. A run that would have exited with 0 then says so, and exits with 101. One that would have exited with 1 still does, and says nothing. So if you save the report, see that it ends with its line of counts.

### Time and memory
A million small parcels take about 2 seconds. A file at the format's limit of 4 GiB took 45 seconds and 12 GiB of memory. `--hold` takes about half as long again, and 17 GiB for such a file.

Two kinds of shape are slow. One in which most edges are long and lie side by side takes time by the square of their number: 20,000 slanting strips took 50 seconds. The other is an outline with a long row of teeth from west to east, and a hole in each: 40,000 teeth took 39 seconds, though only 0.1 when the row ran from north to south.

## What's proved
The compiler proves the rules in this section for every input, and they hold for every run that finishes. That it doesn't crash is only tested. Where a rule is about one step, it's only tested that the rest of the program uses that step rightly.

**Rows and shapes,** before `--hold` divides them
- In the new set, entry n leads to record number n, whose shape comes from the record that was paired with row n. The index has one entry for each row that the table counts. The geometry's header and the index's each have their file's length.
- Nothing in the table changes after the first 12 bytes of its header. Counting its rows is only tested.
- If the delivered index, numbers and lengths agree on the whole geometry, every row keeps the shape that the index gave it, whatever is in the shapes. If the table has that many rows and says so, the step that pairs them never refuses the set.

In any other set, the records have to be searched for. Those that are found lie within the file and don't overlap, and the next rules hold for them. That the search finds all the right records, each with just its own measures, is only tested.
- No two rows get the same record. Either all records keep their order, or each row gets the record that both the index and the record's number give it.
- Where an entry and a record's number agree on its row, it goes to that row, or the set is refused. If two entries have changed places, they're followed, or the set is refused.
- A record is only left out if another with its number is kept. The step that pairs them keeps a later one, if the one that's left out has its right length or a polygon's type.
- That step refuses a set whose index lists a missing edit, by the rule under [Sets that were edited in place](#sets-that-were-edited-in-place). The look for such an edit finds just those cases, and the lowest shape.
- The step that settles the records' order finds it in doubt in just the cases that NOTES.md lists. Doubt about counts that agree by chance, or about a file that's cut short, is only tested, and so is which reason a refusal gives.

**Rings**
- A shape is written with the rings of its record, in their order. Each has the same x, y, z and measures to the last bit, forwards or backwards.
- The step that repairs a shape cuts nothing but zeros off its end, and never cuts a record with room for a triangle down to a shape without points. It copies and reports a shape that it can't read, and any that has wiped points by the rule under [Wiped points and records](#wiped-points-and-records). Which other shapes can be read is only tested.
- If it can read a shape, and no spare bytes follow, that step turns just the rings that it finds running the wrong way for an outline or a hole. If it finds a faulty ring, it turns none. Finding crossings, directions and holes is only tested, and so is reporting them.

**Holding back**
- Every shape of the repaired set is in exactly one of the two sets. It's held if the repair's report has a fault for it, and not otherwise. Printing that as an `unrepaired` line is only tested.
- Each set has its shapes in the delivered order, numbered from 1, with the same rings and points. Row n of its table is, byte for byte, the row of its shape n, and it counts no other rows or index entries.

**The command**
- Nothing is written without `--out`, or for a set that's refused.
- When a set is handed over to be saved, it has the three repaired files. With `--hold`, it has the passed set's three and any held set's three, all at once. That the right files are read, and that the new ones do get saved, is only tested.
- No folder with anything in it is replaced without `--replace`.
- With `--replace`, a folder that's there is looked at first. It's only replaced if all that was seen in it is the set's (files with the set's names, `held` and held/faults.csv), and no delivered file was found there. The look itself is only tested: which names count, that it goes into `held`, and that it finds the delivered files.
- A set is called sound just when its report has no `unrepaired` line, and, in a check, no `fixable` one. That every fault gets its line, and that what's called fixed has been, is only tested. So are the exit codes themselves.

## What's checked at run time
The runtime denies any write outside the folder that `--out` names, apart from the .partial-tree-of folder that's made beside it.

## What's only tested
Tests try the rest on chosen or random inputs, so they can miss a case.

**Rings**
- Crossing, touching, direction and nesting are compared with a slow, exact model. It's given thousands of small rings, on a grid and at a survey's coordinates, rings of up to 400 corners, and every way of passing one spot twice on ten bearings. The program's arithmetic is exact too, with no tolerance.
- A shape with wiped points is held, is reported again by the next run, and makes no box grow. A wiped polygon isn't called sound.

**Records and rows**
- Random sets of every kind, with empty shapes anywhere, come back sound when their lengths or numbers are wrong, with or without an index, unless NOTES.md says that they're refused.
- A set that was edited in place comes back with just its latest shapes. No row gets an older one if the geometry is cut short but has its own index, or if it's whole and has an index from any earlier day.
- A badly damaged set is refused only for a file that was damaged. Otherwise no row gets another's polygon, and no whole record is spoiled unless it has moved by an odd number of bytes. This isn't so if one file has both lost and gained bytes.
- Zeros don't stand in for a lost record, and another set's index doesn't turn a polygon's measures into shapes.
- A refusal that counts the shapes counts them right, whichever lengths and numbers are wrong. The exceptions are an empty shape that passes for padding or for what an edit left behind. An edited shape's old record counts as one more.
- A table that has lost a part of its header, or lost or gained a part of a row, isn't called sound. That takes one or more end marks, as [Damaged tables](#damaged-tables) says. A table with bytes that no field accounts for gets its note.

**What's written**
- The bounding boxes, the rest of the headers and the report's words are right.
- A sound set comes out byte for byte as it went in, no set changes without a reported fix, and a second run changes nothing.
- With `--hold`, a check of either set finds nothing new, and the records are otherwise as without it. Each table has the right header and ending, each set gets the other files, and a faulty table is refused.
- The points in faults.csv are compared with the model's on a grid, and with exact fractions for thousands of almost parallel edges at a survey's coordinates.

**The disk**
- A kill, a power cut or a failing disk leaves no half-written set.
- A set that changes during a run isn't mixed with the new one, whichever files change, and at whatever step of the reading.
- With `--replace`, the folder ends up just as a new one would, a run that can't write its set leaves it as it was, and the folder is looked at again before the swap. Two runs never mix their files, even if one is reading the folder that the other replaces.

The test files and the sample are built from the published format. None comes from other mapping software.

## Working on the program
To run every proof and test, run `stet prove --thorough` and then `stet test --thorough --scripts`. NOTES.md has the rules that a change has to keep.

| In src/ | What it does |
|-|-|
| main.stet, output.stet | They run the command, and list what it prints and writes. |
| disk/ | It reads a set, watches it for changes, writes the folder, and decides whether to replace one. |
| repair.stet, hold.stet | They repair a whole set, and divide it for `--hold`. |
| pairing.stet, pairing/ | They decide which record goes with each row, or refuse the set. |
| search.stet | It looks for the records in a damaged geometry. |
| shape_repair.stet, nesting.stet, ring.stet | They repair one shape, and judge its rings. |
| format.stet | It states the published format for the claims, and shares no code with the rest. |
| command/ | It tests the whole command on a simulated machine. |
