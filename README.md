# shprepair

Checks a polygon shapefile against its index (.shx) and its attribute table (.dbf). It works out which rings lie inside which, corrects their directions and any wrong bounding boxes and lengths, rebuilds the index, and reports what it couldn't safely repair. It reads Polygon, PolygonZ and PolygonM files.

    stet build -o tmp/shprepair
    tmp/shprepair plots.shp                  # only checks
    tmp/shprepair plots.shp --out repaired   # also writes repaired/plots.shp, .shx and .dbf

The folder has to be new or empty, and appears whole or not at all. Any .prj, .cpg, .shp.xml or memo file is copied into it. Spatial indexes (.sbn, .sbx, .qix) aren't, so make those again. A report looks like this, with shapes, rings and rows counted from 1:

    fixed: shape 1: ring 2 is a hole in ring 1, but runs clockwise
    fixed: shape 1: ring 3 is an island in ring 2, but runs counterclockwise
    unrepaired: shape 3: ring 1 crosses ring 2 between (0, 5) and (5, 5)
    fixed: index: it's missing
    3 fixed, 1 unrepaired

| Exit code | Meaning |
|-|-|
| 0 | The set is sound. With `--out`, the new set is. |
| 1 | It has faults. With `--out`, the new set was written, and still has the unrepaired ones. |
| 2 | The command line is wrong, or a file couldn't be read or written. |
| 3 | Nothing was written: it isn't a polygon shapefile, or its shapes and rows can't be paired safely. |

A million small parcels take about 2 seconds. A file at the format's limit of 4 GiB took 45 seconds and 12 GiB of memory. A shape in which most edges are long and lie side by side takes time by the square of their number.

## What's proved
- Each row is paired with a record of its own. Either all records keep their order, or each row gets the record that both the index and the record's number give it. A record is only left out if one with its number is kept. A set whose index follows the file is paired exactly when it has as many rows as records. Finding the records and counting the rows are only tested.
- The new index has one entry for each row that the new table counts. Entry n leads to record number n, which has the right length and holds the nth of the shapes that were to be written.
- Nothing in the table changes after the first 12 bytes of its header.
- The step that turns rings leaves each one as it was or exactly backwards, with its heights and measures. If a fault was found in any ring of the shape, it turns none. Otherwise it turns just those whose direction doesn't suit the number of rings around them. Finding those faults, directions and numbers is only tested.
- Nothing is written without `--out`, or for a set that's refused.

## What's only tested
- Crossing, touching and nesting, against a slow model on thousands of random rings. The arithmetic is exact, with no tolerance.
- Reading and writing shapes, the bounding boxes, and the code that joins the proved steps together.
- That damaged files don't crash it, that it never changes a set without reporting a fix, and that a second run changes nothing.
- That a kill, a power cut or a failing disk leaves no half-written set.

The test files are built from the published format. None comes from other mapping software.
