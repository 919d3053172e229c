# Notes

## Open questions
- Should a ring whose last point isn't its first be closed? That adds an edge that nobody surveyed, so for now it's only reported.
- When two rings of a shape cross, should its other rings still be turned? What they lie inside may depend on how the crossing is settled, so for now no ring of that shape is turned.
- When there are more shapes than rows, or fewer, nothing says which one is the odd one out. For now the set is refused, and nothing is written.

## Rules that must always hold
1. Every shape stays paired with its own attribute row, including empty shapes. If the pairing is in doubt, nothing is written.
2. Coordinates are never moved, added or dropped. A ring comes out as it went in, or backwards.
3. Outlines run clockwise and holes counterclockwise, and an island inside a lake is land.
4. Rings that cross are reported, and no repair is guessed at.
5. The three files that are written agree with each other, so a second run finds nothing more to fix.
6. Nothing changes without being reported, so a sound set comes out byte for byte as it went in.
7. The delivered files are never touched, and the new set appears whole or not at all.
