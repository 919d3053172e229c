// Sets in which an index could make up a record.
import random
import ../drawn { arch }
import ../edited { level }
import ../pairing { Doubt }
import ../plane { Point }
import ../repair { repair_set }
import ../samples { empty_shape, floats, geometry_of, polygon, record, shapes_in }
import ../sets { repaired, set_of, zeros }

// The shapes are mostly of one size, as a grid's cells are, so an index can fit them in any order.
fn drawn_cells(edit rng: random.Rng) -> List<List<u8>> {
  List.filled_by(1 + rng.below(5), row => {
    ring = arch(Point { x: 1.0, y: F64(row) }, if rng.chance(0.8) { 3 } else { 4 })
    if rng.chance(0.25) { empty_shape } else { polygon([ring]) }
  })
}

test "whichever record is lost, and wherever zeros are gained, no row gets another shape" (
  seed: u64,
) {
  var rng = random.new(seed)
  for _ in 0..20 {
    shapes = drawn_cells(edit rng)
    first = [1, 1, 101][rng.below(3)]
    var pieces = List.filled_by(shapes.size, row => record(first + row, shapes[row]))
    lost = pieces.remove(rng.below(shapes.size))
    gained = zeros([12, lost.size, 2 * rng.below(80)][rng.below(3)])
    pieces.insert(rng.below(shapes.size), gained)

    sound = set_of(shapes)
    outcome = repair_set(geometry_of(pieces), sound.index, sound.table) catch Doubt(_) { continue }
    for row, content in shapes_in(outcome.set) {
      is_reported =
        outcome.report.findings.any(each => each is :shape_fault(fault) and fault.shape == row + 1)
      expect content == shapes[row] or (is_reported and content.starts_with(zeros(4)))
    }
  }
}

// Their range is right, or is written as 0 to 0.
fn drawn_measures(count: Int, edit rng: random.Rng) -> List<u8> {
  values = List.filled(count, [0.0, 0.0, -1e39, F64.nan(), 2.5][rng.below(5)])
  if values[0] == 2.5 and rng.chance(0.5) {
    floats([2.5, 2.5] + values)
  } else {
    zeros(16) + floats(values)
  }
}

test "whatever another set's index lists among a polygon's measures, they stay its measures" (
  seed: u64,
) {
  var rng = random.new(seed)
  for _ in 0..20 {
    ring = arch(Point { x: 1.0, y: 1.0 }, [3, 6, 12, rng.between(3, 20)][rng.below(4)])
    bare = [polygon([ring], 25), level(ring, 0.0), level(ring, 5.0)][rng.below(3)]
    measures = drawn_measures(ring.size, edit rng)
    (before, after) = (List.filled(rng.below(3), bare), List.filled(rng.below(2), bare))
    shapes = before + [bare + measures] + after

    // What's listed may take up just as much room as the measures do.
    listed: List<List<u8>> = match rng.below(3) {
      0 => List.filled(measures.size / 12, empty_shape)
      1 => [zeros(measures.size - 8)]
      else => drawn_cells(edit rng)
    }

    (own, other) = (set_of(shapes), set_of(before + [bare] + listed + after))
    expect repair_set(own.geometry, other.index, other.table) fails Doubt(_)
    expect repair_set(own.geometry, other.index, own.table).set == repaired(own).set
  }
}
