import random { Rng }
import ./drawn { Drawn, arch }
import ./plane { Point }
import ./repair { repair_set }
import ./samples {
  empty_shape, floats, geometry_of, index_of, little, numbered, patched, polygon, shapes_in,
  table_of,
}
import ./sketches { closed, path, random_ring, square }

fn repaired(shapes: [List<u8>]) -> Outcome {
  repair_set(geometry_of(numbered(shapes), reach: 50.0), none, table_of(shapes.size))
}

fn far_bow_tie() -> List<u8> { polygon([closed("20,20 26,23 26,20 20,23")]) }

fn Part.checked(self) -> List<Text> {
  repair_set(@set.geometry, @set.index, @set.table).report.lines()
}

test "each set has its own shapes, rows and box, and empty shapes pass" {
  division = divide(repaired([polygon([square(1, 4).reversed()]), far_bow_tie(), empty_shape]))
  Division { passed, held, .. } = division
  expect shapes_in(passed.set) == [polygon([square(1, 4)]), empty_shape]
  expect passed.set.table[65..] == " plot0001 plot0003\u{1a}".bytes
  expect passed.set.geometry[36..68] == floats([1.0, 1.0, 4.0, 4.0])
  expect shapes_in(held.set) == [far_bow_tie()]
  expect held.set.table[65..] == " plot0002\u{1a}".bytes
  expect held.set.geometry[36..68] == floats([20.0, 20.0, 26.0, 23.0])
}

test "a shape that can't be read takes the old box with it, and the passed set's shrinks" {
  spoiled = each(far_bow_tie()[..100].list(), far_bow_tie() + [9, 9])
  Division { passed, held, .. } = divide(repaired([spoiled, polygon([square(1, 4)])]))
  expect passed.set.geometry[36..68] == floats([1.0, 1.0, 4.0, 4.0])
  expect held.set.geometry[36..68] == floats([0.0, 0.0, 50.0, 50.0])
}

test "the passed set may have no shapes" {
  passed = divide(repaired([far_bow_tie()])).passed
  bare = geometry_of([], reach: 0.0)
  expect passed
    == Part { rows: [], set: Shapefile { geometry: bare, index: bare, table: table_of(0) } }
}

test "a table with a fault isn't divided, even if no shape would be held" {
  geometry = geometry_of(numbered([each(empty_shape, far_bow_tie()), empty_shape]))
  table = each(patched(table_of(2), 74, "?"), table_of(2)[..80] + table_of(2)[81..])
  expect divide(repair_set(geometry, none, table)) fails :faulty_table
}

// A shape of this type that's likely to have something wrong with it, fixable or not.
fn doubtful_shape(code: Int, edit rng: Rng) -> List<u8> {
  rings = List.filled_by(1 + rng.below(2), _ => random_ring(edit rng))
  content = polygon(rings, code, has_measures: code != 5 and rng.chance(0.5))
  match rng.below(9) {
    0 => polygon(rings + [path(["", "7,7", "7,7 8,8 9,7"][rng.below(3)])], code)
    1 => copy content[..4 + 2 * rng.below(content.size / 2 - 2)]
    2 => content + [0, u8(rng.below(2))]
    3 => patched(content, 4, floats([-3.0]))
    4 => patched(content, 52, floats([F64.nan()]))
    5 => patched(content, 0, little([3]))
    else => content
  }
}

// Rows may be deleted or end like an end mark, and the table may end in any way that's accepted.
fn drawn_table(row_count: Int, edit rng: Rng) -> List<u8> {
  var table = copy table_of(row_count)[..65 + 9 * row_count]
  for row in 0..row_count {
    if rng.chance(0.2) { table[65 + 9 * row] = '*' }
    if row < row_count - 1 and rng.chance(0.2) { table[73 + 9 * row] = 0x1a }
  }

  concat([table, ["", "\u{1a}", "\u{1a}left over, and long", "\0\0\0\0\0\0\0\0\0\0"][rng.below(4)]])
}

fn drawn_outcome(edit rng: Rng) -> Outcome {
  var set = Drawn(edit rng)
  for at in 0..set.shapes.size {
    if rng.chance(0.3) {
      set.shapes[at] = doubtful_shape(set.heading.load_le32(4), edit rng)
    }

    set.lengths[at] = set.shapes[at].size / 2
  }

  repair_set(set.geometry(), set.index(), drawn_table(set.shapes.size, edit rng))
}

// What the report says is unrepaired in the shape at this position.
fn faults_of(whole: Outcome, row: Int) -> List<Text> {
  whole.report.lines()
    .filter_map(line => { "{try line.strip_prefix("unrepaired: shape {row + 1}: ")}" })
}

fn expect_part_of(whole: Outcome, rows: [Int], part: Part) {
  shapes = shapes_in(whole.set)
  expect shapes_in(part.set) == rows.map(row => shapes[row])
  expect part.set.table.load_le32(4) == rows.size
  expect part.set.table[65..][..9 * rows.size]
    == rows.flat_map(row => whole.set.table[65 + 9 * row..][..9].list())

  faults = List.filled_by(rows.size, at => {
    faults_of(whole, rows[at]).map(fault => "unrepaired: shape {at + 1}: {fault}")
  })

  expect part.checked().filter(line => not line.starts_with("note: ")) == faults.flatten()
}

test "each drawn shape is in one set with its row, and checks find just the reported faults" (
  seed: u64,
) {
  var rng = random.new(seed)
  for _ in 0..20 {
    whole = drawn_outcome(edit rng)
    Division { passed, held, report } = divide(whole)
    rows = List.filled_by(whole.set.table.load_le32(4), row => row)
    expect_part_of(whole, rows.filter(row => faults_of(whole, row).is_empty()), passed)
    expect_part_of(whole, rows.filter(row => not faults_of(whole, row).is_empty()), held)
    expect report == whole.report
    if held.rows.is_empty() { expect passed.set == whole.set }
  }
}

test "a polygon of another type keeps its fault if one of the file's type is held with it" {
  foreign = polygon([square(1, 4).reversed()], each(15, 25))
  whole = repaired([polygon([square(1, 4)]), foreign, far_bow_tie()])
  expect_part_of(whole, [1, 2], divide(whole).held)
}

test "a polygon of another type that's held alone gives the held set its type, with nothing to fix" {
  (code, is_backwards) = (each(15, 25), each(false, true))
  right = polygon([square(1, 4)], code, has_measures: true)
  foreign = if is_backwards { polygon([square(1, 4).reversed()], code, true) } else { right }
  whole = repaired([polygon([square(1, 4)]), foreign])
  Division { passed, held, report } = divide(whole)
  expect_part_of(whole, [0], passed)
  expect held.set.geometry.load_le32(32) == code
  expect shapes_in(held.set) == [right]
  expect held.checked().is_empty()

  fix: Text = "fixable: shape 2: ring 1 is an outline, but runs counterclockwise"
  expect report.lines() == whole.report.lines() + if is_backwards { [fix].list() } else { [] }
}

test "whatever types are mixed, neither set leaves anything to fix" (seed: u64) {
  var rng = random.new(seed)
  for _ in 0..20 {
    shapes = List.filled_by(rng.below(5), _ => doubtful_shape([5, 15, 25][rng.below(3)], edit rng))
    pieces = numbered([polygon([square(1, 4)])] + shapes)
    index = index_of(pieces, List.filled_by(pieces.size, at => at))
    division = divide(repair_set(geometry_of(pieces), index, table_of(pieces.size)))
    expect division.passed.checked().is_empty()
    expect division.held.checked().all(line => line.starts_with("unrepaired: "))
  }
}

test "wherever a wipe takes two of a ring's points, the shape is held, and no box grows" (
  seed: u64,
) {
  var rng = random.new(seed)
  for _ in 0..10 {
    // The rings may be on any side of the origin, and astride one axis.
    (x, y) = [(5e5, 4e6), (-5e5, 4e6), (-9e3, -7e3), (-1.0, 4e6), (5e5, -1.0)][rng.below(5)]
    rings = List.filled_by(1 + rng.below(3), at => {
      arch(Point { x: x + 50.0 * F64(at), y }, 3 + rng.below(40))
    })

    code = [5, 15, 25][rng.below(3)]
    shapes = [polygon(rings, code, code != 5 and rng.chance(0.5)), polygon(rings[..1], code)]
    sound = repaired(shapes)
    sound_box = sound.set.geometry[36..68]

    ring = rng.below(rings.size)
    points_at = 44 + 4 * rings.size
    pair_at =
      points_at + 16 * (rings[..ring].sum(each => each.size) + rng.below(rings[ring].size - 1))
    first = max(pair_at - rng.below(100), points_at)
    end = min(pair_at + 32 + rng.below(100), shapes[0].size)
    wiped = patched(shapes[0], first, List.filled(end - first, u8(0)))

    whole = repair_set(patched(sound.set.geometry, 108, wiped), sound.set.index, sound.set.table)
    expect whole.report.lines()
      == ["unrepaired: shape 1: some of its points seem to have been wiped"]
    expect shapes_in(whole.set) == [wiped, shapes[1]]

    Division { passed, held, .. } = divide(whole)
    expect_part_of(whole, [1], passed)
    expect_part_of(whole, [0], held)
    expect whole.set.geometry[36..68] == sound_box and held.set.geometry[36..68] == sound_box
  }
}
