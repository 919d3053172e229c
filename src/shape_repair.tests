import ./samples { empty_shape, floats, little, patched, polygon }
import ./sketches { closed, path, square }

fn repaired(content: [u8]) -> (List<u8>, List<Text>) {
  var found = Report {}
  kind = shape.kind_of(content) else Kind.polygon
  outcome = repair_shape(content, kind, 7, edit found)
  (outcome.content, found.lines())
}

fn counterclockwise(low: Int, high: Int) -> List<Point> { square(low, high).reversed() }

test "land, a lake and its island are turned, with their heights and measures" {
  (code, has_measures) = each((5, false), (15, false), (15, true), (25, true))
  wrong =
    polygon([counterclockwise(2, 7), counterclockwise(0, 9), square(1, 8)], code, has_measures)
  right = polygon([square(2, 7), square(0, 9), counterclockwise(1, 8)], code, has_measures)
  expect repaired(wrong)
    == (
      right,
      [
        "fixable: shape 7: ring 1 is an island in ring 3, but runs counterclockwise",
        "fixable: shape 7: ring 2 is an outline, but runs counterclockwise",
        "fixable: shape 7: ring 3 is a hole in ring 2, but runs clockwise",
      ],
    )
  expect repaired(right) == (right, [])
}

test "each number of the box, and of the ranges of z and measures, is corrected" {
  right = polygon([square(1, 4)], 15, has_measures: true)
  wrong = patched(right, each(4, 12, 20, 28, 128, 136, 184, 192), floats([each(2.5, F64.nan())]))
  expect repaired(wrong) == (right, ["fixable: shape 7: its bounding box doesn't match its points"])
}

test "if rings cross, no ring is turned, but the box is still corrected" {
  crossing_rings =
    polygon([closed("0,0 4,0 4,4"), closed("1,-1 2,1 3,-1"), counterclockwise(20, 30)])
  expect repaired(patched(crossing_rings, 4, floats([9.0])))
    == (
      crossing_rings,
      [
        "unrepaired: shape 7: ring 1 crosses ring 2 between (0, 0) and (4, 0)",
        "fixable: shape 7: its bounding box doesn't match its points",
      ],
    )
}

type Corner = (F64, F64) where it.0.is_finite() and it.1.is_finite()

test "whatever the coordinates, each ring is written as it was or backwards" (
  drawn: List<List<Corner>>,
) {
  rings = drawn.map(corners => (corners + corners.first_items(1)).map(((x, y)) => Point { x, y }))
  (content, lines) = repaired(polygon(rings))
  expected = List.filled_by(rings.size, at => {
    is_turned = lines.any(line => line.starts_with("fixable: shape 7: ring {at + 1} "))
    if is_turned { rings[at].reversed() } else { rings[at] }
  })

  expect content[36..] == polygon(expected)[36..]
  expect content[..36] == polygon(rings)[..36]
  expect repaired(content).0 == content
}

test "an open ring isn't closed" {
  open = polygon([path("0,0 4,0 4,4 0,4")])
  expect repaired(open) == (open, ["unrepaired: shape 7: ring 1 doesn't end where it starts"])
}

test "padding is trimmed" {
  right = each(empty_shape, polygon([square(0, 4)]))
  expect repaired(right + [0, 0, 0, 0])
    == (right, ["fixable: shape 7: its length includes 4 bytes of padding"])
}

test "bytes that could be points aren't taken for padding" {
  sound = polygon([square(0, 4)])
  lines: List<Text> = ["unrepaired: shape 7: it holds more than its counts account for"]
  undercounted = patched(sound, 40, little([4]))
  called_empty = patched(sound, 0, little([0]))
  wiped = List.filled(sound.size, u8(0))
  expect repaired(undercounted) == (undercounted, lines)
  expect repaired(called_empty) == (called_empty, lines)
  expect repaired(wiped) == (wiped, lines)
}

test "a polygon that was wiped after its type isn't taken for an empty one with padding" {
  wiped = patched(polygon([square(1, 4)]), 4, List.filled(124, u8(0)))
  expect repaired(wiped)
    == (wiped, ["unrepaired: shape 7: it holds more than its counts account for"])
}

test "wherever a wipe begins before a polygon's last point, it's reported and nothing is cut off" {
  (code, has_measures) = each((5, false), (15, false), (15, true), (25, false), (25, true))
  rings = each([closed("1,1 1,2 2,2")].list(), [square(1, 9), counterclockwise(2, 3)].list())
  sound = polygon(rings, code, has_measures)
  for kept in 0..=polygon(rings).size - 16 {
    (content, lines) = repaired(sound[..kept] + List.filled(sound.size - kept, u8(0)))
    expect content.size == sound.size
    expect lines.any(line => line.starts_with("unrepaired: "))
  }
}

test "a shape isn't called wiped if its box has the origin, or its points there aren't in one ring" {
  repeated = polygon([closed("0,0 0,0 0,4 4,0")])
  expect repaired(repeated) == (repeated, [])

  meeting = polygon([closed("0,0 0,4 4,0"), closed("0,0 0,-4 -4,0")])
  expect repaired(patched(meeting, 4, floats([1.0])))
    == (meeting, ["fixable: shape 7: its bounding box doesn't match its points"])
}

test "a box leaves out the origin if any one side does, or isn't a number" {
  (at, side) = each((4, 1.0), (12, 1.0), (20, -1.0), (28, -1.0), (4, F64.nan()))
  wiped = patched(polygon([closed("0,4 0,0 0,0 4,0")]), at, floats([side]))
  expect repaired(wiped)
    == (wiped, ["unrepaired: shape 7: some of its points seem to have been wiped"])
}

test "a shape that can't be read is kept byte for byte" {
  cut = polygon([counterclockwise(0, 4)])[..100].list()
  expect repaired(cut)
    == (cut, ["unrepaired: shape 7: it's too short for the rings and points that it counts"])
}

fn sites(content: [u8]) -> List<Point?> {
  var found = Report {}
  _ = repair_shape(content, :polygon, 7, edit found)
  faults =
    found.findings.filter_map(each => if each is :shape_fault(fault) { some(fault) } else { none })
  expect faults.map(fault => "unrepaired: shape {fault.shape}: {fault.description}")
    == found.lines()
  faults.map(fault => fault.site.point())
}

test "each fault is kept with its place on the map, if it has one" {
  open = path("0,0 4,0 4,4 1,4")
  bow_tie = closed("10,0 16,3 16,0 10,3")
  expect sites(polygon([open, closed("7,8 9,9"), [], bow_tie, path("5,6")])) == [
    some(Point { x: 1.0, y: 4.0 }),
    some(Point { x: 7.0, y: 8.0 }),
    none,
    some(Point { x: 13.0, y: 1.5 }),
    some(Point { x: 5.0, y: 6.0 }),
  ]
  expect sites(polygon([square(0, 4)])[..100]) == [none]
}
