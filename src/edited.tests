// Edits a set in place as mapping software does, with none of the program's code. A shape that has
// grown goes at the end of the file. Any other is written over its old record, whose tail stays.
import random { Rng }
import ./drawn { arch }
import ./plane { Point }
import ./samples {
  big, empty_shape, floats, geometry_of, little, patched, polygon, range_of, record,
}

// `shapes` are the latest ones, and `offsets` are where their records start in `body`.
pub data Edited { code: Int, shapes: List<List<u8>>, offsets: List<Int>, body: List<u8> }

pub fn Edited.new(code: Int, shapes: [List<u8>]) -> Edited {
  var set = Edited { code, shapes: copy shapes, offsets: [], body: [] }
  for row, content in shapes {
    set.offsets.push(set.body.size)
    set.body += record(row + 1, content)
  }

  set
}

pub fn Edited.rewrite(edit self, row: Int, take content: List<u8>) {
  if content.size > @shapes[row].size {
    @offsets[row] = @body.size
    @body.grow_by(8 + content.size, 0)
  }

  @body = patched(@body, @offsets[row], record(row + 1, content))
  @shapes[row] = content
}

fn Edited.file(self, body: List<u8>) -> List<u8> {
  patched(geometry_of([body]), 32, little([@code]))
}

pub fn Edited.geometry(self) -> List<u8> { @file(@body) }

pub fn Edited.index(self) -> List<u8> {
  entries =
    List.filled_by(@shapes.size, row => big([50 + @offsets[row] / 2, @shapes[row].size / 2]))
  @file(entries.flatten())
}

// A PolygonZ without measures, whose points are all at one height.
pub fn level(ring: List<Point>, height: F64) -> List<u8> {
  heights = ring.map(_ => height)
  patched(polygon([ring]), 0, little([15])) + floats(range_of(heights)) + floats(heights)
}

pub fn roof(corner_count: Int, height: F64) -> List<u8> {
  level(arch(Point { x: 1.0, y: 1.0 }, corner_count), height)
}

table Style      | code: Int | has_measures: Bool {
  plain          | 5         | false
  level          | 15        | false
  sloping        | 15        | false
  measured_slope | 15        | true
  measured       | 25        | true
  unmeasured     | 25        | false
}

// With fewer than three corners, the shape is empty.
fn Style.shape(self, start: Point, corner_count: Int, height: F64) -> List<u8> {
  if corner_count < 3 { return empty_shape }
  ring = arch(start, corner_count)
  if self is :level { level(ring, height) } else { polygon([ring], @code, @has_measures) }
}

pub fn Edited.drawn(edit rng: Rng) -> Edited { drawn_days(edit rng).last() else panic("no days") }

// Returns a set as it was at first, and after each edit. An edit gives a shape a few more corners,
// or a few fewer.
pub fn drawn_days(edit rng: Rng) -> List<Edited> {
  style = Style.all[rng.below(Style.all.size)]
  surveyed = Point { x: 512345.1 + rng.float(), y: 6123456.7 + rng.float() }
  origin = if rng.chance(0.5) { surveyed } else { Point { x: 0.0, y: 0.0 } }
  height = [0.0, 12.0, rng.float()][rng.below(3)]
  var corners = List.filled_by(1 + rng.below(8), _ => rng.between(1, 18))
  starts = List.filled_by(corners.size, row => Point { x: origin.x, y: origin.y + F64(row) })
  shapes = List.filled_by(corners.size, row => style.shape(starts[row], corners[row], height))

  var set = Edited(style.code, shapes)
  var days: List<Edited> = [set]
  for _ in 0..1 + rng.below(corners.size + 2) {
    row = rng.below(corners.size)
    corners[row] += rng.between(-5, 3)
    set.rewrite(row, style.shape(starts[row], corners[row], height))
    days.push(set)
  }

  days
}
