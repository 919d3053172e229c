// Edits a set in place as mapping software does, with none of the program's code. A shape that has
// grown goes at the end of the file. Any other is written over its old record, whose tail stays.
import ./plane { Point }
import ./samples { big, floats, geometry_of, little, patched, polygon, range_of, record }

// `shapes` are the latest ones, and `offsets` are where their records start in `body`.
pub data Edited { code: Int, shapes: List<List<u8>>, offsets: List<Int>, body: List<u8> }

pub fn Edited.new(code: Int, shapes: [List<u8>]) -> Edited {
  var set = Edited { code, shapes: copy shapes, offsets: [], body: [] }
  for row, content in shapes {
    set.offsets.push(set.body.size)
    set.body += record(row + 1, content)
  }

  set
}

pub fn Edited.rewrite(edit self, row: Int, take content: List<u8>) {
  if content.size > @shapes[row].size {
    @offsets[row] = @body.size
    @body.grow_by(8 + content.size, 0)
  }

  @body = patched(@body, @offsets[row], record(row + 1, content))
  @shapes[row] = content
}

fn Edited.file(self, body: List<u8>) -> List<u8> {
  patched(geometry_of([body]), 32, little([@code]))
}

pub fn Edited.geometry(self) -> List<u8> { @file(@body) }

pub fn Edited.index(self) -> List<u8> {
  entries = List.filled_by(@shapes.size, row => big([
    50 + @offsets[row] / 2,
    @shapes[row].size / 2,
  ]))
  @file(entries.flatten())
}

// A PolygonZ without measures, whose points are all at one height.
pub fn level(ring: List<Point>, height: F64) -> List<u8> {
  heights = ring.map(_ => height)
  patched(polygon([ring]), 0, little([15])) + floats(range_of(heights)) + floats(heights)
}
