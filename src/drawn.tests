// Draws sound sets at random, and damages their records' headers, with none of the program's code.
import random { Rng }
import ./plane { Point }
import ./samples { big, empty_shape, floats, little, polygon, range_of }

// `lengths` are in words, and they and `numbers` are what the records' headers say.
pub data Drawn { shapes: List<List<u8>>, numbers: List<Int>, lengths: List<Int>, heading: List<u8> }

type Measures = absent | zeros | no_data | once_f32 | precise

// The shapes are small and often empty, so the sizes of some often add up to the size of another.
pub fn Drawn.new(edit rng: Rng) -> Drawn {
  code = [5, 15, 25][rng.below(3)]
  surveyed = Point { x: 512345.1 + rng.float(), y: 6123456.7 + rng.float() }
  origin = if rng.below(2) == 0 { surveyed } else { Point { x: 0.0, y: 0.0 } }
  empty_quarters = rng.below(4)
  var shapes = List<List<u8>>(), points = List<Point>(), measured = List<F64>()
  for row in 0..rng.below(10) {
    if rng.below(4) < empty_quarters {
      shapes.push(if rng.below(5) == 0 { polygon([], code) } else { empty_shape })
      continue
    }

    rings = List.filled_by(1 + rng.below(4) / 3, at => {
      corner_count = 3 + rng.below([2, 10, 24][rng.below(3)])
      arch(Point { x: origin.x + 30.0 * F64(at), y: origin.y + F64(row) }, corner_count)
    })

    style = if code == 5 or rng.below(2) == 0 { :absent } else { Measures.all[rng.below(5)] }
    values = rings.flatten().filter_map(_ => measure(style, edit rng))
    section = if values.is_empty() { [] } else { floats(range_of(values)) + floats(values) }
    shapes.push(polygon(rings, code) + section)
    points += rings.flatten()
    if style is not :no_data { measured += values }
  }

  (x, y) = (range_of(points.map(point => point.x)), range_of(points.map(point => point.y)))
  z = range_of(points.map(point => if code == 15 { 10.0 * point.x + point.y } else { 0.0 }))
  Drawn {
    numbers: List.filled_by(shapes.size, at => at + 1),
    lengths: shapes.map(content => content.size / 2),
    heading: little([1000, code])
      + floats([x[0], y[0], x[1], y[1], z[0], z[1]])
      + floats(range_of(measured)),
    shapes,
  }
}

// A clockwise ring.
pub fn arch(start: Point, corner_count: Int) -> List<Point> {
  List.filled_by(corner_count + 1, at => {
    step = at % corner_count
    Point { x: start.x + F64(step), y: start.y + F64(step * (corner_count - 1 - step)) }
  })
}

fn measure(style: Measures, edit rng: Rng) -> F64? {
  match style {
    :absent => none
    :zeros => 0.0
    :no_data => -1e39
    :once_f32 => F64(F32(rng.float()))
    :precise => rng.float()
  }
}

// Where the record at this position starts, in words.
fn Drawn.offset(self, at: Int) -> Int { 50 + @shapes[..at].sum(content => 4 + content.size / 2) }

fn Drawn.file(self, body: [u8]) -> List<u8> {
  big([9994, 0, 0, 0, 0, 0, 50 + body.size / 2]) + @heading + body
}

pub fn Drawn.geometry(self) -> List<u8> {
  records = List.filled_by(@shapes.size, at => big([@numbers[at], @lengths[at]]) + @shapes[at])
  @file(records.flatten())
}

pub fn Drawn.index(self) -> List<u8> {
  @file(List.filled_by(@shapes.size, at => big([@offset(at), @lengths[at]])).flatten())
}

// Returns one position, or all of them, or about half.
fn Drawn.victims(self, edit rng: Rng) -> List<Int> {
  all = List.filled_by(@shapes.size, at => at)
  match rng.below(3) {
    0 if not all.is_empty() => [rng.below(all.size)]
    1 => all
    else => all.filter(_ => rng.below(2) == 0)
  }
}

fn in_wrong_order(number: Int) -> Int { u32(number).le_bytes().load_be32(0) }

pub fn Drawn.damage_lengths(edit self, edit rng: Rng) {
  for at in @victims(edit rng) {
    right = @shapes[at].size / 2
    to_later_record = @offset(at + 1 + rng.below(@shapes.size - at)) - @offset(at) - 4
    measures_length = 8 + 4 * Int(@shapes[at].le32(40) else 0)
    choices = [
      0,
      rng.below(right + 100),
      2 * right,
      right + 4,
      to_later_record,
      right + measures_length,
      (right - measures_length).abs(),
      in_wrong_order(right),
    ]
    @lengths[at] = choices[rng.below(choices.size)]
  }
}

pub fn Drawn.damage_numbers(edit self, edit rng: Rng) {
  is_alike = rng.below(2) == 0
  usual = rng.below(6)
  for at in @victims(edit rng) {
    choices = [0, at, at + 101, 31, rng.below(2 * @shapes.size), in_wrong_order(at + 1)]
    @numbers[at] = choices[if is_alike { usual } else { rng.below(6) }]
  }
}

// An empty shape with the wrong length has only the run of numbers around it to show that it's
// there.
pub fn Drawn.hides_an_empty_shape(self) -> Bool {
  is_misnumbered = List.filled_by(@shapes.size, at => @numbers[at] != at + 1)
  for at, content in @shapes {
    if content != empty_shape or @lengths[at] == 2 { continue }
    if is_misnumbered[max(at - 1, 0)..min(at + 2, @shapes.size)].has(true) { return true }
  }

  false
}

// Numbers that all count from 0 are just a writer's habit.
pub fn Drawn.has_another_rows_number(self) -> Bool {
  positions = List.filled_by(@shapes.size, at => at)
  @numbers != positions
    and positions.any(at => @numbers[at] != at + 1 and positions.has(@numbers[at] - 1))
}

// An empty shape's record is then twelve zeros, just as padding is.
pub fn Drawn.has_blank_header(self) -> Bool {
  any at, content in @shapes {
    content == empty_shape and @numbers[at] == 0 and @lengths[at] == 0
  }
}

// A record has a length that its counts allow, and the next number isn't on the next record, but on
// a later one. What's between them then looks like the bytes that an edit leaves behind.
pub fn Drawn.seems_edited(self) -> Bool {
  any at, content in @shapes {
    measures_size = 16 + 8 * Int(content.le32(40) else 0)
    [0, measures_size].has((content.size - 2 * @lengths[at]).abs())
      and @numbers[min(at + 2, @shapes.size)..].has(@numbers[at] + 1)
  }
}
