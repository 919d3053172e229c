// Sets that were edited in place, with their own index or one from another day.
import random
import ../assembly { Shapefile }
import ../drawn { arch }
import ../edited { Edited, drawn_days, roof }
import ../pairing { Doubt }
import ../plane { Point }
import ../repair { Outcome, repair_set }
import ../samples {
  big, empty_shape, geometry_of, index_of, little, numbered, patched, polygon, record, shapes_in,
  table_of,
}
import ../sets { restore, set_of, sound_shapes }
import ../sketches { square }

fn Edited.repaired(self) -> Outcome { repair_set(@geometry(), @index(), table_of(@shapes.size)) }

fn with_index_of(set: Edited, other_day: Edited) -> Outcome {
  repair_set(set.geometry(), other_day.index(), table_of(set.shapes.size))
}

test "a file that was edited in place is put back in the order of its rows" {
  var pieces = numbered(sound_shapes())
  pieces.push(replace(edit pieces[1], record(2, polygon([square(0, 1)])) + [9, 9]))
  expect restore(geometry_of(pieces), index_of(pieces, [0, 4, 2, 3])) == [
    "fixable: geometry: its records aren't in the order of their numbers",
    "fixable: geometry: it still holds 1 record that the index has replaced",
    "fixable: geometry: it has 2 bytes outside any record",
  ]
}

test "the heights that an edit leaves behind a level shape don't become its measures" {
  height = each(0.0, 12.0)
  var set = Edited(15, [roof(5, height), roof(4, height)])
  set.rewrite(0, roof(3, height))
  expect shapes_in(set.repaired().set) == set.shapes
}

test "the heights that an edit leaves behind don't hide a next record that reads as a measure" {
  var set = Edited(15, [roof(6, 12.0), roof(15, 12.0)])
  set.rewrite(0, roof(4, 12.0))
  expect shapes_in(set.repaired().set) == set.shapes
}

test "the points that edits leave behind a PolygonM don't become its measures" {
  start = Point { x: 500000.0, y: 6000000.0 }
  var set = Edited(25, [polygon([arch(start, 6)], 25), empty_shape])
  for corner_count in [4, 3] { set.rewrite(0, polygon([arch(start, corner_count)], 25)) }

  expect shapes_in(set.repaired().set) == set.shapes
}

test "a drawn set that's been edited in place comes back with just its latest shapes" (seed: u64) {
  var rng = random.new(seed)
  for _ in 0..20 {
    set = Edited.drawn(edit rng)
    outcome = set.repaired()
    expect shapes_in(outcome.set) == set.shapes
    expect outcome.report.count(:unrepaired) == 0
  }
}

test "a file that's cut off before an edited shape doesn't bring the old shape back" {
  var set = Edited(15, [roof(3, 12.0), roof(4, 12.0)])
  size_before = set.geometry().size
  set.rewrite(0, roof(9, 12.0))
  cut = set.geometry()[..size_before + each(0, 6, -20)]
  expect repair_set(cut, set.index(), table_of(2)) fails Doubt.edits_are_lost
}

test "offsets and lengths that all count bytes aren't taken for a cut" {
  sound = set_of(each([polygon([square(0, 9)])].list(), sound_shapes()))
  var geometry = patched(sound.geometry, 24, big([sound.geometry.size])), index = sound.index
  for at in 100..index.size by 8 {
    (offset, size) = (2 * Int(index.load_be32(at)), 2 * Int(index.load_be32(at + 4)))
    geometry = patched(geometry, offset + 4, big([size]))
    index = patched(index, at, big([offset, size]))
  }

  expect repair_set(geometry, index, sound.table).set == sound
}

test "wherever an edited set is cut off, it's refused, or no row gets an older shape" (seed: u64) {
  var rng = random.new(seed)
  for _ in 0..5 {
    set = Edited.drawn(edit rng)
    (geometry, index, table) = (set.geometry(), set.index(), table_of(set.shapes.size))
    near_records = set.offsets.map(offset => 100 + offset + rng.between(-4, 12))
    for size in near_records + List.filled_by(5, _ => 100 + rng.below(set.body.size)) {
      outcome = repair_set(geometry[..max(size, 100)], index, table) catch Doubt(_) { continue }
      for row, content in shapes_in(outcome.set) { expect set.shapes[row].starts_with(content) }
    }
  }
}

test "with an index from any earlier day, no row gets an older shape" (seed: u64) {
  var rng = random.new(seed)
  for _ in 0..20 {
    days = drawn_days(edit rng)
    latest = days[days.size - 1]
    for day in days {
      outcome = with_index_of(latest, day) catch Doubt(_) { continue }
      expect day.offsets == latest.offsets

      // What an edit left behind may be taken for measures, if the index still counts it.
      for row, content in shapes_in(outcome.set) { expect content.starts_with(latest.shapes[row]) }
    }
  }
}

test "a later record is seen behind what an edit left, even if it's empty or reads as measures" {
  // The heights of 0 that are left, and the later record, can be just the size of measures.
  before = Edited(15, [roof(7, 0.0), roof(6, 0.0)])
  var set = copy before
  set.rewrite(1, roof(each(3, 4, 5), 0.0))
  set.rewrite(0, roof(each(8..20), 0.0))
  if each(false, true) { set.rewrite(0, empty_shape) }

  expect with_index_of(set, before) fails Doubt.has_later_record(1)
}

test "a later record counts even if it's cut off" {
  before = Edited(15, [roof(3, 12.0), roof(4, 12.0)])
  var set = copy before
  set.rewrite(0, roof(9, 12.0))
  for size in before.geometry().size + 12..set.geometry().size {
    cut = set.geometry()[..size]
    expect repair_set(cut, before.index(), table_of(2)) fails Doubt.has_later_record(1)
  }
}

test "a later record counts even if its shape can't be read" {
  sound = set_of(sound_shapes())
  content = polygon([square(0, 9)])
  spoiled = each(patched(content, 0, little([3])), patched(content, 40, little([99])))
  geometry = geometry_of(numbered(sound_shapes()) + [record(2, spoiled)])
  expect repair_set(geometry, sound.index, sound.table) fails Doubt.has_later_record(2)
}

test "a record that's kept is no later copy, though it's cut off and has another row's number" {
  content = polygon([square(0, 9)])
  cut = geometry_of([record(1, empty_shape), record(1, content)])[..200]
  index = index_of(numbered([empty_shape, content[..80]]), [0, 1])
  expect shapes_in(repair_set(cut, index, table_of(2)).set) == [empty_shape, content[..80]]
}

test "a leftover coordinate that spells a row's number isn't a later record" {
  // This x was once an F32, so its low bytes read as 32.
  start = Point { x: F64.from_bits(0x411f_4564_2000_0000), y: 6000000.0 }
  var set = Edited(5, List.filled(32, polygon([arch(start, 3)])))
  for corner_count in [5, each(3, 4)] { set.rewrite(30, polygon([arch(start, corner_count)])) }

  expect shapes_in(set.repaired().set) == set.shapes
}

test "an edited set is refused if what's left behind reads as a record with no row's number" {
  var set = Edited(15, [roof(5, 12.0), roof(4, 12.0)])
  left_behind = record(7, empty_shape)
  set.rewrite(0, roof(3, 12.0))
  set.body = patched(set.body, 8 + set.shapes[0].size, left_behind)
  expect set.repaired() fails Doubt.counts_differ(3, 2)
}

test "with an index from a later day, a set is refused if it lists the next record to be added" (
  seed: u64,
) {
  var rng = random.new(seed)
  for _ in 0..10 {
    days = drawn_days(edit rng)
    for at, set in days {
      for later in days[at..] {
        if later.offsets.has(set.body.size) { expect with_index_of(set, later) fails Doubt(_) }
      }
    }
  }
}

// The sound set's index, with these offsets in words. Its geometry ends at 240.
fn index_with(offsets: [Int]) -> List<u8> {
  lengths = [2, 106, 2, 64, 2]
  entries = List.filled_by(offsets.size, row => big([offsets[row], lengths[row]]))
  geometry_of(entries)
}

test "the lowest entry that starts where the geometry ends is named, whatever lies beyond" {
  Shapefile { geometry, table, .. } = set_of(sound_shapes())
  index = index_with([each(50, 300), 240, 166, each(172, 240, 300)])
  expect repair_set(geometry, index, table) fails Doubt.lacks_listed_edit(2)
}

test "an entry near the end, or in an index that's wrong in other ways, is just rebuilt" {
  offsets: List<Int> = each(
    [50, 239, 166, 172],
    [50, 241, 166, 172],
    [0, 240, 166, 172],
    [50, 240, 166, 166],
    [50, 240, 166],
    [50, 240, 166, 172, 240],
  )
  _ = restore(set_of(sound_shapes()).geometry, index_with(offsets))
}
