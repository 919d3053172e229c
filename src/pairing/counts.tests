// Sets whose counts of shapes and rows differ, or agree only by chance.
import random
import ../drawn { Drawn }
import ../edited { Edited, roof }
import ../pairing { Doubt }
import ../repair { repair_set }
import ../samples {
  big, empty_shape, geometry_of, little, numbered, patched, polygon, record, table_of,
}
import ../sets { restore, set_of, sound_shapes, zeros }
import ../sketches { square }

test "a table with too few or too many rows is refused" {
  sound = set_of(sound_shapes())
  expect repair_set(sound.geometry, sound.index, table_of(each(2, 5))) fails Doubt.counts_differ(
    4,
    _,
  )
}

test "a lost row isn't made up for by a lost shape" {
  sound = set_of(sound_shapes())
  table = sound.table[..65] + sound.table[74..]
  cut = sound.geometry[..sound.geometry.size - 136]
  expect repair_set(cut, each(none, some(sound.index)), table) fails Doubt.both_have_shrunk
  expect repair_set(
    geometry_of(numbered(sound_shapes()[..3])),
    sound.index,
    table,
  ) fails Doubt.both_have_shrunk
}

test "a table's wrong count is corrected if nothing else speaks of more shapes" {
  sound = set_of(sound_shapes())
  table = patched(sound.table, 4, little([each(0, 3, 5)]))
  expect repair_set(sound.geometry, each(none, some(sound.index)), table).set == sound
}

test "without numbers or an index, bytes that aren't shapes put the count in doubt" {
  var pieces = sound_shapes().map(content => record(0, content))
  expect restore(geometry_of(pieces), none).size == 5
  pieces[2] += [9, 9]
  expect repair_set(geometry_of(pieces), none, table_of(4)) fails Doubt.count_is_a_guess
}

test "records that count from 0 don't move up a row if the first is missed" {
  shapes = [empty_shape, polygon([square(0, 9)]), polygon([square(1, 2)])]
  pieces = List.filled_by(3, at => big([at, shapes[at].size]) + shapes[at])
  expect repair_set(geometry_of(pieces), none, table_of(2)) fails Doubt.count_is_a_guess
}

test "whichever lengths are wrong, a table that lacks its last rows is refused" (seed: u64) {
  var rng = random.new(seed)
  for _ in 0..20 {
    var set = Drawn(edit rng)
    set.damage_lengths(edit rng)
    if rng.chance(0.5) { set.numbers = set.numbers.map(number => number - 1) }
    row_count = set.shapes.size - rng.between(1, 2)
    if row_count < 1 or set.has_blank_header() { continue }

    expect repair_set(set.geometry(), none, table_of(row_count)) fails Doubt(_)
  }
}

test "if a refusal counts a drawn set's shapes, it counts them right" (seed: u64) {
  var rng = random.new(seed)
  for _ in 0..20 {
    sound = Drawn(edit rng)
    var damaged = copy sound
    damaged.damage_lengths(edit rng)
    damaged.damage_numbers(edit rng)
    table = table_of(max(sound.shapes.size + rng.between(-2, 2), 0))
    indexes: [List<u8>?; 3] = [none, sound.index(), damaged.index()]
    for index in indexes {
      _ = repair_set(damaged.geometry(), index, table) catch Doubt(doubt) {
        if doubt is :counts_differ(count, _) and count != sound.shapes.size {
          expect damaged.has_blank_header() or damaged.seems_edited()
        }
      }
    }
  }
}

test "a geometry that's sound, padded or cut short is still counted" {
  sound = set_of(sound_shapes())
  whole = sound.geometry
  geometry = each(whole, whole + zeros(512), whole[..whole.size - each(2, 60, 124)].list())
  index = each(none, some(sound.index))
  expect repair_set(geometry, index, table_of(each(3, 5))) fails Doubt.counts_differ(4, _)
}

test "an edited geometry is counted if its numbers or its index show that no record was missed" {
  (row, has_index) = each((0, false), (0, true), (1, true))
  var set = Edited(15, [roof(9, 12.0), roof(9, 12.0)])
  set.rewrite(row, roof(4, 12.0))
  index = if has_index { some(set.index()) } else { none }
  expect repair_set(set.geometry(), index, table_of(3)) fails Doubt.counts_differ(2, 3)
}
