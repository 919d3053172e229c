import random
import ./drawn { Drawn }
import ./pairing { Doubt }
import ./samples {
  big, empty_shape, geometry_of, index_of, little, numbered, patched, polygon, record, shapes_in,
  table_of,
}
import ./sets { repaired, restore, set_of, sound_shapes }
import ./sketches { square }

test "a sound set comes out as it went in, and so does one with no shapes" {
  sound = set_of(sound_shapes())
  expect repaired(sound) == Outcome { set: sound, report: Report {} }
  bare = geometry_of([], reach: 0.0)
  expect repair_set(bare, bare, table_of(0)).set
    == Shapefile { geometry: bare, index: bare, table: table_of(0) }
}

test "a missing, short or wrong index is rebuilt" {
  Shapefile { geometry, index, .. } = set_of(sound_shapes())
  expect restore(geometry, none) == ["fixable: index: it's missing"]
  expect restore(geometry, index[..7]) == ["fixable: index: it's cut off in its header"]
  expect restore(geometry, patched(index, 108, big([50])))
    == ["fixable: index: it has the wrong offset for shape 2"]
}

test "an index that skips the empty shapes doesn't shift the rows" {
  pieces = numbered(sound_shapes())
  lines = restore(geometry_of(pieces), index_of(pieces, [1, 3]))
  expect lines[0] == "fixable: index: it has 116 bytes, but its shapes call for 132"
}

test "wrong headers of files and records are corrected" {
  pieces = numbered(sound_shapes())
  geometry = patched(patched(geometry_of(pieces, reach: 3.0), 32, little([15])), 112, big([7, 8]))
  expect restore(geometry, index_of(pieces, [0, 1, 2, 3], reach: 4.0)) == [
    "fixable: shape 2: its record is numbered 7",
    "fixable: shape 2: it has 212 bytes, but its record says 16",
    "fixable: geometry: its header has the wrong shape type",
    "fixable: geometry: its header has the wrong bounding box",
    "fixable: index: its header has the wrong bounding box",
  ]
}

test "empty shapes don't stretch the file's box to the origin" {
  outcome = repaired(set_of([empty_shape, polygon([]), polygon([square(6, 9)])]))
  expect Header.read(outcome.set.geometry).extent.x.low == 6.0
}

test "a shape that can't be read keeps its row, and the file's box doesn't shrink" {
  var shapes = sound_shapes()
  shapes[3] = patched(shapes[3], 0, little([3]))
  outcome = repaired(set_of(shapes))
  expect outcome.set == set_of(shapes)
  expect outcome.report.lines()
    == ["unrepaired: shape 4: it isn't the same kind of shape as the file's"]
}

test "a shape that has lost or gained bytes doesn't spoil the next" {
  shapes = [polygon([square(0, 9)]), polygon([square(1, 2)]), empty_shape]
  sound = set_of(shapes)
  geometry = sound.geometry[..200] + sound.geometry[each(184, 198, 202, 216)..]
  expect shapes_in(repair_set(geometry, sound.index, sound.table).set)[1..] == shapes[1..]
}

test "a shape whose counts are lost doesn't spoil the next, even without an index" {
  sound = set_of([polygon([]), empty_shape])
  geometry = sound.geometry[..148] + sound.geometry[152..]
  expect shapes_in(repair_set(geometry, none, sound.table).set)[1] == empty_shape
}

test "a damaged shape that seems to hold a record stays one shape" {
  inner = record(2, empty_shape)
  shapes = [polygon([square(0, 9)]) + inner, empty_shape]
  expect shapes_in(repaired(set_of(shapes)).set) == shapes
}

type Index = missing | sound | damaged_alike

// Repairs a drawn set in which only the records' headers are wrong.
fn expect_sound_set_back(sound: Drawn, damaged: Drawn, index_is: Index) {
  table = table_of(sound.shapes.size)
  index: List<u8>? = match index_is {
    :missing => none
    :sound => sound.index()
    :damaged_alike => damaged.index()
  }

  if index is none and damaged.has_another_rows_number() {
    expect repair_set(damaged.geometry(), none, table) fails Doubt.numbers_disagree
    return
  }

  outcome = repair_set(damaged.geometry(), index, table)
  expect outcome.set == Shapefile { geometry: sound.geometry(), index: sound.index(), table }
  expect outcome.report.count(:unrepaired) == 0
  expect outcome.report.findings.is_empty() == (damaged == sound and index is not none)
}

test "a drawn set comes back sound, whichever of its lengths or its numbers are wrong" (seed: u64) {
  var rng = random.new(seed)
  for _ in 0..20 {
    sound = Drawn(edit rng)
    var mismeasured = copy sound, misnumbered = copy sound
    mismeasured.damage_lengths(edit rng)
    misnumbered.damage_numbers(edit rng)
    for index in Index.all {
      for damaged in [sound, mismeasured, misnumbered] {
        expect_sound_set_back(sound, damaged, index)
      }
    }
  }
}

test "a set with wrong lengths and numbers comes back sound, unless they hide an empty shape" (
  seed: u64,
) {
  var rng = random.new(seed)
  for _ in 0..40 {
    sound = Drawn(edit rng)
    var damaged = copy sound
    damaged.damage_lengths(edit rng)
    damaged.damage_numbers(edit rng)
    expect_sound_set_back(sound, damaged, :sound)
    expect_sound_set_back(sound, damaged, :damaged_alike)
    if not damaged.hides_an_empty_shape() {
      expect_sound_set_back(sound, damaged, :missing)
      continue
    }

    // The set may be refused, but no polygon may change rows.
    outcome = repair_set(damaged.geometry(), none, table_of(sound.shapes.size)) catch Doubt(_) {
      continue
    }

    for row, content in shapes_in(outcome.set) {
      expect content == sound.shapes[row]
        or (sound.shapes[row] == empty_shape and outcome.report.count(:unrepaired) > 0)
    }
  }
}
