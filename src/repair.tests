import random
import ./drawn { Drawn }
import ./pairing { Doubt }
import ./samples {
  big, empty_shape, geometry_of, index_of, little, numbered, patched, polygon, record, table_of,
}
import ./sketches { square }

fn sound_shapes() -> List<List<u8>> {
  [
    empty_shape,
    polygon([square(0, 5), square(1, 2).reversed()]),
    empty_shape,
    polygon([square(6, 9)]),
  ]
}

fn set_of(shapes: [List<u8>]) -> Outcome {
  pieces = numbered(shapes)
  Outcome {
    geometry: geometry_of(pieces),
    index: index_of(pieces, List.filled_by(shapes.size, at => at)),
    table: table_of(shapes.size),
    report: Report {},
  }
}

fn Outcome.repaired(self) -> Outcome { repair_set(@geometry, @index, @table) }
fn Outcome.files(self) -> List<List<u8>> { [@geometry, @index, @table] }

// Expects the sound set back, and returns the report.
fn restore(geometry: [u8], index: [u8]?) -> List<Text> {
  outcome = repair_set(geometry, index, table_of(4))
  expect outcome.files() == set_of(sound_shapes()).files()
  outcome.report.lines()
}

test "a sound set comes out as it went in, and so does one with no shapes" {
  expect set_of(sound_shapes()).repaired() == set_of(sound_shapes())
  bare = geometry_of([], reach: 0.0)
  expect repair_set(bare, bare, table_of(0)).files() == [bare, bare, table_of(0)]
}

test "a missing, short or wrong index is rebuilt" {
  Outcome { geometry, index, .. } = set_of(sound_shapes())
  expect restore(geometry, none) == ["fixable: index: it's missing"]
  expect restore(geometry, index[..7]) == ["fixable: index: it's cut off in its header"]
  expect restore(geometry, patched(index, 108, big([50])))
    == ["fixable: index: it has the wrong offset for shape 2"]
}

test "an index that skips the empty shapes doesn't shift the rows" {
  pieces = numbered(sound_shapes())
  lines = restore(geometry_of(pieces), index_of(pieces, [1, 3]))
  expect lines[0] == "fixable: index: it has 116 bytes, but its shapes call for 132"
}

test "an index with two entries swapped is refused, even if a third leads nowhere" {
  pieces = numbered(sound_shapes())
  swapped = index_of(pieces, [0, 3, 2, 1])
  index = each(swapped, patched(swapped, 100, big([7])))
  expect repair_set(geometry_of(pieces), index, table_of(4)) fails Doubt.index_disagrees
}

test "wrong headers of files and records are corrected" {
  pieces = numbered(sound_shapes())
  geometry = patched(patched(geometry_of(pieces, reach: 3.0), 32, little([15])), 112, big([7, 8]))
  expect restore(geometry, index_of(pieces, [0, 1, 2, 3], reach: 4.0)) == [
    "fixable: shape 2: its record is numbered 7",
    "fixable: shape 2: it has 212 bytes, but its record says 16",
    "fixable: geometry: its header has the wrong shape type",
    "fixable: geometry: its header has the wrong bounding box",
    "fixable: index: its header has the wrong bounding box",
  ]
}

test "a file that was edited in place is put back in the order of its rows" {
  var pieces = numbered(sound_shapes())
  pieces.push(replace(edit pieces[1], record(2, polygon([square(0, 1)])) + [9, 9]))
  expect restore(geometry_of(pieces), index_of(pieces, [0, 4, 2, 3])) == [
    "fixable: geometry: its records aren't in the order of their numbers",
    "fixable: geometry: it still holds 1 record that the index has replaced",
    "fixable: geometry: it has 2 bytes outside any record",
  ]
}

test "empty shapes don't stretch the file's box to the origin" {
  outcome = set_of([empty_shape, polygon([]), polygon([square(6, 9)])]).repaired()
  expect Header.read(outcome.geometry).extent.x.low == 6.0
}

test "a shape that can't be read keeps its row, and the file's box doesn't shrink" {
  var shapes = sound_shapes()
  shapes[3] = patched(shapes[3], 0, little([3]))
  outcome = set_of(shapes).repaired()
  expect outcome.files() == set_of(shapes).files()
  expect outcome.report.lines()
    == ["unrepaired: shape 4: it isn't the same kind of shape as the file's"]
}

test "a table with too few or too many rows is refused" {
  sound = set_of(sound_shapes())
  expect repair_set(sound.geometry, sound.index, table_of(each(2, 5))) fails Doubt.counts_differ(
    4,
    _,
  )
}

// Reads the shapes as any other program would, by the index.
fn Outcome.shapes(self) -> List<List<u8>> {
  @index[100..].chunks(8)
    .map(entry => copy @geometry[2 * entry.load_be32(0) + 8..][..2 * entry.load_be32(4)])
}

fn expect_honest_and_settled(damaged: Outcome, outcome: Outcome) {
  expect (outcome.report.count(:fixable) == 0) == (outcome.files() == damaged.files())
  again = outcome.repaired()
  expect again.files() == outcome.files()
  expect again.report.findings
    == outcome.report.findings.filter(each => each.verdict is not :fixable)
}

test "whichever byte of the geometry or the index is damaged, the other shapes keep their rows" {
  sound = set_of(sound_shapes())
  value: u8 = each(0, 1, 2, 5, 56, 255)

  // Damage to the file code or the shape type, in the first 36 bytes, makes it another kind of
  // file.
  for at in 36..sound.geometry.size + sound.index.size {
    var damaged = copy sound
    if at < sound.geometry.size {
      damaged.geometry[at] = value
    } else {
      damaged.index[at - sound.geometry.size] = value
    }

    outcome = damaged.repaired()
    expect_honest_and_settled(damaged, outcome)
    for row, content in Outcome { ..sound, geometry: damaged.geometry }.shapes() {
      if content == sound.shapes()[row] { expect outcome.shapes()[row] == content }
    }
  }
}

type Index = missing | sound | damaged_alike

// Repairs a drawn set in which only the records' headers are wrong.
fn expect_sound_set_back(sound: Drawn, damaged: Drawn, index_is: Index) {
  table = table_of(sound.shapes.size)
  index: List<u8>? = match index_is {
    :missing => none
    :sound => sound.index()
    :damaged_alike => damaged.index()
  }

  if index is none and damaged.has_another_rows_number() {
    expect repair_set(damaged.geometry(), none, table) fails Doubt.numbers_disagree
    return
  }

  outcome = repair_set(damaged.geometry(), index, table)
  expect outcome.files() == [sound.geometry(), sound.index(), table]
  expect outcome.report.count(:unrepaired) == 0
  expect outcome.report.findings.is_empty() == (damaged == sound and index is not none)
}

test "a drawn set comes back sound, whichever of its lengths or its numbers are wrong" (seed: u64) {
  var rng = random.new(seed)
  for _ in 0..20 {
    sound = Drawn(edit rng)
    var mismeasured = copy sound, misnumbered = copy sound
    mismeasured.damage_lengths(edit rng)
    misnumbered.damage_numbers(edit rng)
    for index in Index.all {
      for damaged in [sound, mismeasured, misnumbered] {
        expect_sound_set_back(sound, damaged, index)
      }
    }
  }
}

test "so does one with both wrong, unless nothing shows that an empty shape is there" (seed: u64) {
  var rng = random.new(seed)
  for _ in 0..40 {
    sound = Drawn(edit rng)
    var damaged = copy sound
    damaged.damage_lengths(edit rng)
    damaged.damage_numbers(edit rng)
    expect_sound_set_back(sound, damaged, :sound)
    expect_sound_set_back(sound, damaged, :damaged_alike)
    if not damaged.hides_an_empty_shape() {
      expect_sound_set_back(sound, damaged, :missing)
      continue
    }

    // The set may be refused, but no polygon may change rows.
    outcome = repair_set(damaged.geometry(), none, table_of(sound.shapes.size)) catch Doubt(_) {
      continue
    }

    for row, content in outcome.shapes() {
      expect content == sound.shapes[row]
        or (sound.shapes[row] == empty_shape and outcome.report.count(:unrepaired) > 0)
    }
  }
}

type Harm = overwrite(u8) | cut_off | remove(u8) | insert_zeros(u8)
type Target = geometry | index | table

test "a badly damaged set is refused, or made consistent" (harms: List<(Target, u16, Harm)>) {
  var damaged = set_of(sound_shapes())
  for (target, position, harm) in harms {
    edit file = match target {
      :geometry => damaged.geometry
      :index => damaged.index
      :table => damaged.table
    }

    if file.is_empty() { continue }
    at = file.size - 1 - position % file.size
    match harm {
      :overwrite(value) => file[at] = value
      :cut_off => file.truncate(at)
      :remove(count) => file.remove_range(at, min(at + count, file.size))
      :insert_zeros(count) => file = concat([file[..at], List.filled(count, u8(0)), file[at..]])
    }

    outcome = damaged.repaired() catch _ { continue }
    expect_honest_and_settled(damaged, outcome)
  }
}
