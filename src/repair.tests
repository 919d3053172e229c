import random
import ./attributes { Unreadable }
import ./drawn { Drawn, arch }
import ./edits { Edited, drawn_days, level }
import ./header { Foreign }
import ./pairing { Doubt }
import ./plane { Point }
import ./samples {
  big, empty_shape, floats, geometry_of, index_of, little, numbered, patched, polygon, record,
  shapes_in, table_of,
}
import ./sketches { square }

fn sound_shapes() -> List<List<u8>> {
  [
    empty_shape,
    polygon([square(0, 5), square(1, 2).reversed()]),
    empty_shape,
    polygon([square(6, 9)]),
  ]
}

fn set_of(shapes: [List<u8>]) -> Shapefile {
  pieces = numbered(shapes)
  Shapefile {
    geometry: geometry_of(pieces),
    index: index_of(pieces, List.filled_by(shapes.size, at => at)),
    table: table_of(shapes.size),
  }
}

fn repaired(set: Shapefile) -> Outcome { repair_set(set.geometry, set.index, set.table) }

// Expects the sound set back, and returns the report.
fn restore(geometry: [u8], index: [u8]?) -> List<Text> {
  outcome = repair_set(geometry, index, table_of(4))
  expect outcome.set == set_of(sound_shapes())
  outcome.report.lines()
}

test "a sound set comes out as it went in, and so does one with no shapes" {
  sound = set_of(sound_shapes())
  expect repaired(sound) == Outcome { set: sound, report: Report {} }
  bare = geometry_of([], reach: 0.0)
  expect repair_set(bare, bare, table_of(0)).set
    == Shapefile { geometry: bare, index: bare, table: table_of(0) }
}

test "a missing, short or wrong index is rebuilt" {
  Shapefile { geometry, index, .. } = set_of(sound_shapes())
  expect restore(geometry, none) == ["fixable: index: it's missing"]
  expect restore(geometry, index[..7]) == ["fixable: index: it's cut off in its header"]
  expect restore(geometry, patched(index, 108, big([50])))
    == ["fixable: index: it has the wrong offset for shape 2"]
}

test "an index that skips the empty shapes doesn't shift the rows" {
  pieces = numbered(sound_shapes())
  lines = restore(geometry_of(pieces), index_of(pieces, [1, 3]))
  expect lines[0] == "fixable: index: it has 116 bytes, but its shapes call for 132"
}

test "an index with two entries swapped is refused, even if a third leads nowhere" {
  pieces = numbered(sound_shapes())
  swapped = index_of(pieces, [0, 3, 2, 1])
  index = each(swapped, patched(swapped, 100, big([7])))
  expect repair_set(geometry_of(pieces), index, table_of(4)) fails Doubt.index_disagrees
}

test "wrong headers of files and records are corrected" {
  pieces = numbered(sound_shapes())
  geometry = patched(patched(geometry_of(pieces, reach: 3.0), 32, little([15])), 112, big([7, 8]))
  expect restore(geometry, index_of(pieces, [0, 1, 2, 3], reach: 4.0)) == [
    "fixable: shape 2: its record is numbered 7",
    "fixable: shape 2: it has 212 bytes, but its record says 16",
    "fixable: geometry: its header has the wrong shape type",
    "fixable: geometry: its header has the wrong bounding box",
    "fixable: index: its header has the wrong bounding box",
  ]
}

test "a file that was edited in place is put back in the order of its rows" {
  var pieces = numbered(sound_shapes())
  pieces.push(replace(edit pieces[1], record(2, polygon([square(0, 1)])) + [9, 9]))
  expect restore(geometry_of(pieces), index_of(pieces, [0, 4, 2, 3])) == [
    "fixable: geometry: its records aren't in the order of their numbers",
    "fixable: geometry: it still holds 1 record that the index has replaced",
    "fixable: geometry: it has 2 bytes outside any record",
  ]
}

test "empty shapes don't stretch the file's box to the origin" {
  outcome = repaired(set_of([empty_shape, polygon([]), polygon([square(6, 9)])]))
  expect Header.read(outcome.set.geometry).extent.x.low == 6.0
}

test "a shape that can't be read keeps its row, and the file's box doesn't shrink" {
  var shapes = sound_shapes()
  shapes[3] = patched(shapes[3], 0, little([3]))
  outcome = repaired(set_of(shapes))
  expect outcome.set == set_of(shapes)
  expect outcome.report.lines()
    == ["unrepaired: shape 4: it isn't the same kind of shape as the file's"]
}

test "a table with too few or too many rows is refused" {
  sound = set_of(sound_shapes())
  expect repair_set(sound.geometry, sound.index, table_of(each(2, 5))) fails Doubt.counts_differ(
    4,
    _,
  )
}

test "a lost row isn't made up for by a lost shape" {
  sound = set_of(sound_shapes())
  table = sound.table[..65] + sound.table[74..]
  cut = sound.geometry[..sound.geometry.size - 136]
  expect repair_set(cut, each(none, some(sound.index)), table) fails Doubt.both_have_shrunk
  expect repair_set(
    geometry_of(numbered(sound_shapes()[..3])),
    sound.index,
    table,
  ) fails Doubt.both_have_shrunk
}

test "a table's wrong count is corrected if nothing else speaks of more shapes" {
  sound = set_of(sound_shapes())
  table = patched(sound.table, 4, little([each(0, 3, 5)]))
  expect repair_set(sound.geometry, each(none, some(sound.index)), table).set == sound
}

test "without numbers or an index, bytes that aren't shapes put the count in doubt" {
  var pieces = sound_shapes().map(content => record(0, content))
  expect restore(geometry_of(pieces), none).size == 5
  pieces[2] += [9, 9]
  expect repair_set(geometry_of(pieces), none, table_of(4)) fails Doubt.count_is_a_guess
}

test "records that count from 0 don't move up a row if the first is missed" {
  shapes = [empty_shape, polygon([square(0, 9)]), polygon([square(1, 2)])]
  pieces = List.filled_by(3, at => big([at, shapes[at].size]) + shapes[at])
  expect repair_set(geometry_of(pieces), none, table_of(2)) fails Doubt.count_is_a_guess
}

test "a shape that has lost or gained bytes doesn't spoil the next" {
  shapes = [polygon([square(0, 9)]), polygon([square(1, 2)]), empty_shape]
  sound = set_of(shapes)
  geometry = sound.geometry[..200] + sound.geometry[each(184, 198, 202, 216)..]
  expect shapes_in(repair_set(geometry, sound.index, sound.table).set)[1..] == shapes[1..]
}

test "a shape whose counts are lost doesn't spoil the next, even without an index" {
  sound = set_of([polygon([]), empty_shape])
  geometry = sound.geometry[..148] + sound.geometry[152..]
  expect shapes_in(repair_set(geometry, none, sound.table).set)[1] == empty_shape
}

test "a damaged shape that seems to hold a record stays one shape" {
  inner = record(2, empty_shape)
  shapes = [polygon([square(0, 9)]) + inner, empty_shape]
  expect shapes_in(repaired(set_of(shapes)).set) == shapes
}

fn expect_honest_and_settled(damaged: Shapefile, outcome: Outcome) {
  expect (outcome.report.count(:fixable) == 0) == (outcome.set == damaged)
  again = repaired(outcome.set)
  expect again.set == outcome.set
  expect again.report.findings
    == outcome.report.findings.filter(each => each.verdict() is not :fixable)
}

test "whichever byte of the geometry or the index is damaged, the other shapes keep their rows" {
  sound = set_of(sound_shapes())
  value: u8 = each(0, 1, 2, 5, 56, 255)

  // Damage to the file code or the shape type, in the first 36 bytes, makes it another kind of
  // file.
  for at in 36..sound.geometry.size + sound.index.size {
    var damaged = copy sound
    if at < sound.geometry.size {
      damaged.geometry[at] = value
    } else {
      damaged.index[at - sound.geometry.size] = value
    }

    outcome = repaired(damaged)
    expect_honest_and_settled(damaged, outcome)
    for row, content in shapes_in(Shapefile { ..sound, geometry: damaged.geometry }) {
      if content == shapes_in(sound)[row] { expect shapes_in(outcome.set)[row] == content }
    }
  }
}

type Index = missing | sound | damaged_alike

// Repairs a drawn set in which only the records' headers are wrong.
fn expect_sound_set_back(sound: Drawn, damaged: Drawn, index_is: Index) {
  table = table_of(sound.shapes.size)
  index: List<u8>? = match index_is {
    :missing => none
    :sound => sound.index()
    :damaged_alike => damaged.index()
  }

  if index is none and damaged.has_another_rows_number() {
    expect repair_set(damaged.geometry(), none, table) fails Doubt.numbers_disagree
    return
  }

  outcome = repair_set(damaged.geometry(), index, table)
  expect outcome.set == Shapefile { geometry: sound.geometry(), index: sound.index(), table }
  expect outcome.report.count(:unrepaired) == 0
  expect outcome.report.findings.is_empty() == (damaged == sound and index is not none)
}

test "a drawn set comes back sound, whichever of its lengths or its numbers are wrong" (seed: u64) {
  var rng = random.new(seed)
  for _ in 0..20 {
    sound = Drawn(edit rng)
    var mismeasured = copy sound, misnumbered = copy sound
    mismeasured.damage_lengths(edit rng)
    misnumbered.damage_numbers(edit rng)
    for index in Index.all {
      for damaged in [sound, mismeasured, misnumbered] {
        expect_sound_set_back(sound, damaged, index)
      }
    }
  }
}

test "a set with wrong lengths and numbers comes back sound, unless they hide an empty shape" (
  seed: u64,
) {
  var rng = random.new(seed)
  for _ in 0..40 {
    sound = Drawn(edit rng)
    var damaged = copy sound
    damaged.damage_lengths(edit rng)
    damaged.damage_numbers(edit rng)
    expect_sound_set_back(sound, damaged, :sound)
    expect_sound_set_back(sound, damaged, :damaged_alike)
    if not damaged.hides_an_empty_shape() {
      expect_sound_set_back(sound, damaged, :missing)
      continue
    }

    // The set may be refused, but no polygon may change rows.
    outcome = repair_set(damaged.geometry(), none, table_of(sound.shapes.size)) catch Doubt(_) {
      continue
    }

    for row, content in shapes_in(outcome.set) {
      expect content == sound.shapes[row]
        or (sound.shapes[row] == empty_shape and outcome.report.count(:unrepaired) > 0)
    }
  }
}

// An item is a record, an entry of the index or a row.
type Harm = overwrite(u8) | cut_off | remove(u8) | insert_zeros(u8) | remove_item
type Target = geometry | index | table

// A byte of a damaged file, and the row that it belonged to in the sound one.
type Traced { value: u8, row: Int? = none }

fn traced(header: [u8], items: [List<u8>], tail: [u8] = []) -> List<Traced> {
  var bytes = header.map(value => Traced { value })
  for row, item in items { bytes += item.map(value => Traced { value, row }) }

  bytes + tail.map(value => Traced { value })
}

fn values_of(file: [Traced]) -> List<u8> { file.map(byte => byte.value) }

fn Harm.apply(self, edit file: List<Traced>, at: Int) {
  match self {
    :overwrite(value) => file[at].value = value
    :cut_off => file.truncate(at)
    :remove(count) => file.remove_range(at, min(at + count, file.size))
    :insert_zeros(count) => file = file[..at] + List.filled(count, Traced { value: 0 }) + file[at..]
    :remove_item => if file[at].row is some(row) { file.retain(byte => byte.row != row) }
  }
}

// Checks the outcome after each harm.
fn expect_refused_or_paired(sound: Shapefile, harms: [(Target, u16, Harm)]) {
  end_mark = sound.table.size - 1
  var files = [
    traced(sound.geometry[..100], numbered(shapes_in(sound))),
    traced(sound.index[..100], sound.index[100..].chunks(8).map(entry => copy entry)),
    traced(sound.table[..65], sound.table[65..end_mark].chunks(9).map(row => copy row), [0x1a]),
  ]

  var has_grown = [false; 3], has_shrunk = [false; 3]
  for (target, position, harm) in harms {
    size = files[Int(target)].size
    if size == 0 { continue }
    harm.apply(edit files[Int(target)], size - 1 - position % size)
    if files[Int(target)].size > size { has_grown[Int(target)] = true }
    if files[Int(target)].size < size { has_shrunk[Int(target)] = true }

    (geometry, index, table) = (values_of(files[0]), values_of(files[1]), values_of(files[2]))
    damaged = Shapefile { geometry, index, table }
    outcome = repaired(damaged) catch refusal {
      expect match refusal {
        Foreign(_) => geometry.first_items(100) != sound.geometry[..100]
        Unreadable(_) => table != sound.table
        Doubt(:index_disagrees) => index != sound.index or geometry != sound.geometry
        Doubt(:lacks_listed_edit(shape)) => 2 * index.load_be32(92 + 8 * shape) == geometry.size
        Doubt(:numbers_disagree) => geometry != sound.geometry
        Doubt(_) => geometry != sound.geometry or table != sound.table
      }

      continue
    }

    expect_honest_and_settled(damaged, outcome)

    // If a file has both lost and gained bytes, nothing need show that they weren't the same item.
    if [Target.geometry, :table].any(each => has_grown[Int(each)] and has_shrunk[Int(each)]) {
      continue
    }

    expect_own_shapes(sound, files[0], files[2], outcome)
  }
}

// Records start on whole words, after the file's header. If the next record's number has lost its
// first zeros, that looks the same as if this one had lost its last.
fn holds_record(geometry: [Traced], row: Int, content: [u8]) -> Bool {
  whole = record(row + 1, content).map(value => Traced { value, row })
  at = geometry.find_where(byte => byte.row == row) else return false
  if at < 100 or at % 2 == 1 or geometry[at..].first_items(whole.size) != whole { return false }
  after = values_of(geometry[at + whole.size..].first_items(4))
  after.is_empty() or after.starts_with([0, 0, 0])
}

// Zeros that were put after a polygon may be just as many as its measures would take.
fn is_same_shape(content: [u8], sound: [u8]) -> Bool {
  point_count = Int(sound.le32(40) else return content == sound)
  content == sound or content == sound + List.filled(16 + 8 * point_count, u8(0))
}

// No row has another's polygon, and a row whose record is still whole has just that.
fn expect_own_shapes(sound: Shapefile, geometry: [Traced], table: [Traced], outcome: Outcome) {
  shapes = shapes_in(sound)
  (rows_at, row_size) = (Int(outcome.set.table.load_le16(8)), Int(outcome.set.table.load_le16(10)))
  for row, content in shapes_in(outcome.set) {
    owners = table[rows_at + row * row_size..][..row_size].filter_map(byte => byte.row)

    is_whole = owners.all(owner => holds_record(geometry, owner, shapes[owner]))
    is_recognized = content.size > 100 and shapes.has(content)
    expect owners.is_empty()
      or owners.any(owner => is_same_shape(content, shapes[owner]))
      or not (is_whole or is_recognized)
  }
}

test "a badly damaged set is refused for that damage, or each row keeps its own shape" (
  harms: List<(Target, u16, Harm)>,
) {
  expect_refused_or_paired(set_of(sound_shapes()), harms)
}

test "a drawn set with damage anywhere is refused for that damage, or each row keeps its own shape" (
  seed: u64,
) {
  var rng = random.new(seed)
  for _ in 0..20 {
    drawn = Drawn(edit rng)
    table = table_of(drawn.shapes.size)
    sound = Shapefile { geometry: drawn.geometry(), index: drawn.index(), table }
    harms = List.filled_by(4, _ => {
      amount = u8(rng.below(if rng.chance(0.5) { 13 } else { 256 }))
      kinds: [Harm; 5] = [
        :overwrite(amount),
        :cut_off,
        :remove(amount),
        :insert_zeros(amount),
        :remove_item,
      ]
      (Target.all[rng.below(3)], u16(rng.below(65536)), kinds[rng.below(5)])
    })

    expect_refused_or_paired(sound, harms)
  }
}

fn Edited.repaired(self) -> Outcome { repair_set(@geometry(), @index(), table_of(@shapes.size)) }

fn roof(corner_count: Int, height: F64) -> List<u8> {
  level(arch(Point { x: 1.0, y: 1.0 }, corner_count), height)
}

test "the heights that an edit leaves behind a level shape don't become its measures" {
  height = each(0.0, 12.0)
  var set = Edited(15, [roof(5, height), roof(4, height)])
  set.rewrite(0, roof(3, height))
  expect shapes_in(set.repaired().set) == set.shapes
}

test "the heights that an edit leaves behind don't hide a next record that reads as a measure" {
  var set = Edited(15, [roof(6, 12.0), roof(15, 12.0)])
  set.rewrite(0, roof(4, 12.0))
  expect shapes_in(set.repaired().set) == set.shapes
}

test "the points that edits leave behind a PolygonM don't become its measures" {
  start = Point { x: 500000.0, y: 6000000.0 }
  var set = Edited(25, [polygon([arch(start, 6)], 25), empty_shape])
  for corner_count in [4, 3] { set.rewrite(0, polygon([arch(start, corner_count)], 25)) }

  expect shapes_in(set.repaired().set) == set.shapes
}

test "a drawn set that's been edited in place comes back with just its latest shapes" (seed: u64) {
  var rng = random.new(seed)
  for _ in 0..20 {
    set = Edited.drawn(edit rng)
    outcome = set.repaired()
    expect shapes_in(outcome.set) == set.shapes
    expect outcome.report.count(:unrepaired) == 0
  }
}

test "a file that's cut off before an edited shape doesn't bring the old shape back" {
  var set = Edited(15, [roof(3, 12.0), roof(4, 12.0)])
  size_before = set.geometry().size
  set.rewrite(0, roof(9, 12.0))
  cut = set.geometry()[..size_before + each(0, 6, -20)]
  expect repair_set(cut, set.index(), table_of(2)) fails Doubt.edits_are_lost
}

test "offsets and lengths that all count bytes aren't taken for a cut" {
  sound = set_of(each([polygon([square(0, 9)])].list(), sound_shapes()))
  var geometry = patched(sound.geometry, 24, big([sound.geometry.size])), index = sound.index
  for at in 100..index.size by 8 {
    (offset, size) = (2 * Int(index.load_be32(at)), 2 * Int(index.load_be32(at + 4)))
    geometry = patched(geometry, offset + 4, big([size]))
    index = patched(index, at, big([offset, size]))
  }

  expect repair_set(geometry, index, sound.table).set == sound
}

test "wherever an edited set is cut off, it's refused, or no row gets an older shape" (seed: u64) {
  var rng = random.new(seed)
  for _ in 0..5 {
    set = Edited.drawn(edit rng)
    (geometry, index, table) = (set.geometry(), set.index(), table_of(set.shapes.size))
    near_records = set.offsets.map(offset => 100 + offset + rng.between(-4, 12))
    for size in near_records + List.filled_by(5, _ => 100 + rng.below(set.body.size)) {
      outcome = repair_set(geometry[..max(size, 100)], index, table) catch Doubt(_) { continue }
      for row, content in shapes_in(outcome.set) { expect set.shapes[row].starts_with(content) }
    }
  }
}

fn with_index_of(set: Edited, other_day: Edited) -> Outcome {
  repair_set(set.geometry(), other_day.index(), table_of(set.shapes.size))
}

test "with an index from any earlier day, no row gets an older shape" (seed: u64) {
  var rng = random.new(seed)
  for _ in 0..20 {
    days = drawn_days(edit rng)
    latest = days[days.size - 1]
    for day in days {
      outcome = with_index_of(latest, day) catch Doubt(_) { continue }
      expect day.offsets == latest.offsets

      // What an edit left behind may be taken for measures, if the index still counts it.
      for row, content in shapes_in(outcome.set) { expect content.starts_with(latest.shapes[row]) }
    }
  }
}

test "a later record is seen behind what an edit left, even if it's empty or reads as measures" {
  // The heights of 0 that are left, and the later record, can be just the size of measures.
  before = Edited(15, [roof(7, 0.0), roof(6, 0.0)])
  var set = copy before
  set.rewrite(1, roof(each(3, 4, 5), 0.0))
  set.rewrite(0, roof(each(8..20), 0.0))
  if each(false, true) { set.rewrite(0, empty_shape) }

  expect with_index_of(set, before) fails Doubt.has_later_record(1)
}

test "a later record counts even if it's cut off" {
  before = Edited(15, [roof(3, 12.0), roof(4, 12.0)])
  var set = copy before
  set.rewrite(0, roof(9, 12.0))
  for size in before.geometry().size + 12..set.geometry().size {
    cut = set.geometry()[..size]
    expect repair_set(cut, before.index(), table_of(2)) fails Doubt.has_later_record(1)
  }
}

test "a later record counts even if its shape can't be read" {
  sound = set_of(sound_shapes())
  content = polygon([square(0, 9)])
  spoiled = each(patched(content, 0, little([3])), patched(content, 40, little([99])))
  geometry = geometry_of(numbered(sound_shapes()) + [record(2, spoiled)])
  expect repair_set(geometry, sound.index, sound.table) fails Doubt.has_later_record(2)
}

test "a record that's kept is no later copy, though it's cut off and has another row's number" {
  content = polygon([square(0, 9)])
  cut = geometry_of([record(1, empty_shape), record(1, content)])[..200]
  index = index_of(numbered([empty_shape, content[..80]]), [0, 1])
  expect shapes_in(repair_set(cut, index, table_of(2)).set) == [empty_shape, content[..80]]
}

test "a leftover coordinate that spells a row's number isn't a later record" {
  // This x was once an F32, so its low bytes read as 32.
  start = Point { x: F64.from_bits(0x411f_4564_2000_0000), y: 6000000.0 }
  var set = Edited(5, List.filled(32, polygon([arch(start, 3)])))
  for corner_count in [5, each(3, 4)] { set.rewrite(30, polygon([arch(start, corner_count)])) }

  expect shapes_in(set.repaired().set) == set.shapes
}

test "an edited set is refused if what's left behind reads as a record with no row's number" {
  var set = Edited(15, [roof(5, 12.0), roof(4, 12.0)])
  left_behind = record(7, empty_shape)
  set.rewrite(0, roof(3, 12.0))
  set.body = patched(set.body, 8 + set.shapes[0].size, left_behind)
  expect set.repaired() fails Doubt.counts_differ(3, 2)
}

test "a set that's refused for another reason keeps it, though it has a later record" {
  pieces = numbered(sound_shapes()) + [record(1, empty_shape) + [9, 9]]
  table = patched(table_of(4), 4, little([5]))
  index = index_of(pieces, [0, 1, 2, 3])
  expect repair_set(geometry_of(pieces), index, table) fails Doubt.both_have_shrunk
  expect repair_set(geometry_of(pieces), none, table_of(4)) fails Doubt.counts_differ(5, 4)
}

test "with an index from a later day, a set is refused if it lists the next record to be added" (
  seed: u64,
) {
  var rng = random.new(seed)
  for _ in 0..10 {
    days = drawn_days(edit rng)
    for at, set in days {
      for later in days[at..] {
        if later.offsets.has(set.body.size) { expect with_index_of(set, later) fails Doubt(_) }
      }
    }
  }
}

// The sound set's index, with these offsets in words. Its geometry ends at 240.
fn index_with(offsets: [Int]) -> List<u8> {
  lengths = [2, 106, 2, 64, 2]
  entries = List.filled_by(offsets.size, row => big([offsets[row], lengths[row]]))
  geometry_of(entries)
}

test "the lowest entry that starts where the geometry ends is named, whatever lies beyond" {
  Shapefile { geometry, table, .. } = set_of(sound_shapes())
  index = index_with([each(50, 300), 240, 166, each(172, 240, 300)])
  expect repair_set(geometry, index, table) fails Doubt.lacks_listed_edit(2)
}

test "an entry near the end, or in an index that's wrong in other ways, is just rebuilt" {
  offsets: List<Int> = each(
    [50, 239, 166, 172],
    [50, 241, 166, 172],
    [0, 240, 166, 172],
    [50, 240, 166, 166],
    [50, 240, 166],
    [50, 240, 166, 172, 240],
  )
  _ = restore(set_of(sound_shapes()).geometry, index_with(offsets))
}

fn zeros(count: Int) -> List<u8> { List.filled(count, u8(0)) }

// The shapes are mostly of one size, as a grid's cells are, so an index can fit them in any order.
fn drawn_cells(edit rng: random.Rng) -> List<List<u8>> {
  List.filled_by(1 + rng.below(5), row => {
    ring = arch(Point { x: 1.0, y: F64(row) }, if rng.chance(0.8) { 3 } else { 4 })
    if rng.chance(0.25) { empty_shape } else { polygon([ring]) }
  })
}

test "whichever record is lost, and wherever zeros are gained, no row gets another shape" (
  seed: u64,
) {
  var rng = random.new(seed)
  for _ in 0..20 {
    shapes = drawn_cells(edit rng)
    first = [1, 1, 101][rng.below(3)]
    var pieces = List.filled_by(shapes.size, row => record(first + row, shapes[row]))
    lost = pieces.remove(rng.below(shapes.size))
    gained = zeros([12, lost.size, 2 * rng.below(80)][rng.below(3)])
    pieces.insert(rng.below(shapes.size), gained)

    sound = set_of(shapes)
    outcome = repair_set(geometry_of(pieces), sound.index, sound.table) catch Doubt(_) { continue }
    for row, content in shapes_in(outcome.set) {
      is_reported =
        outcome.report.findings.any(each => each is :shape_fault(fault) and fault.shape == row + 1)
      expect content == shapes[row] or (is_reported and content.starts_with(zeros(4)))
    }
  }
}

// Their range is right, or is written as 0 to 0.
fn drawn_measures(count: Int, edit rng: random.Rng) -> List<u8> {
  values = List.filled(count, [0.0, 0.0, -1e39, F64.nan(), 2.5][rng.below(5)])
  if values[0] == 2.5 and rng.chance(0.5) {
    floats([2.5, 2.5] + values)
  } else {
    zeros(16) + floats(values)
  }
}

test "whatever another set's index lists among a polygon's measures, they stay its measures" (
  seed: u64,
) {
  var rng = random.new(seed)
  for _ in 0..20 {
    ring = arch(Point { x: 1.0, y: 1.0 }, [3, 6, 12, rng.between(3, 20)][rng.below(4)])
    bare = [polygon([ring], 25), level(ring, 0.0), level(ring, 5.0)][rng.below(3)]
    measures = drawn_measures(ring.size, edit rng)
    (before, after) = (List.filled(rng.below(3), bare), List.filled(rng.below(2), bare))
    shapes = before + [bare + measures] + after

    // What's listed may take up just as much room as the measures do.
    listed: List<List<u8>> = match rng.below(3) {
      0 => List.filled(measures.size / 12, empty_shape)
      1 => [zeros(measures.size - 8)]
      else => drawn_cells(edit rng)
    }

    (own, other) = (set_of(shapes), set_of(before + [bare] + listed + after))
    expect repair_set(own.geometry, other.index, other.table) fails Doubt(_)
    expect repair_set(own.geometry, other.index, own.table).set == repaired(own).set
  }
}

test "if a refusal counts a drawn set's shapes, it counts them right" (seed: u64) {
  var rng = random.new(seed)
  for _ in 0..20 {
    sound = Drawn(edit rng)
    var damaged = copy sound
    damaged.damage_lengths(edit rng)
    damaged.damage_numbers(edit rng)
    table = table_of(max(sound.shapes.size + rng.between(-2, 2), 0))
    indexes: [List<u8>?; 3] = [none, sound.index(), damaged.index()]
    for index in indexes {
      _ = repair_set(damaged.geometry(), index, table) catch Doubt(doubt) {
        if doubt is :counts_differ(count, _) and count != sound.shapes.size {
          expect damaged.has_blank_header() or damaged.seems_edited()
        }
      }
    }
  }
}

test "a geometry that's sound, padded or cut short is still counted" {
  sound = set_of(sound_shapes())
  whole = sound.geometry
  geometry = each(whole, whole + zeros(512), whole[..whole.size - each(2, 60, 124)].list())
  index = each(none, some(sound.index))
  expect repair_set(geometry, index, table_of(each(3, 5))) fails Doubt.counts_differ(4, _)
}

test "an edited geometry is counted if its numbers or its index show that no record was missed" {
  (row, has_index) = each((0, false), (0, true), (1, true))
  var set = Edited(15, [roof(9, 12.0), roof(9, 12.0)])
  set.rewrite(row, roof(4, 12.0))
  index = if has_index { some(set.index()) } else { none }
  expect repair_set(set.geometry(), index, table_of(3)) fails Doubt.counts_differ(2, 3)
}

test "whichever lengths are wrong, a table that lacks its last rows is refused" (seed: u64) {
  var rng = random.new(seed)
  for _ in 0..20 {
    var set = Drawn(edit rng)
    set.damage_lengths(edit rng)
    if rng.chance(0.5) { set.numbers = set.numbers.map(number => number - 1) }
    row_count = set.shapes.size - rng.between(1, 2)
    if row_count < 1 or set.has_blank_header() { continue }

    expect repair_set(set.geometry(), none, table_of(row_count)) fails Doubt(_)
  }
}
