import ./bounds { Span }
import ./samples { empty_shape, floats, little, patched, polygon }
import ./sketches { square }

fn polygon_in(content: [u8]) -> Polygon {
  kind = kind_of(content) else panic("no kind")
  :polygon(found) = decode(content, kind) else panic("it's empty")
  found
}

test "each kind of polygon is read, and written back the same" {
  (code, has_measures) = each((5, false), (15, false), (15, true), (25, false), (25, true))
  content = polygon([square(1, 9), square(2, 3)], code, has_measures)
  found = polygon_in(content)
  expect found.rings.map(ring => ring.map(vertex => vertex.point)) == [square(1, 9), square(2, 3)]
  expect Extent {}.fitted_to(found.reach()) == found.extent
  expect encode(:polygon(found)) == content
  expect (try possible_sizes(content))[1] == content.size
}

test "both ways of writing an empty shape are kept" {
  content = each(empty_shape, polygon([]))
  expect encode(decode(content, :polygon)) == content
}

test "a missing measure keeps its bits, and is no part of the range" {
  missing = each(floats([-1e39]), little([0x1234, 0xfff8_0000]))
  sound = polygon([square(0, 4)], 25, has_measures: true)
  content = patched(sound, sound.size - 8, missing)
  expect polygon_in(content).reach().m == Span { low: 96.0, high: 104.0 }
  expect encode(:polygon(polygon_in(content))) == content
}

test "a range may say that there are no measures" {
  stated = Extent { m: Span { low: -1e39, high: -1e39 } }
  expect stated.fitted_to(Reach {}) == stated
  expect Extent { m: Span { low: 1.0, high: 2.0 } }.fitted_to(Reach {}) == Extent {}
}

test "the damage to a shape that can't be read is named" {
  sound = polygon([square(0, 4), square(6, 9)])
  expect decode(sound, :polygon_z) fails :wrong_kind
  expect decode(sound[..sound.size - 1], :polygon) fails :cut_short
  expect decode(patched(sound, each(36, 40), little([0xffff_ffff])), :polygon) fails :cut_short
  expect decode(patched(sound, 44, little([1])), :polygon) fails :ring_starts
  expect decode(patched(sound, 48, little([11])), :polygon) fails :ring_starts
  expect decode(
    patched(sound, 60, floats([each(F64.nan(), F64.infinity())])),
    :polygon,
  ) fails :not_finite
}
