// Lines that lie close together are reported as one region.

import backdrop { Label, Method, Options, Separation, Stretch }
import ./scenes { Scene, up_to }
import ./synthetic { Peak }

fn triangle(x: F64, center: F64, height: F64) -> F64 {
  max(0.0, height - height / 4.0 * (x - center).abs())
}

fn four_lines() -> Scene {
  Scene
    .new(up_to(199), x => 10.0 + 0.5 * x)
    .altered((x, y) => y + [60.0, 72.0, 85.0, 150.0].sum(center => triangle(x, center, 20.0)))
}

fn joined_within(joining_distance: F64, scene: Scene, empty: [Stretch] = []) -> Separation {
  scene.declaring(empty).using(Options { noise: 1.0, joining_distance }).separated()
}

// Each region is given as its `from`, its `to`, its area and its standard error.
fn expect_regions(found: Separation, expected: [(F64, F64, F64, Str)]) {
  expect found.regions.size == expected.size
  for number, region in found.regions {
    (from, to, area, error) = expected[number]
    expect (region.from, region.to) == (from, to) and not region.is_uncertain
    expect region.area.is_near(area, 0.005 * area)
    expect region.standard_error.to_fixed(if region.standard_error < 10.0 { 3 } else { 2 }) == error
  }
}

fn ends_of(found: Separation) -> List<(F64, F64)> {
  found.regions.map(region => (region.from, region.to))
}

test "lines that are further apart than the distance keep their own regions" {
  options = each(
    Options { noise: 1.0 },
    Options { noise: 1.0, joining_distance: 0.0 },
    Options { noise: 1.0, joining_distance: 5.9 },
  )

  expect_regions(four_lines().using(options).separated(), [
    (57.0, 63.0, 80.0, "2.646"),
    (69.0, 75.0, 80.0, "2.646"),
    (82.0, 88.0, 80.0, "2.646"),
    (147.0, 153.0, 80.0, "2.646"),
  ])
}

test "two lines that are exactly the distance apart are joined, with the samples between them" {
  found = joined_within(6.0, four_lines())
  expect_regions(found, [
    (57.0, 75.0, 160.0, "4.359"),
    (82.0, 88.0, 80.0, "2.646"),
    (147.0, 153.0, 80.0, "2.646"),
  ])

  expect [66, 78, 85].map(at => found.labels[at]) == [Label.region(0), :background, :region(1)]
}

test "joining chains, under each method and in both directions, and leaves the background alone" {
  scene = four_lines().turned(each(false, true))
  options = Options { noise: 1.0, method: each(Method.all) }
  apart = scene.using(options).separated()
  found = scene.using(Options { ..options, joining_distance: 7.0 }).separated()
  expect_regions(found, [(57.0, 88.0, 240.0, "5.657"), (147.0, 153.0, 80.0, "2.646")])
  expect found.background == apart.background and found.corrected == apart.corrected
}

test "a joined region may be wider than the widest peak" {
  found = joined_within(59.0, four_lines())
  expect_regions(found, [(57.0, 153.0, 320.0, "9.849")])
  expect found.widest_peak == 39.8
}

test "the distance is in the units of the positions, on a falling axis too" {
  scene = Scene { ..four_lines(), positions: up_to(199).map(x => 0.5 * x) }.turned(false, true)
  expect_regions(joined_within(3.0, scene), [
    (76.5, 73.5, 40.0, "1.323"),
    (44.0, 41.0, 40.0, "1.323"),
    (37.5, 28.5, 80.0, "2.179"),
  ])
}

test "the counts between two joined lines add to the standard error" {
  counts = Scene
    .new(up_to(199), _ => 100.0)
    .altered((x, y) => y + [60.0, 72.0].sum(center => triangle(x, center, 400.0)))
  found = counts.told(:counted).using(Options { joining_distance: 6.0 }).separated()
  expect_regions(found, [(57.0, 75.0, 3200.0, "71.41")])
}

test "a noisy triplet is one region, and is flagged by its own three areas" {
  set_time_limit(120s)
  lines = [(470.0, 30.0), (500.0, 60.0), (530.0, 30.0), (800.0, 50.0)].map(
    ((center, height)) => Peak { center, width: 2.0, height }
  )
  clean =
    Scene.new(up_to(1000), x => 100.0 + 0.02 * x, lines).using(Options { joining_distance: 30.0 })
  var right = 0, flagged = 0, unflagged = 0
  for seed in 0..100 {
    scene = clean.noisy(1.0, seed)
    if scene.separated().regions is [triplet, single]
        and triplet.area.is_near(601.6, 60.16)
        and single.area.is_near(250.7, 25.07) {
      right += 1
    }

    for region in scene.with_margin(:area(2.0)).separated().regions {
      areas = Method.all.map(method => region.areas.under(method)).sorted_by(area => area)
      expect region.is_uncertain == (areas[2] - areas[0] > 2.0)
      if region.is_uncertain { flagged += 1 } else { unflagged += 1 }
    }
  }

  expect right >= 95 and flagged > 0 and unflagged > 0
}

test "a distance that's negative or not finite is refused" {
  distance = each(-1.0, -1e-300, F64.nan(), F64.infinity(), -F64.infinity())
  expect joined_within(distance, four_lines()) fails :invalid_joining_distance
}

test "a sample that's declared empty stays background, and keeps the lines beside it apart" {
  at = each(64..69)
  found = joined_within(7.0, four_lines(), [Stretch { from: F64(at), to: F64(at) }])
  expect found.labels[64..69].all(label => label == :background)
  expect_regions(found, [
    (57.0, 63.0, 80.0, "2.646"),
    (69.0, 88.0, 160.0, "4.472"),
    (147.0, 153.0, 80.0, "2.646"),
  ])
}

test "the halves of a line that an empty stretch cuts aren't joined again" {
  found = joined_within(F64.max_value(), four_lines(), [Stretch { from: 72.0, to: 72.0 }])
  expect ends_of(found) == [(57.0, 71.0), (73.0, 153.0)]
}

test "a stretch that holds no sample doesn't keep two lines apart" {
  found = joined_within(7.0, four_lines(), [Stretch { from: 66.2, to: 66.8 }])
  expect_regions(found, [(57.0, 88.0, 240.0, "5.657"), (147.0, 153.0, 80.0, "2.646")])
}

test "a dead sample between two joined lines changes no area" {
  found = joined_within(7.0, four_lines().altered((x, y) => if x == 66.0 { -9999.0 } else { y }))
  expect found.dead_samples == [66] and found.labels[66] == :region(0)

  // Of the 32 readings, the dead one weighs nothing, and its neighbors weigh 1.5.
  expect_regions(found, [(57.0, 88.0, 240.0, "5.788"), (147.0, 153.0, 80.0, "2.646")])
}

test "the distance is from a region's edge, even if that's a dead sample" {
  scene = four_lines().altered((x, y) => if x == 63.0 { -9999.0 } else { y })
  expect ends_of(joined_within(5.9, scene))[..2] == [(57.0, 63.0), (69.0, 75.0)]
  expect ends_of(joined_within(6.0, scene))[0] == (57.0, 75.0)
}

test "lines are joined across a break in the axis, which adds nothing to the area" {
  positions = List.filled_by(200, at => F64(if at < 120 { at } else { at + 1000 }))
  scene = Scene { ..four_lines(), positions }
  expect ends_of(joined_within(1058.0, scene)) == [(57.0, 88.0), (1147.0, 1153.0)]

  // Of the 97 readings, the two beside the break weigh a half.
  expect_regions(joined_within(1059.0, scene), [(57.0, 1153.0, 320.0, "9.772")])
}
