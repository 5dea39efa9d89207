# backdrop

This package separates a slowly varying background from the peaks that ride on it, in a spectrum, a chromatogram or any other trace. It fits the background in three ways, reports each raised region's area under all three, and flags the areas that depend on the method.

The first half of this page says how to call it, [what's proved](#whats-proved) and [what's only tested](#whats-only-tested). The second half is for when an answer looks wrong, and lists the [limits and remedies](#limits-and-remedies) by what you see.

## A first program

Add the package to a Stet program with `stet add PATH_TO_THIS_FOLDER lab/backdrop`. It's pure computation, and needs no grants. Then put this in src/main.stet, and run it with `stet run`.

```stet
import lab/backdrop { Stretch, Trace }

fn main() {
  // A slope with one triangular peak. Trace.new(positions, values) takes an axis of your own.
  values = List.filled_by(100, at => 10.0 + 0.5 * F64(at) + F64(max(0, 20 - 5 * (at - 60).abs())))
  trace = Trace.from_values(values)

  // The peaks point up, the methods may differ by 5%, and there's no peak from 0 to 20.
  found = backdrop.separate(trace, :up, :fraction(0.05), [Stretch { from: 0.0, to: 20.0 }])
  for region in found.regions {
    verdict = if region.is_uncertain { "uncertain" } else { "the methods agree" }
    Console.print("{region.from} to {region.to}: area {region.area.to_fixed(1)}, {verdict}")
  }
}
```

This prints `57 to 63: area 80.0, the methods agree`. demo/main.stet is a fuller example, which draws its result.

If the values are counts, as in diffraction or a gamma spectrum, say so. Their noise is loud where the background is high, and quiet where it's low.

```stet
import lab/backdrop { Counts, Options, Trace }

fn main() {
  counts = List.filled_by(100, at => F64(100 + max(0, 400 - 100 * (at - 60).abs())))

  // If each count adds 4 to a value, write Counts { one_count: 4.0 }.
  options = Options { varying_noise: :counts(Counts {}) }
  found = backdrop.separate(Trace.from_values(counts), :up, :fraction(0.1), [], options)
  for region in found.regions {
    Console.print("area {region.area.to_fixed(0)} ± {region.standard_error.to_fixed(0)}")
  }
}
```

This prints `area 1600 ± 48`.

## The call

`separate(trace, direction, margin, empty = [], options = Options {})`

| Argument | Meaning |
|-|-|
| `trace` | At least three finite samples. Positions may be uneven, and may rise or fall, but can't repeat. |
| `direction` | `:up` or `:down`. |
| `margin` | How far two methods' areas may differ: `:area(12.0)`, or `:fraction(0.05)` of the region's area under the chosen method. |
| `empty` | Ranges of positions that have no peaks, ends included: bare floor, or an artifact to leave out. The background follows the trace there, apart from its noise. |
| `options.widest_peak` | The width, from foot to foot, of the broadest feature to protect. **Set this one first.** Leave a little to spare. The default is a fifth of the trace, or 16 samples if that's more. A gap that's wider than the result is a break, and isn't counted. |
| `options.method` | Which gives the background and draws the regions: `:asymmetric_smoothing` (the default), `:rolling_minimum` or `:convex_hull`. |
| `options.noise` | The noise's standard deviation, if you know it and it's the same throughout. |
| `options.varying_noise` | In place of `noise`: `:counts(Counts {})`, or `:per_sample(list)` with a standard deviation for each sample, in the trace's order. Those figures, and `one_count`, have to be finite and above 0. Counts needn't be whole, and can be negative only in an empty stretch. |
| `options.threshold` | How many standard deviations count as raised. It has to be at least 1, and the default is 5. |
| `options.joining_distance` | Regions that lie this close together, or closer, are reported as one. It's in the units of the positions, and has to be finite and not negative. The default is 0, which joins nothing. |

The result has a `background`, a `corrected` value, a `local_noise` and a label (`:background` or `:region(n)`) for each sample. It also has the `regions`, the indexes of the `dead_samples`, and the `noise` and `widest_peak` that were used. If the noise varies, `noise` is the median of `local_noise`, or the lower of the two middle ones. Bad input fails with a `Problem`, which prints as a sentence.

A region has its samples `start..end`, its positions `from` and `to`, its `area` and that area's `standard_error`, its `areas` by method, and `is_uncertain`.

- **An area** is the sum of the corrected values, each times the axis from halfway to one neighbor to halfway to the other. A break in the axis adds nothing. It's positive in the direction of the peaks.
- **A dead sample,** such as a dropout or a marker of -9999, is left out of the noise and the fit. It stays in `corrected`, but in all three areas it counts as lying on the straight line between its neighbors' corrected values. If one neighbor is missing or dead too, it counts as level with the other, and if both are, as 0. `dead_samples` leaves out those in empty stretches.
- **A standard error** is the square root of the sum of (weight × standard deviation)² over the readings in an area. A dead sample's weight goes to the neighbors that stand in for it. For counts, a reading's standard deviation is √(one count × the reading), or 0 if that's negative. Otherwise it's the noise at that sample.
- **For counts,** the background is the mean count, and the noise is √(one count × the background), but never less than one count.

A million samples take 5 to 20 seconds, and under 200 MB, or about 230 MB with a steep tail. Artifacts in empty stretches about double the time. So does `varying_noise`, which takes 250 to 330 MB. A `widest_peak` of only a few dozen samples takes over 300 MB.

### Joining close lines

A well resolved triplet gets a region for each line. To have it as one, give `Options { joining_distance: 6.0 }`, say. Two neighbors are joined if the last sample of one is no further than that from the first sample of the next, whichever way the axis runs. Leave a little to spare, since noise moves the feet, and positions such as 0.1 are rounded.

Joining chains, so a region may be wider than `widest_peak`, and may cross a break. It holds the samples between its lines, and is measured and flagged like any other. A line that's too weak to get a region doesn't link its neighbors. **Regions aren't joined across a sample that's declared empty,** so declare nothing between a cluster's lines.

## How it works

Unless it's given, the noise is estimated from how far each sample is from the line through its neighbors. Each method then fits a floor, discounts what stands well above it, and fits again until that settles. Averages of several lengths are judged as well as single samples, which protects a feature that's broad and low.

- **Asymmetric smoothing** takes out any tall dome with a polynomial, and fits the stiffest spline that the noise allows.
- **Rolling minimum** takes the lowest point in a window as wide as the widest peak.
- **Convex hull** stretches overlapping rubber bands under the trace, each a little longer than the widest peak.

Artifacts in empty stretches are left out of the fit, and the steepest part of a tail at an end, such as a solvent front, is fitted apart. Clear, sharp peaks are also spotted by their shape, and given back to a method that has lost them. NOTES.md has the finer rules, and the top of backdrop.stet says where each step is in the code.

## What's proved

These rules say that a result is consistent with itself and with your input. None says that a peak is found, or that the background is the true one. Whenever `separate` returns a result:

- Every sample is labeled as background and is in no region, or is in just the one region that its label names. Every sample in a stretch that was declared empty is background.
- A region is flagged exactly when two of its three areas differ by more than the margin.
- Each corrected value is the trace's value minus the background.
- A region's `from` and `to` are the positions of its first and last samples, and its `area` and `standard_error` are as defined under [The call](#the-call). Its other two areas, which the flag depends on, are only tested, and so is the default `widest_peak`.
- The regions are in the trace's order, and two neighbors are further apart than `joining_distance`, unless a sample between them is declared empty.
- Joining changes only the regions and the labels, and a region that has the same samples with and without it is the same in every way.
- The joining step loses no region, and joins two neighbors exactly when they're within the distance, with no empty sample between them. It's only tested that this step starts from the regions that you'd get without joining.
- `local_noise` is the figure or the list that you gave. For counts it follows from the background, and if you gave nothing it's the same at every sample. That `noise` is its median is only tested.
- The background of counts is never negative outside the empty stretches, since it's cut off at 0. That it's the mean count is only tested.
- The dead samples are listed in rising order, and none is in an empty stretch. Finding them, and keeping them out of the fit, are only tested.

About what's refused:

- `Trace.new` accepts exactly the traces that are described above. Which reason it gives for the others is only tested.
- `separate` always refuses a margin, a noise or a joining distance that's negative or not finite, a threshold that's under 1 or not finite, a stretch with a NaN end, and a `widest_peak` that's NaN or too narrow. The narrowest depends on the median spacing, and finding that is only tested.
- It also always refuses `noise` together with `varying_noise`, a list of the wrong length, a figure or a `one_count` that isn't finite and above 0, and a negative count outside the empty stretches.
- It refuses nothing else, except with `:overflow`, and any other reason that it gives is true of the input. For a bad figure or a negative count, the index is that of the first. Which of several reasons it gives is only tested.

It's also proved that `separate` always ends, and that no index in it goes out of range. It has a few internal checks that would panic if they failed, and it's only tested that they don't.

That no number in a result is a NaN or an infinity is checked on every call. `separate` fails with `:overflow` if there is one, which should happen only if the largest value or noise, the largest position or their product is around 1e305 or more. It's only tested that smaller input isn't refused this way.

## What's only tested

It's only tested that the noise, the backgrounds and the regions are right, and so that an area is close to the true one. The tests in tests/ use made-up traces whose truth is known, and no real instrument's. These are their main results, under the default method unless another is named.

| Subject | What the tests show |
|-|-|
| Ordinary peaks | A tall, sharp peak's area is within 5%, and a crowded or a tall, broad one's within 10%. On a straight floor, a broad one as low as the noise is within 25%. Broad ones of two or three times the noise are found on five kinds of curve. |
| Peaks near an end | A tall, broad one on a nearly clean hump is the only region, and is within 5%, in at least 97 draws of 100. |
| Domes, in seven shapes | Bare ones up to 1e12 times the noise give no region. Up to 30,000, a sharp peak, or a broad one in the middle half, is within 10%. Up to a million, a sharp one is within 20% or flagged under each method. |
| Tall features, in five shapes | Beyond the widest peak, sharp peaks of 20 to 50 times the noise are within 20% in at least 98 draws of 100, and a crowd of them in 96. A nearer one that stands out is found in 98. On 60 to 120 samples, a small peak beside a tall one is within 25% in 97. |
| Steep tails, in five shapes | Beyond the widest peak, they spoil an answer that's right on a level floor in at most 3 draws of 100. Harder cases, such as a tail at each end, are wrong in at most 4 of 60. |
| Windows | Raising each by up to a million times the noise leaves the regions as they were, to within their standard errors, in at least 198 draws of 200. The default width agrees with a plain search. |
| Dead samples | With no joining, a trace gives the answer that it gives with them deleted. |
| Noise that varies | With the loudest up to 100,000 times the quietest, nearly every draw gives just the true peaks, each within 10%, under each method. Counts are tried on floors of 0.1 to 5, and on steep decays. Equal figures give the single figure's answer. |
| Joining | It agrees with a plain model. A noisy triplet is one region, within 10%, in at least 95 draws of 100. |
| Empty stretches | Declaring bare floor spoils a right answer in at most 3 draws of 100, and adding and declaring artifacts or missing samples in at most 5. Even then no peak is lost, and any false region is flagged. Under smoothing, the rolling minimum and the hull, areas are within 10%, 12% and 16%, and false regions total at most 10, 45 and 140, where the smallest peak has 200. |

Those figures are for the tests' own draws. In larger trials with declared artifacts, about one trace in a thousand lost a peak, and areas reached 1.4 times the truth with no flag and 2.6 times with one. A false region reached an area of 640, and a few weren't flagged.

## Limits and remedies

Find what you see below. Each limit is under its main symptom, and its remedy is in italics. A break is a gap in the axis that's wider than `widest_peak`, and a window is the part between two breaks. If the noise varies, "the noise" means the noise at that place.

- [Every peak is missing](#every-peak-is-missing)
- [Some peaks are missing](#some-peaks-are-missing)
- [There's a region, but no peak](#theres-a-region-but-no-peak)
- [An area is wrong](#an-area-is-wrong)
- [A wrong area has no flag, or too small an error](#a-wrong-area-has-no-flag-or-too-small-an-error)

### Every peak is missing

None of these gives a warning.

- **One sample marks an overload with a vast number,** such as 9.9e37. Nothing under a few billionths of the tallest peak or dome is found. *Declare the sample empty.*
- **There's a dropout in every four, five or six samples.** All three methods take them for noise, and none is listed as dead. *Give `noise`, or delete them.* One in every three has to be deleted, or the whole trace is one flagged region.
- **Readings are repeated at almost the same position,** such as a thousandth of a spacing apart, and the default `widest_peak` makes every other gap a break. That can also happen to a part of the axis that's far sparser than the rest, and a peak there has no area. *Give a width.*
- **Four or more equal spikes stand on a clean floor.** They're taken for a digitizer's steps. *Give `noise`.*

### Some peaks are missing

- **A tall feature can hide low peaks anywhere in the trace,** with no warning. It may be a hump, a rise, a step, a strong line, a slow tail or a deep dip, hundreds of times the noise or more. Under the default method, a sharp peak is safe from about 12 times the noise. At 10 times it's lost in up to 8 draws of 100, and at 7 times in most. Further than `widest_peak` from the feature, those of 20 to 50 times were lost in up to 3 traces of 1,000. A broad peak is always lost at 5 times, and in up to 5 draws of 100 at 50 times. *Cut the feature out, and separate each side as a trace of its own.* Declaring it empty does as well for a step, a dip or a tail, but a smooth hump or rise may pass for bare floor, and still hide them.
- **A steep tail isn't always followed.** Beyond `widest_peak` from its end, peaks come out as on a gentle floor, with three exceptions. A tail is followed only as well as a dome is if it falls slowly, or has a rounded top that's over a tenth of the trace long. If `widest_peak` is under a twentieth of the trace, peaks that crowd the first few widths can be off, or lost. No tail is looked for in under 30 samples, or if `widest_peak` is the whole trace, and one then hides low peaks as any tall feature can. *Declare the tail empty.*
- **A peak is at an end.** One that's cut off by an end or a break is partly or wholly taken for background. If `widest_peak` is a third of the trace or more, a tall, broad peak whose foot touches an end may be taken for a tail. A broad, low one close to an end is [missed more often](#how-low-a-broad-peak-may-be).
- **The floor is a tall dome.** The rolling minimum and the hull find a clear, sharp peak there, but lose others with no warning. On a dome 3,000 times the noise, they lose half of those that are 7 times the noise, and broad ones even at 50 times. *Use the default method.* It follows a dome as far as a polynomial can, and a parabola may be 1e8 times the noise. On a bell or a lamp's profile that's tens of thousands of times the noise, it too can miss peaks that aren't clear and sharp.
- **Declared steps are no further apart than `widest_peak`.** With steps of 100 times the noise every 50 samples, low peaks are all lost with no warning, and a sharp one of 50 times the noise in 8 draws of 100. With steps of 20 times every 200 samples, nearly every draw has an area that's too large, by up to eight times, and about 1 in 20 isn't flagged. *Give a `widest_peak` that's narrower than the steps are apart.*
- **The level changes across a gap that's no wider than `widest_peak`.** That's a step like any other. In trials, a fifth of such traces lost a peak with no warning, and half had an area far off, not always flagged. *Give a width that's narrower than the gaps. If the windows have only 10 to 20 samples, give `noise` too,* since its estimate is then too high.
- **Peaks cover most samples, or there are only a handful of samples.** The noise is then estimated too high. *Give `noise` or an empty stretch.*
- **The peak is broad and low.** See [how low it may be](#how-low-a-broad-peak-may-be).

Peaks can also be lost to a deep dip, close to a tail's end, or where the noise jumps. The next two lists have those.

### There's a region, but no peak

- **The noise varies, and you haven't said so.** It's then taken to be the same throughout. *Give `varying_noise`.* If an empty stretch is much quieter than the rest, though not blank, the estimate is too low. *Give `noise`.*
- **The floor is clipped at zero, or padded with a constant.** Noise is then reported as peaks, often with no flag, and on a clipped floor in most draws. *Declare the padding empty, and for a clipped floor give `noise`. For counts, give `varying_noise: :counts(Counts {})`, and declare empty any channels that were cut off or blanked.*
- **The noise has been smoothed or resampled.** Smoothed noise gives false regions, usually flagged, often in a trace of up to 200 samples, and in about one in ten of 1,000. With straight lines between every fourth sample, a quarter of the traces of 1,000 get them under the default method, and half or more under the other two. *Give `noise`, which brings that under one in ten, or use the samples as they were recorded.*
- **A quiet digitizer's values aren't as it gave them.** One value between its steps makes the noise 0, and so does subtracting a drift or multiplying by a gain that varies. Every flicker is then a region, with no flag. If it drifts by under eight steps in all, each step is a region, not always flagged. *Give `noise`, as at least half a step.*
- **A dip points against the peaks,** and drags the background down around it. A deep one gets vast, flagged regions on both sides, and hides low peaks anywhere, with no warning. Under the hull it can make an area several times too large, though flagged, even two peak widths away. *Declare all of it empty, with a little bare floor on each side.*
- **A dropout wasn't recognized as dead,** and so is a dip. A sample is dead if it's further below the three on each side than five times their range plus five times the noise. That's some 30 times the noise on bare floor, and much more on a flank. It's missed if it's shallower, or within three samples of a break, a declared marker or another dropout of about its depth, or if `widest_peak` is under six spacings. Two of -9999 side by side get two flagged regions of about 280,000. Within a region, a missed one counts toward the area, with no flag, or splits the region. *On bare floor, declare it empty. On a peak, delete the sample, since declaring it would split the region too.*
- **The trace begins or ends on a steep tail.** Its steep part can't always be told from a peak that's cut off, and may come out as background, or as a region within `widest_peak` of that end. Downward counts on a floor like 1/(x + 20) are such a tail too. *If it holds nothing you want, declare it empty, or trim it off. If it does, measure from further out, so that the peak is clear of the tail.*
- **There's a tall feature.** It and the floor beside it may come out as regions or as background. The background between the peaks can be far off too, and now and then gets a false region. *Cut the feature out.* The rolling minimum and the hull can have a false region far from it, or take a peak into one. *Use the default method.*
- **The floor falls by many times the noise within a width or so,** like a Compton edge. Its shoulder often gets a region, and adds to the area of a peak there. *Give a narrower `widest_peak`.*
- **A declared step is small:** a few times the noise, or slight beside the background's own bend. It may pass for bare floor, and leave a low region beside the stretch. Among few counts that can be larger than the real peaks. A step from 2 to 20, with five samples declared, gets one in over 80 draws of 100, nearly always flagged. *Declare some 30 samples on each side of it.*
- **The floor arches.** On a clean trace, the rolling minimum and the hull may report part of the arch, and on a tall dome those regions can be large. With next to no noise, the rolling minimum also leaves faint, flagged regions on a slope. *Use the default method.* Under that, a bare dome with a near-corner still gets a region in a few draws of 100, and a broad peak on a tall bell or a lamp's profile can leave a low, wide one beside it. A dome that's no wider than `widest_peak` counts as a peak, and one across windows that narrow isn't leveled.
- **The floor's slope changes across an empty stretch,** so the two sides are fitted as separate traces. On a clean trace that arches, part of the arch may then be a region. So it may beside an artifact at an end of the trace.

### An area is wrong

- **The peak is wider than `widest_peak`, or is a Lorentzian.** All three methods lose the base of the first, and the far tails of the second. Overlapping peaks count as one, so a group that's too wide can lose half its area, not always flagged. *Set `widest_peak` for the whole group.*
- **The peak trails off close to an end.** It can lose a fifth of its area, not always flagged, or half if it's also low.
- **The peak is within `widest_peak` of a tall feature or of a tail's end.** A sharp one is found if it clearly stands out, but its area may be off, and beside a feature far off. It may be part of the feature's region, with no flag. On a tail, a broad one may be lost, or far off. So may a sharp one, if the tail has a rounded top or is hundreds of thousands of times the noise.
- **There's a tall feature further off.** Sharp peaks of 20 to 50 times the noise were over 15% off in about 1 trace of 100. A broad one of 50 times is a tenth or a fifth off in up to 16 draws of 100, not always flagged. *Cut the feature out.*
- **The peak is on an arch.** In the tests, a broad, low one gains up to half of its area on top, and loses up to a fifth on the hollow flank, not always flagged. Artifacts at both feet of a broad one can add a quarter, with no flag. On a bell or a lamp's profile that's thousands of times the noise, a broad peak near an end can be a tenth off or more. From tens of thousands on, so can other peaks, unless they're clear and sharp.
- **The rolling minimum or the hull is thrown off.** On a tall dome their areas can be far off. One window's level can double their area in another, and give false regions there. Either can get a peak flagged although the default method has it right. *Use the default method, or separate each window alone.*
- **The peak's top is declared empty.** Its flank is then taken for background, unless the stretch is less than half as long as the flank.
- **The noise jumps to many times as much,** and the quiet part ends much as a trace does. A peak that runs on into the loud part is kept whole if it stands out there too, though the rolling minimum and the hull can lose a third of it. If it doesn't, its region stops at the edge, and the rolling minimum may miss it. A broad, low peak in a quiet part that's only a width or two long is found less often, and can come out a third low.

The lists above have other causes: a row of declared steps, a change of level across a gap, a tail that isn't followed, a dip, a missed dropout and a falling edge.

### A wrong area has no flag, or too small an error

- **The flag measures disagreement, and not error.** If the noise varies by more than a factor of two, the methods share one dome. They then agree more often, and what that dome gets wrong isn't flagged.
- **A very loud sample counts toward an area like any other.** The standard error shows that, and the flag may not.
- **The standard error leaves out the background's own error,** and the tails that a region's edges cut off. So it's too small, most of all for a broad or a weak peak, or a long joined region.

This is how often the true area was within two standard errors under the default method, in 1,000 made-up traces for each figure. If nothing were left out, it would be 95 in 100.

| Gaussian peak | In 100 |
|-|-|
| 25 samples from foot to foot, and 50 times the noise | 88 |
| The same, 10 times the noise | 80 to 82 |
| 30 samples, 20 times a noise that's given for each sample | 82 to 84 |
| Counts: a strong line, 20 to 30 samples wide, of 4,000 to 20,000 counts | 87 to 93 |
| Counts: a weak line, 40 to 50 samples wide, of about 300 counts on a floor of 3 to 7 | 72 to 76 |
| 150 samples, and 50 times the noise | 54 on a slope, 33 on an arch |
| The same, 3 times the noise | 38 |

### How low a broad peak may be

Under the default method, **a peak that's 150 samples from foot to foot is found if it's twice as high as the noise**, in at least 98 draws of 100. Its area then comes out 12% to 15% low in the median, on a level floor or a curved one. Close to an end it has to be three times as high, and can come out a quarter low. With four times as many samples across it, it may be about half as high.

This is how many of 100 such Gaussian peaks were found, in 400 traces of 1,001 samples for each floor and height. The curved floors were a rise, an arch, a decay, a parabola, a lamp's profile and three bells, 100 to 600 times as high as the noise. The narrowest bell, with a standard deviation of 200, gives the lowest figures.

| Height, in times the noise | 1 | 1.5 | 2 | 3 |
|-|-|-|-|-|
| Level floor, center 150 samples or more from an end | 32 | 90 | 100 | 100 |
| Curved floors, the same | 19 to 56 | 80 to 97 | 98 to 100 | 100 |
| Level floor, center 100 samples from an end | 28 | 85 | 95 | 98 |
| Curved floors, the same | 2 to 42 | 21 to 92 | 62 to 98 | 96 to 98 |
