# backdrop

Separates a slowly varying background from the peaks that ride on it, in a spectrum, a chromatogram or any other trace. It fits the background in three ways, reports each raised region's area under all three, and flags the areas that depend on the method.

Add it to a Stet program with `stet add PATH_TO_THIS_FOLDER lab/backdrop`. It's pure computation, and needs no grants.

```stet
import lab/backdrop { Stretch, Trace }

fn main() {
  // A slope with one triangular peak. Trace.new(positions, values) takes an axis of your own.
  values = List.filled_by(100, at => 10.0 + 0.5 * F64(at) + F64(max(0, 20 - 5 * (at - 60).abs())))
  trace = Trace.from_values(values)

  // The peaks point up, the methods may differ by 5%, and there's no peak from 0 to 20.
  found = backdrop.separate(trace, :up, :fraction(0.05), [Stretch { from: 0.0, to: 20.0 }])
  for region in found.regions {
    verdict = if region.is_uncertain { "uncertain" } else { "the methods agree" }
    Console.print("{region.from} to {region.to}: area {region.area.to_fixed(1)}, {verdict}")
  }
}
```

This prints `57 to 63: area 80.0, the methods agree`. demo/main.stet is a fuller example, which draws its result.

If the values are counts, as in diffraction or a gamma spectrum, say so. Their noise is loud where the background is high, and quiet where it's low.

```stet
import lab/backdrop { Counts, Options, Trace }

fn main() {
  counts = List.filled_by(100, at => F64(100 + max(0, 400 - 100 * (at - 60).abs())))

  // If each count adds 4 to a value, write Counts { one_count: 4.0 }.
  options = Options { varying_noise: :counts(Counts {}) }
  found = backdrop.separate(Trace.from_values(counts), :up, :fraction(0.1), [], options)
  for region in found.regions {
    Console.print("area {region.area.to_fixed(0)} ± {region.standard_error.to_fixed(0)}")
  }
}
```

This prints `area 1600 ± 48`.

## The call

`separate(trace, direction, margin, empty = [], options = Options {})`

| Argument | Meaning |
|-|-|
| `trace` | At least three finite samples. Positions may be uneven, and may rise or fall, but can't repeat. |
| `direction` | `:up` or `:down`. |
| `margin` | How far two methods' areas may differ: `:area(12.0)`, or `:fraction(0.05)` of the region's area. |
| `empty` | Ranges of positions that have no peaks, ends included: bare floor, or an artifact to leave out. The background follows the trace there, apart from its noise. |
| `options.widest_peak` | The width, from foot to foot, of the broadest feature to protect. **Set this one first.** Leave a little to spare. The default is a fifth of the trace, or 16 samples if that's more. A gap that's wider than the result is a break, and isn't counted. |
| `options.method` | Which gives the background and draws the regions: `:asymmetric_smoothing` (the default), `:rolling_minimum` or `:convex_hull`. |
| `options.noise` | The noise's standard deviation, if you know it and it's the same throughout. |
| `options.varying_noise` | In place of `noise`: `:counts(Counts {})`, or `:per_sample(list)` with a standard deviation for each sample, in the trace's order. Those figures, and `one_count`, have to be finite and above 0. Counts needn't be whole, and can be negative only in an empty stretch. |
| `options.threshold` | How many standard deviations count as raised. The default is 5. |
| `options.joining_distance` | Regions that lie this close together, or closer, are reported as one. It's in the units of the positions, and has to be finite and not negative. The default is 0, which joins nothing. |

The result has a `background`, a `corrected` value, a `local_noise` and a label (`:background` or `:region(n)`) for each sample, the `regions`, the indexes of the `dead_samples`, and the `noise` and `widest_peak` that were used. If the noise varies, `noise` is the median of `local_noise`, or the lower of the two middle ones. A region has its samples `start..end`, its positions `from` and `to`, its `area` and that area's `standard_error`, its `areas` by method, and `is_uncertain`. Areas are in units of value times position, and are positive in the direction of the peaks. Bad input fails with a `Problem`, which prints as a sentence.

### Joining close lines

A well resolved triplet or isotope cluster gets a region for each line. To have it as one, give `Options { joining_distance: 6.0 }`, say. Two neighboring regions are then joined if the last sample of one is no further than that from the first sample of the next, whichever way the axis runs. That's from foot to foot, and not from top to top. Leave a little to spare, since noise moves the feet, and positions such as 0.1 are rounded.

- Joining chains, so a row of close lines becomes one region. It may be wider than `widest_peak`, and may cross a break in the axis.
- The samples between the lines belong to the region, and count toward its three areas and its standard error. It's flagged by those areas, whatever its parts' flags were.
- **Regions aren't joined across a sample that's declared empty,** since that's always background. To have a cluster as one, declare nothing between its lines.
- Only the regions and the labels change. The lines are found as before, so one that's too weak to get a region doesn't link its neighbors.

### The standard error

An area is a weighted sum of readings, and its standard error is the square root of the sum of (weight × the reading's standard deviation)². A dead sample's weight goes to the neighbors that stand in for it. For counts, a reading's standard deviation is √(one count × the reading), or 0 if that's negative. Otherwise it's the noise at that sample.

**It leaves out the background's own error,** and the tails that a region's edges cut off. So it's too small, most of all for a broad or a weak peak, or a long joined region. This is how often the true area was within two standard errors under the default method, in 1,000 made-up traces for each figure. If nothing were left out, it would be 95 in 100.

| Gaussian peak | In 100 |
|-|-|
| 25 samples from foot to foot, and 50 times the noise | 88 |
| The same, 10 times the noise | 80 to 82 |
| 30 samples, 20 times a noise that's given for each sample | 82 to 84 |
| Counts: a strong line, 20 to 30 samples wide, of 4,000 to 20,000 counts | 87 to 93 |
| Counts: a weak line, 40 to 50 samples wide, of about 300 counts on a floor of 3 to 7 | 72 to 76 |
| 150 samples, and 50 times the noise | 54 on a slope, 33 on an arch |
| The same, 3 times the noise | 38 |

## How it works

Unless it's given, the noise is estimated from how far each sample is from the line through its neighbors. Then each method fits a floor, discounts what stands well above it, and fits again until that settles. Averages of several lengths are judged as well as single samples, which protects a feature that's broad and low.

- **Asymmetric smoothing** starts with a smoothing spline that gives little weight to points above it, and ends with the stiffest spline that the noise allows. If the background is plainly curved, a polynomial is taken out of it first. Broad, low peaks are looked for while that's fitted, so that it doesn't take them in. Each window between breaks in the axis gets its own dome and floor, if it's wider than the widest peak. Narrower ones share a fit, once each has had its own level and slope taken out.
- **Rolling minimum** takes the lowest point in a window as wide as the widest peak.
- **Convex hull** stretches overlapping rubber bands under the trace, each a little longer than the widest peak.

The last two work around a stiff trend so that they can follow a curved background, and are lifted to the middle of the noise.

A floor that's fitted to the whole trace can be thrown off by one tall feature. So clear, sharp peaks are also spotted by their shape alone, and each is measured against a polynomial through the floor right beside it. Where a method has lost such a peak, it gets its region and that floor. So it does where the default method has cut its area down.

If the trace begins or ends on a steep tail, such as a solvent front, a laser's wing or a direct beam, the polynomial is fitted on the logarithm of the distance from that end. The steepest part, usually under a sixth of the trace, is fitted as a short trace of its own, so that it can't spoil the rest. That goes for each side of a break too, and for the other two methods when they share the dome.

Noise that varies is used place by place: for the threshold, a region's edges, dead samples and empty stretches, and to give quiet samples more weight in the fit. If it varies by more than a factor of two, the polynomial is taken out first under all three methods.

For counts, the background is the mean count, and the noise is √(one count × the background), but never less than one count. A first fit gives that noise, and the three methods then fit again with it. Few counts are lopsided, so on a low floor a peak also has to be as unlikely by chance as the threshold would be in normal noise.

A dead sample, such as a dropout or a marker of -9999, is left out of the noise and the fit. It stays in `corrected`, but in all three areas it counts as lying on the straight line between its neighbors' corrected values. If one neighbor is missing or dead too, it counts as level with the other, and if both are, as 0. `dead_samples` lists them in order, apart from those in empty stretches.

Each empty stretch is first compared with the floor around it. If that runs through it, the stretch is bare: it's fitted like any other floor, and is never discounted. Otherwise it holds an artifact, such as a solvent front, a dip, a step or blanked values. That's left out of the fit, and the floor is carried across it, with a step if there is one.

A million samples take 5 to 20 seconds, and under 200 MB. With artifacts in empty stretches it takes about twice as long. A `widest_peak` of only a few dozen samples takes over 300 MB. With `varying_noise` it takes about twice as long, and 250 to 330 MB. With a steep tail it takes about 220 MB.

## What it can't tell

If the noise varies, "the noise" below means the noise at that place.

- The flag measures disagreement, and not error. All three methods lose the far tails of a Lorentzian, and the base of a peak that's wider than `widest_peak`. Overlapping peaks count as one, so a group that's wider can lose half its area, not always flagged.
- A peak that's cut off by an end of the trace, or by a break in the axis, is partly or wholly taken for background. A whole one that trails off close to an end can lose a fifth of its area, not always flagged. If it's also low, it can lose half. The table below says how often it's missed.
- **A tall feature can hide low peaks anywhere in the trace, with no warning.** It may be a hump, a rise, a step, a strong line, a slow tail or a deep dip, hundreds of times the noise or more. Under the default method, a sharp peak is safe from about 12 times the noise. At 10 times it's lost in up to 8 draws of 100, and at 7 times in most. A broad peak that's 5 times the noise is always lost. A broad one that's 50 times is lost in up to 5 of 100, and is a tenth or a fifth off in up to 16, not always flagged. The background between the peaks can be far off too, and now and then gets a false region. Cut the feature out, and separate each side as a trace of its own. Declaring it empty does as well for a step, a dip or a tail, but a smooth hump or rise may pass for bare floor, and still hide them.
- Such a feature, and the floor beside it, may come out as regions or as background. A sharp peak within `widest_peak` of it is found if it stands out, but its area may be far off. It may be part of the feature's region, with no flag. Further off, sharp peaks that are 20 to 50 times the noise were lost in up to 3 traces of 1,000 in larger trials, and were over 15% off in about 1 of 100. The rolling minimum and the hull can have a false region there too, or take a peak into one, so use the default method.
- **The steep part of a tail can't always be told from a peak that's cut off.** It may come out as background, or as a region within `widest_peak` of that end. If it holds nothing you want, declare it empty, or trim it off. If it does, measure from further out, so that the peak is clear of the tail. Downward counts on a floor like 1/(x + 20) are such a tail too.
- Within `widest_peak` of a tail's end, a sharp peak that clearly stands out is found, but its area may be off. A broad one there may be lost, or far off. On a tail with a rounded top, or one that's hundreds of thousands of times the noise, so may a sharp one.
- Further off, peaks come out as on a gentle floor, with these exceptions. A tail that falls slowly is followed only as well as a dome is, and so is one with a rounded top that's over a tenth of the trace long. If `widest_peak` is under a twentieth of the trace, peaks that crowd the first few widths can be off, or lost. No tail is looked for in under 30 samples, or if `widest_peak` is the whole trace, and one can then hide low peaks anywhere, as any tall feature can. In each case, declare the tail empty.
- If `widest_peak` is very wide, a third of the trace or more, a tall, broad peak whose foot touches an end may be taken for a tail.
- Nothing under a few billionths of the tallest peak or dome is found. So one sample that marks an overload with a vast number, such as 9.9e37, hides every peak, with no warning. Declare it empty.
- A dip against the direction of the peaks drags the background down around it, unless it's recognized as a dead sample. A deep one gets vast false regions on both sides, which are flagged, and hides low peaks anywhere, with no warning. Under the hull, a deep one can make an area several times too large, though flagged, even two peak widths away. Declare all of it empty, with a little bare floor on each side.
- A sample is dead if it's further below the three on each side of it than five times their range plus five times the noise. On bare floor that's some 30 times the noise, and on a peak's flank it's much more. So a dropout is missed if it's shallower, or within three samples of a break, a declared marker or another dropout of about its depth, or if `widest_peak` is under six spacings. It's then a dip like any other: two of -9999 side by side get two flagged regions of about 280,000. Within a region it counts toward the area, with no flag, or splits the region in two. Declare it empty if it's on bare floor. On a peak that would split the region too, so delete the sample from the trace.
- **A dropout in every four, five or six samples hides every peak, with no warning,** under all three methods. They're taken for noise, and none is listed as dead. Give `noise`, or delete them. One in every three has to be deleted, or the whole trace is one flagged region.
- If the floor's slope changes across an empty stretch, the two sides are fitted as separate traces. On a clean trace that arches, part of the arch may then be reported as a region. So it may beside an artifact at an end of the trace. Artifacts at both feet of a broad peak on an arch can add a quarter to its area, with no flag.
- A step of a few times the noise, or one that's small beside the background's own bend, may be taken for bare floor even though it's declared. It can leave a low region beside the stretch. Among few counts that region can be larger than the real peaks: a step from 2 to 20, with five samples declared, gets one in over 80 draws of 100, nearly always flagged. Declare some 30 samples on each side of it.
- **A row of declared steps can hide or spoil peaks, if they're no further apart than `widest_peak`.** With steps of 100 times the noise every 50 samples, low peaks are all lost with no warning, and a sharp one of 50 times the noise in 8 draws of 100. With steps of 20 times every 200 samples, nearly every draw has an area that's too large, by up to eight times, and about 1 in 20 isn't flagged. Give a `widest_peak` that's narrower than the steps are apart.
- The flank of a peak whose top is declared empty is taken for background, unless the stretch is less than half as long as the flank.
- Unless `varying_noise` is given, the noise is taken to be the same throughout. If peaks cover most samples, or there are only a handful of samples, the estimate is too high and peaks are missed. Give `noise` or an empty stretch. If a stretch is much quieter than the rest of the trace, though not blank, the estimate is too low. Give `noise`.
- **A quiet digitizer is recognized only if its values are as it gave them.** One value between its steps, as from filling in a reading, makes the noise 0, and so does subtracting a drift or multiplying by a gain that varies. Every flicker is then a region, with no flag. If it drifts by under eight steps in all, each step is a region, not always flagged. Give `noise`, as at least half a step.
- Four or more equal spikes on a clean floor are taken for a digitizer's steps, and get no region, with no warning. Give `noise`.
- Noise is reported as peaks, often with no flag, if the floor is clipped at zero, or if the trace is padded with a constant. A clipped floor gets them in most draws. Declare the padding empty, and for a clipped floor give `noise`. For counts, give `varying_noise: :counts(Counts {})`, and declare empty any channels that were cut off or blanked.
- Where the noise jumps to many times as much, the quiet part ends much as a trace does. A peak that runs on into the loud part is kept whole if it stands out there too, though the rolling minimum and the hull can lose a third of it. If it doesn't, its region stops at the edge, and the rolling minimum may miss it. A broad, low peak in a quiet part that's only a width or two long is found less often, and can come out a third low.
- A very loud sample within a region counts toward its area like any other. The standard error shows that, and the flag may not.
- If the noise varies by more than a factor of two, the methods share one dome. They then agree more often, and what that dome gets wrong isn't flagged.
- A floor that falls by many times the noise within a width or so, like a Compton edge, often gets a region on its shoulder, and adds to the area of a peak there. Give a narrower `widest_peak`.
- Noise that has been smoothed gives false regions, usually flagged. That happens often in a trace of up to 200 samples, and in about one in ten of 1,000. Resampled noise is worse. With straight lines between every fourth sample, a quarter of the traces of 1,000 get them under the default method, and half or more under the other two. Give `noise`, which brings that under one in ten, or use the samples as they were recorded.
- A broad, low peak on top of an arch takes in some of the arch. In the tests, that adds up to half of its area, and on the arch's hollow flank it loses up to a fifth. The methods may agree on such an error, so it isn't always flagged.
- On a clean trace that arches, the rolling minimum and the hull may report part of the arch as a region. On a tall dome those regions can be large, and their areas for a real peak far off, so that it's flagged although the default method has it right. They find a clear, sharp peak there, but lose others with no warning: on a dome 3,000 times the noise, half of those that are 7 times the noise, and broad ones even at 50 times. Use the default method on a dome. With next to no noise, the rolling minimum also leaves faint, flagged regions on a slope.
- The default method follows a dome as far as a polynomial can. A parabola may be 1e8 times as high as the noise. On a bell or a lamp's profile that's thousands of times as high, a broad peak near an end can be a tenth off or more, and from tens of thousands on so can other peaks, or they're missed, unless they're clear and sharp. A broad peak on such a dome can leave a low, wide region beside it. A bare dome with a near-corner still gets a region in a few draws of a hundred. A dome that's no wider than `widest_peak` counts as a peak, and one across windows that narrow isn't leveled.
- **Windows are told apart only by gaps that are wider than `widest_peak`.** Across a narrower gap, a change of level is a step like any other. In trials of such traces, a fifth lost a peak with no warning, and half had an area far off, not always flagged. Give a width that's narrower than the gaps. If the windows have only 10 to 20 samples, give `noise` too, since the estimate is then too high, and peaks are lost.
- Under the rolling minimum and the hull, one window's level can double an area in another, and give false regions there. That can get a peak flagged although the default method has it right. Use the default method, or separate each window alone.
- Where part of the axis is sampled far more sparsely than the rest, the default `widest_peak` may make every gap there a break, and a peak there has no area. **Repeated readings at almost the same position can hide every peak** in that way, with no warning: pairs that are a thousandth of a spacing apart do. Give a width.

### How low a broad peak may be

Under the default method, **a peak that's 150 samples from foot to foot is found if it's twice as high as the noise**, in at least 98 draws of 100. Its area then comes out 12% to 15% low in the median, on a level floor or a curved one. Close to an end it has to be three times as high, and can come out a quarter low. With four times as many samples across it, it may be about half as high.

This is how many of 100 such Gaussian peaks were found, in 400 traces of 1,001 samples for each floor and height. The curved floors were a rise, an arch, a decay, a parabola, a lamp's profile and three bells, 100 to 600 times as high as the noise. The narrowest bell, with a standard deviation of 200, gives the lowest figures.

| Height, in times the noise | 1 | 1.5 | 2 | 3 |
|-|-|-|-|-|
| Level floor, center 150 samples or more from an end | 32 | 90 | 100 | 100 |
| Curved floors, the same | 19 to 56 | 80 to 97 | 98 to 100 | 100 |
| Level floor, center 100 samples from an end | 28 | 85 | 95 | 98 |
| Curved floors, the same | 2 to 42 | 21 to 92 | 62 to 98 | 96 to 98 |

## What's proved

These rules say that a result is consistent with itself and with your input. None says that a peak is found, or that the background is the true one. That's only tested.

Whenever `separate` returns a result:

- Every sample is labeled as background and is in no region, or is in just the one region that its label names.
- Every sample in a stretch that was declared empty is labeled as background.
- A region is flagged exactly when two of its three areas differ by more than the margin.
- Each corrected value is the trace's value minus the background.
- A region's `from` and `to` are the positions of its first and last samples.
- A region's `area` is the sum of its corrected values, each times the axis from halfway to one neighbor to halfway to the other, and negated for downward peaks. The listed dead samples are replaced as described above, and a break that's wider than `widest_peak` adds nothing. The default for that width is only tested, and so are the region's other two areas, which the flag depends on.
- A region's `standard_error` is the root of the sum of squares that's described above, with those same weights.
- The regions are in the trace's order, and two neighbors are further apart than `joining_distance`, unless a sample between them is declared empty. All that's said above holds for a joined region too.
- Joining changes only the regions and the labels. A region that has the same samples with and without joining is the same in every way.
- Joining loses no region, and joins two neighbors exactly when they're within `joining_distance`, with no empty sample between them. That's proved of the joining step alone. It's only tested that this step starts from the regions that you'd get without joining.
- `local_noise` is the figure or the list that you gave. For counts, it follows from the background as described above. If you gave nothing, it's the same at every sample. That `noise` is its median is only tested.
- The background of counts is never negative outside the empty stretches, since it's cut off at 0. That it's the mean count is only tested.
- The dead samples are listed in rising order, and none is in an empty stretch. Finding them, and keeping them out of the fit, are only tested.

About what's refused:

- `Trace.new` accepts exactly the traces that are described above. Which reason it gives for the others is only tested.
- `separate` always refuses a margin, a noise or a joining distance that's negative or not finite, a threshold that's under 1 or not finite, a stretch with a NaN end, and a `widest_peak` that's NaN or too narrow. The narrowest depends on the median spacing, and finding that is only tested.
- It also always refuses `noise` together with `varying_noise`, a list of the wrong length, a figure or a `one_count` that isn't finite and above 0, and a negative count outside the empty stretches.
- It refuses nothing else, except with `:overflow`, and any other reason that it gives is true of the input. For a bad figure or a negative count, the index is that of the first.

It's also proved that `separate` always ends, and that no index in it goes out of range. It has a few internal checks that would panic if they failed, and it's only tested that they don't.

## What's checked on every call

No number in a result is a NaN or an infinity. That's proved, but it holds because `separate` checks its answer, and fails with `:overflow` if it has one. That should happen only if the largest value or noise, the largest position or their product is around 1e305 or more. It's only tested that smaller input isn't refused this way.

## What's only tested

It's only tested that the noise, the backgrounds and the regions are right, and so that an area is close to the true one, and that bare stretches are told from artifacts. The tests use made-up traces whose truth is known, and no real instrument's. In those, the default method gets the area of a tall, sharp peak to within 5%, and a crowded one or a tall, broad one to within 10%. On a straight background, it gets a broad one as low as the noise to within 25%.

Domes are tested in seven shapes. Bare ones up to 1e12 times as high as the noise give no region. On those up to 30,000, a sharp peak, or a broad one in the middle half, keeps its area to within 10%. With no joining, a trace with dead samples is tested to give the answer that it gives with them deleted, and the default `widest_peak` is tested against a plain search.

Tall features are tested in five shapes, 300 to 90,000 high, in both directions and with the noise given in each way. Further than the widest peak from one, declared or not, sharp peaks that are 20 to 50 times the noise all keep their areas to within 20% in at least 98 draws of 100, and a crowd of them in 96. A nearer one is found in at least 98, if the floor bows across it by less than half its height. On 60 to 120 samples, a small peak beside a tall one is within 25% in at least 97.

Under each method, a sharp peak on a dome up to a million times the noise is tested to have a region, that's within 20% or is flagged. Raising each of 2 to 11 windows by up to a million times the noise leaves the default method's regions as they were, to within their standard errors, in at least 198 draws of 200.

Broad peaks two or three times as high as the noise are tested on five kinds of curve, against the same draws on a level floor, and also with flat tops and several to a trace. A tall, broad peak near an end of a hump, with little or no noise, is the only region and keeps its area to within 5% in at least 97 draws of 100, and on a straight floor in all of them.

Steep tails are tested in five shapes, 30 to 90,000 high, at either end, in both directions and with the noise given in each way. Beyond the widest peak, they spoil an answer that's right on a level floor in at most 3 draws of 100. That's to say that a peak's area is off by over 20%, or 40% for a broad, low one, that there's a false region, or that the background is off the bare floor by more than the noise. With tails at both ends, on a dome, after a break, or with a tall peak close by, at most 4 draws of 60 are wrong in those ways.

Noise that's given for each sample is tested as a step, a ramp, a burst and blocks, with the loudest up to 100,000 times the quietest, on five drifts and under all three methods. Nearly every draw gives just the true peaks, each to within 10%. Counts are tested on level floors of 0.1 to 5 and on steep decays, in both directions. A list of equal figures is tested to give the single figure's answer.

Joining is tested against a plain model, on drawn traces with dead samples, empty stretches and breaks, under each method, in both directions and with the noise given in each way. A noisy triplet is one region, with its area to within 10%, in at least 95 draws of 100.

Empty stretches are tested on 100 drawn traces for each kind. Where an answer is right with nothing declared, declaring bare stretches spoils it in at most 3, and adding an artifact, or marking scattered samples as missing, and declaring that in at most 5. Even then no peak is lost, any false region is flagged, and the errors are within these limits. For scale, the smallest peak's area is 200.

| Method | A peak's area is within | False regions' total area is at most |
|-|-|-|
| Asymmetric smoothing | 10% | 10 |
| Rolling minimum | 12% | 45 |
| Convex hull | 16% | 140 |

Those limits are for the tests' own draws. In larger trials, about one trace in a thousand with declared artifacts lost a peak, and areas reached 1.4 times the truth with no flag and 2.6 times with one. A false region reached an area of 640, and a few weren't flagged.
