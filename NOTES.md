# Notes

## Rules that must always hold
1. Every sample is background, or else is part of exactly one region. A sample in a stretch that I declared empty is always background.
2. A region is flagged as uncertain exactly when two methods' areas for it differ by more than my margin.
3. The corrected trace is my trace minus the background, sample for sample.
4. Input that makes no sense is refused, with the reason. I never get a NaN or an infinity in an answer.
5. A peak that's no wider than I said keeps its area, even if it's broad and low. Noise and drift alone aren't reported as peaks. Under the default method, a peak near an end doesn't turn the background beside it into a region, and all of this also holds:
   - on a gentle curve, and on a smooth dome of any height
   - further than the widest peak from an end that has a steep tail, where the background runs through the bare floor
   - whatever the level of another window. Only a gap that's wider than the widest peak parts two windows.
6. A clear, sharp peak on a smooth dome gets a region under every method. Under the default method, a tall feature that's further than the widest peak from it doesn't hide or spoil it, declared or not, even on a short trace. Nearer to a feature or a steep tail, one that clearly stands out is still found.
7. Declaring bare floor empty, however short the stretch, doesn't turn noise or drift into peaks, or spoil a peak's area. What lies inside a declared stretch doesn't hide the peaks away from it.
8. A sample that's listed as dead changes no area and makes no region, however deep it is, beyond the loss of its own reading.
9. Making a break in the axis wider doesn't change the default width.
10. When I've said how the noise varies, loud noise isn't reported as peaks, and doesn't hide a peak where the trace is quiet. A list of equal figures gives the answer that the single figure gives, apart from rounding.
11. For counts, the background is the mean count, and is never negative outside the empty stretches. The noise is √(one count × the background), but never less than one count. A chance high count on a low floor isn't a peak.
12. A region's standard error is the square root of the sum of (weight × standard deviation)² over the readings that make up its area.
13. Joining changes only the regions and the labels, and of a region that isn't joined, only its number. A joined region is measured and flagged just as any other is.

Every rule holds however the noise is given. Rules 5 to 7 hold within the limits in README.md, and so does the first sentence of rule 10.

## Other rules

### Settings
- Of several faults, the reason given is the first of: the margin, the threshold, the joining distance, a stretch's NaN end, the noise, noise given twice, the varying noise, an axis too long for a float, and the widest peak.
- An empty stretch may have its ends in either order, be infinite, overlap another or miss the trace.
- The default `widest_peak` is the narrowest width that's at least 16 typical spacings, and at least a fifth of the sum of the gaps that are no wider than itself. It's never more than the whole trace. It may be under a trillionth of it.
- A `widest_peak` that's given and is wider than the trace counts as the trace's width. One that's under two typical spacings, or a trillionth of the trace, is refused.

### Regions
- The chosen method draws the regions. The other two are measured over the same samples, so a bump that only they see isn't reported, unless it's a clear, sharp peak.
- A region's edges are drawn at one standard deviation. Under a method that didn't draw it, its area can be negative.
- Width tells a broad feature from the background. What's much wider than `widest_peak` is background.
- Overlapping peaks with no background between them are one region. An empty stretch cuts a region in two, and a part that doesn't stand out by itself is background.
- A bump that's less than a quarter as high as the background's own bow beneath it is background. Under the default method, a dome that was leveled doesn't count toward that bow. A peak's tail that's as low as that is cut to the length of the peak's taller part.
- Under the default method, there's no region where the trace bows less than a quarter as far as the floor does, since the floor has only sagged there. A region that's only where the floor has sunk is also dropped if a clear, sharp peak stands in it, and the peak gets a region of its own.
- The joining distance is measured between the `to` and the `from` that the regions have unjoined, even if a dead sample is at that edge. It's compared with no allowance for rounding. Neither a dead sample nor an empty stretch that holds no sample keeps two regions apart.

### Floors
- The rolling minimum and the hull work around a stiff trend, and are lifted to the middle of the noise. One that would pass well under a bare stretch is pinned to it first, so it can end up a little above the stretch.
- Under the default method, each window that's wider than the widest peak gets its own dome and floor. Narrower ones share a fit, once each has had its own level and slope taken out. That's done only if one of them has eight samples or more. If they lie on one curve, and a floor that runs on through them fits better, that's used instead.
- Broad, low peaks are looked for while a dome is fitted, so that it doesn't take them in.
- An end is steep if it's at least six standard deviations off the floor that the rest of the trace leads to, and further than a smooth floor could be. It isn't if the trace rises from it and soon falls back, as it does across a whole peak.
- A dome on a steep tail is fitted on the logarithm of the distance from that end. That goes for each side of a break too, and for the other two methods when they share the dome.
- The steepest part of a tail, usually under a sixth of the trace, has a narrower widest peak than the user's, so a broad peak there may be background. If that part has only a few samples, its background is the trace itself.
- A sharp peak is clear if it's eight times the noise, or `threshold` times if that's more, and as many times the error of the floor that's fitted right beside it. In smoothed noise it has to be higher.
- That floor replaces the default method's under a clear, sharp peak, if the peak had no region or had lost over 3% of its area. Under the other two methods it's used only if the peak had no region, and only where it's lower than theirs.
- A floor that hasn't settled after 20 passes is used as it stands.

### Empty stretches
- A stretch is bare if the floor around it runs through it. It's then fitted like any other floor, and is never discounted. Otherwise it holds an artifact, and the floor is carried across that, with a step if there is one.
- In an empty stretch the background is the same under every method. It's the smoothing method's floor, plus whatever the trace has there that isn't noise.
- A step across an artifact is at most twice the range of the trace. If it seems larger, the two sides are fitted as separate traces.
- The more artifacts a trace has, the clearer a step across one has to be. Between artifacts that are very close together, no step is looked for. What a bend in the floor would explain isn't a step.
- A bump's tail that reaches out of its empty stretch is background, if it only falls away and is at most twice as long as the stretch.
- A run of zeros in an empty stretch is an artifact if the floor on each side would have put over 15 counts in it.

### Noise
- The threshold, a region's edges, dead samples and empty stretches go by the noise at their own place, and quiet samples have more weight in the fit.
- Samples that are over twice as noisy as those beside them don't split a region, for up to a quarter of the widest peak. They count toward its area, which they can even make negative.
- For the estimate, the samples outside the empty stretches are compared only with each other. Where the background bends by about the noise or more from one sample to the next, the bend is left out, which takes 27 undeclared samples.
- The loud and the blank parts of the empty stretches are left out of the noise. Their quiet parts give it alone if they have about 40 samples or more and are clearly quieter than the rest of the trace. If the quiet parts are too few, the loud ones are let in too, on the same terms. The noise is measured from sample to sample, so it reads low on a filtered trace, and the search for regions allows for that separately, which takes a long trace.
- A trace that ever repeats a value from one sample to the next, and makes its smallest step at least eight times, is taken for a digitizer's. One such step is then noise, unless `noise` is given.
- The noise that's reported for counts goes by the chosen method's background. The one that regions are judged by comes from a first fit by asymmetric smoothing, so that all three methods have the same.
- A region of counts has to be beyond chance by Poisson's law as well, so on a floor of a few counts it takes more than the threshold alone asks.
- Two upward runs of counts are one region if the gap between them is no longer than one of them, and within 3.5 standard deviations of its level.

### Dead samples
- A sample with no undeclared neighbor is dead only if it's also far below the nearest undeclared samples. No sample is dead if that would leave fewer than three.
- For a dead sample among counts, the noise goes by the median of the three readings on each side.
- A dead sample is in a region if the nearest live sample on either side is. The floor runs straight through it, and stays level if it's at an end of the trace.
- In an area, a neighbor that's in an empty stretch may stand in for a dead sample.
