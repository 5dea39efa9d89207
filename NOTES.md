# Notes

## Rules that must always hold
1. Every sample is background, or else is part of exactly one region.
2. A sample in a stretch that I declared empty is always background.
3. A region is flagged as uncertain exactly when two methods' areas for it differ by more than my margin.
4. The corrected trace is my trace minus the background, sample for sample.
5. A peak that's no wider than I said keeps its area, even if it's broad and low. Noise and drift alone aren't reported as peaks.
6. Input that makes no sense is refused, with the reason. I never get a NaN or an infinity in an answer.
7. Declaring empty a stretch that really is bare floor, however short, doesn't turn noise or drift into peaks, and doesn't spoil a peak's area.
8. What lies inside a declared stretch doesn't hide the peaks away from it.
9. A sample that's listed as dead changes no area and makes no region, however deep it is, beyond the loss of its own reading.
10. Making a break in the axis wider doesn't change the default width.
11. A smooth dome alone, of any height, isn't reported as peaks by the default method, and doesn't spoil the area of a peak on it.
12. Under the default method, a broad, low peak that's clearly found on a level floor isn't lost because the floor curves gently.
13. Under the default method, a peak near an end doesn't turn the background beside it into a region.
14. When I've said how the noise varies, loud noise isn't reported as peaks, and doesn't hide a peak where the trace is quiet.
15. A list of equal figures for the noise gives the answer that the single figure gives, apart from rounding.
16. For counts, the background is the mean count, and is never negative outside the empty stretches. The noise is √(one count × the background), but never less than one count. A chance high count on a low floor isn't a peak.
17. A region's standard error is the square root of the sum of (weight × standard deviation)² over the readings that make up its area.
18. Under the default method, a steep tail at an end doesn't hide or spoil the peaks that are further than the widest peak from that end, and makes no region there. A sharp peak that's nearer, and clearly stands out, is still found.
19. Away from such a tail, the background runs through the bare floor.
20. Joining changes only the regions and the labels. The background, the corrected trace, the noise and the dead samples stay as they are, and so does a region that isn't joined, apart from its number.
21. A joined region is measured and flagged just as any other region is.
22. Under the default method, a clear, sharp peak isn't hidden or spoiled by a tall feature that's further than the widest peak from it, declared or not, even on a short trace. A nearer one that clearly stands out is still found.
23. Under the default method, the level of one window doesn't hide or spoil the peaks in another. Only a gap that's wider than the widest peak parts two windows.
24. A clear, sharp peak on a smooth dome gets a region under every method.

Every rule holds however the noise is given. Rules 5, 7, 8, 11, 12, 14, 18, 19 and 22 to 24 hold within the limits in README.md, which apply in terms of the local noise. Smoothed noise, clipped or padded floors, and noise that varies don't have to work unaided.

## Other rules
- The noise is given in one way at most: as one figure, as a figure for each sample, or by calling the values counts.
- The threshold, a region's edges, dead samples and empty stretches go by the noise at their own place.
- The noise that's reported for counts goes by the chosen method's background. The one that regions are judged by comes from a first fit by asymmetric smoothing, so that all three methods have the same.
- For a dead sample among counts, the noise goes by the median of the three readings on each side.
- A region of counts has to be beyond chance by Poisson's law as well, so on a floor of a few counts it takes more than the threshold alone asks.
- Two upward runs of counts are one region if the gap between them is no longer than one of them, and within 3.5 standard deviations of its level.
- A run of zeros in an empty stretch is an artifact if the floor on each side would have put over 15 counts in it.
- Samples that are over twice as noisy as those beside them don't split a region, for up to a quarter of the widest peak. They count toward its area, which they can even make negative.
- A margin that's a share is of the region's area under the chosen method.
- The chosen method draws the regions. The other two are measured over the same samples, so a bump that only they see isn't reported, unless it's a clear, sharp peak.
- A sharp peak is clear if it's eight times the noise, or `threshold` times if that's more, and as many times the error of the floor that's fitted right beside it. In smoothed noise it has to be higher.
- That floor replaces the default method's under a clear, sharp peak, if the peak had no region or had lost over 3% of its area. Under the other two methods it's used only if the peak had no region, and only where it's lower than theirs.
- Under the default method, a region that's only where the floor has sunk is dropped if a clear, sharp peak stands in it. The peak then gets a region of its own.
- Narrow windows are brought to one level only if one of them has eight samples or more. If they lie on one curve, and a floor that runs on through them fits better, that's used instead.
- Width tells a broad feature from the background. What's much wider than `widest_peak` is background.
- Overlapping peaks with no background between them are one region, and count as one peak for `widest_peak`. An empty stretch cuts a region in two, and a part that doesn't stand out by itself is background.
- An empty stretch that holds no sample doesn't keep two close regions apart, and neither does a dead sample.
- The joining distance is measured between the `to` and the `from` that the regions have unjoined, even if a dead sample is at that edge. It's compared with no allowance for rounding.
- An area is the sum of a region's corrected samples, each times the axis from halfway to one neighbor to halfway to the other. A break in the axis that's wider than `widest_peak` counts as an end of the trace, and adds nothing. Under a method that didn't draw the region, it can be negative.
- An empty stretch may have its ends in either order, be infinite, overlap another or miss the trace. A NaN end is refused.
- In an empty stretch the background is the same under every method. It's the smoothing method's floor, plus whatever the trace has there that isn't noise.
- A step across an artifact is at most twice the range of the trace. If it seems larger, the two sides are fitted as separate traces.
- The more artifacts a trace has, the clearer a step across one has to be. Between artifacts that are very close together, no step is looked for. What a bend in the floor would explain isn't a step.
- A bump's tail that reaches out of its empty stretch is background, if it only falls away and is at most twice as long as the stretch.
- For the noise, the samples outside the empty stretches are compared only with each other.
- The loud and the blank parts of the empty stretches are left out of the noise. Their quiet parts give it alone if they have about 40 samples or more and are clearly quieter than the rest of the trace. If the quiet parts are too few, the loud ones are let in too, on the same terms. The noise is measured from sample to sample, so it reads low on a filtered trace, and the search for regions allows for that separately, which takes a long trace.
- Where the background bends by about the noise or more from one sample to the next, the bend is left out of the noise. That takes 27 undeclared samples.
- A trace that ever repeats a value from one sample to the next, and makes its smallest step at least eight times, is taken for a digitizer's. One such step is then noise, unless `noise` is given.
- The default `widest_peak` is the narrowest width that's at least 16 typical spacings, and at least a fifth of the sum of the gaps that are no wider than itself. It's never more than the whole trace. It may be under a trillionth of it.
- A `widest_peak` that's given and is wider than the trace counts as the trace's width. One that's under two typical spacings, or a trillionth of the trace, is refused.
- An envelope that would pass well under a bare stretch is pinned to it, and the whole floor is then lifted to the middle of the noise. So it can end up a little above the stretch.
- A threshold under 1 is refused, since a region's edges are drawn at one standard deviation.
- A bump that's less than a quarter as high as the background's own bow beneath it is background. Under the default method, a dome that was leveled doesn't count toward that bow. A peak's tail that's as low as that is cut to the length of the peak's taller part.
- Under the default method, there's no region where the trace bows less than a quarter as far as the floor does. The floor has only sagged there.
- In an area, a dead sample's neighbor is usable unless it's past an end of the trace or is listed as dead too. One in an empty stretch is usable. With one usable neighbor, the sample counts as that one's corrected value, and with none as 0.
- A dead sample is in a region if the nearest live sample on either side is. The floor runs straight through it, and stays level if it's at an end of the trace.
- A sample with no undeclared neighbor is dead only if it's also far below the nearest undeclared samples. No sample is dead if that would leave fewer than three.
- An end is steep if it's at least six standard deviations off the floor that the rest of the trace leads to, and further than a smooth floor could be. It isn't if the trace rises from it and soon falls back, as it does across a whole peak.
- In the steepest part of a tail, the widest peak is narrower than the user's, so a broad peak there may be background. If that part has only a few samples, its background is the trace itself.
- A floor that hasn't settled after 20 passes is used as it stands.
