# Reviews

## 2027-01-09, after the joining distance

I tried made-up traces with known answers, through a caller that isn't committed. They covered tall and crowded peaks, uneven and broken axes, rounded values, counts, thresholds, empty stretches and curved floors, most under all three methods. 60,000 odd inputs, from 3 samples up and from 1e-315 to 1e300, gave no panic and no wrong `:overflow`. On 30,000 of them, joining matched a plain model wherever the settings were accepted. I found no bug in joining. Of 16 awkward traces of 300,000 samples, 15 took under 4 s. The other took 31 s, with a `widest_peak` of 40 and a noise that jumps at random over five decades.

Below, bell(c, s, h) is h·exp(−(x − c)² / (2s²)), and x = 0, 1, … 1000. "The three peaks" are bell(100, 4, 50) + bell(250, 4, 50) + bell(850, 4, 50), and each has an area of 501. Peaks point up, the margin is 10%, nothing random is added, the noise is given as 1, and the other settings are the defaults, unless given. "Draws" add normal noise of 1, and leave it to be estimated.

### Bugs

**1. Under the default method, a smooth hump or rise in the floor hides sharp peaks far from it, with no warning.**

- Input: 100 + bell(550, 50, 1000) + the three peaks, with a `widest_peak` of 50.
- Right answer: three regions of about 501. The peaks are 50 times the noise, and stand on level floor at least six of the hump's standard deviations from it (NOTES.md, rules 5 and 11). README.md allows missed peaks only on a bell that's tens of thousands of times the noise. The other two methods give 499 for each.
- It gave: **no regions at all,** and 100 draws of 100 lose a peak. The background at each peak's top is 136, where the floor is 100.

The same happens with these:

| Floor under the three peaks | Settings | What it gave |
|-|-|-|
| 2000 + 1000·tanh((x − 500) / 60) | `widest_peak` 50 | No regions. The other two methods give 499 for each. |
| The same | The defaults | One false, flagged region from 458 to 648, and none of the peaks. With peaks 400 high, 100 draws of 100 still lose one. |
| 100 + 100000 / (1 + ((x − 550) / 10)²), a tall Lorentzian line | The defaults | That line's region, unflagged, and none of the peaks. |
| 100, with a step up of 1000 after x = 500 | The defaults | One false, flagged region from 501 to 691, and none of the peaks. Declaring the step empty brings them back. |

**2. That hump still hides the peaks when it's declared empty.**

- Input: the first trace of bug 1, with a `widest_peak` of 50 and the stretch from 300 to 800 declared empty. Outside the stretch, the hump is under 0.004.
- Right answer: three regions of about 501. Rule 8 says that what lies inside a declared stretch doesn't hide the peaks away from it.
- It gave: **no regions.** 21 draws of 100 lose a peak. With the tanh floor above, a `widest_peak` of 50 and 300 to 700 declared empty, 95 of 100 do.

**3. What lies beyond a break in the axis hides the peaks before it.** Here x = 0, 1, … 1000 and then 3000, 3001, … 4000. The first window is 100 + the three peaks. Alone, it gives three regions of 499, and that's the right answer here too (rule 5).

- With 100 + bell(3550, 50, 1000) in the second window and a `widest_peak` of 50, the default method gave **no regions,** and 100 draws of 100 lose a peak. README.md says that each window gets its own dome and floor.
- With a level 5000 in the second window and a `widest_peak` of 200, the hull **lost the peak at 850,** and 99 draws of 100 lose a peak. The rolling minimum gave it a flagged region from 773 to 937, with an area of 1,073. The default method had its area right, but flagged it. Both floors are level, and README.md names no such limit.

**4. The rolling minimum and the hull lose sharp peaks on a tall dome, with no warning.**

- Input: 100 + bell(500, 250, 30000) + bell(300, 4, 50) + bell(550, 4, 50) + bell(850, 4, 50), in draws.
- Right answer: a region at each peak (rule 5), as the default method gives. README.md warns that these methods give false regions and wrong, flagged areas on a dome, but not that a peak may vanish.
- It gave: a lost peak in 40 draws of 40 under each. In the first draw, the rolling minimum gave no regions. With a dome of only 3000, it still lost a peak in 40 of 40, and the hull in 37.

### Known gaps, for the owner to decide

README.md or NOTES.md names each of these. I tried them, and they could hurt a user.

- **Two dropouts side by side aren't recognized.** On 100 + the three peaks, -9999 at samples 500 and 501 gives two false regions of about 280,000, and the peak at 250 comes out as 318. All are flagged, and `dead_samples` is empty.
- **Nor is a dropout on a flank.** On the same trace, a 0 at sample 247 splits that peak into 95 and 368, both flagged.
- **One overload marker hides every peak.** With 9.9e37 at sample 500, that sample is the only region.
- **Four equal spikes on a clean floor are taken for a digitizer's steps.** On a level 100, with 150 at samples 200, 400, 600 and 800 and no noise given, the noise comes out as 14.4 and there are no regions. With three spikes, all are found.
- **A quiet digitizer that drifts by under eight steps has its drift reported as peaks.** round(100 + 0.005x), with no noise given, has five regions of 46 to 110, and one isn't flagged.
- **A floor that's clipped at zero** gave an unflagged false region in 22 draws of 40.
- **A tail hides every peak if `widest_peak` is the whole trace.** 100 + 3000·exp(−x / 20), with peaks like those above at 300, 500 and 850 and a `widest_peak` of 1000, has no regions.
- **Joining allows nothing for rounding.** The ticket's four lines at positions 0, 0.1, 0.2, …, with a distance of 0.6, leave the regions that end at 6.3 and begin at 6.9 apart. At whole positions with a distance of 6, they join.
- **One declared sample splits a cluster,** which is the open question in NOTES.md. The four lines, with a distance of 7 and sample 66 declared empty, give 80 and 160 in place of 240.

## 2027-01-09, a second look

The code is as it was for the review above, so its four bugs stand. I looked elsewhere, through a caller that isn't committed: at short traces, many dropouts, many declared steps and markers, many narrow windows, digitizers, resampled data, random and logarithmic axes, masks by `:per_sample`, and the range of `threshold` and `widest_peak`. I also drew 5,000 mixed traces with known peaks under each method, and 30,000 short ones under the default. The library never panicked. Each of 21 awkward traces of 200,000 samples took under 5 s. I didn't try joining again.

The notation and the settings are those of the review above, and the bugs' numbers go on from its.

### Bugs

**5. On a short trace, a tall peak hides a small one far from it, under the default method, with no warning.**

- Input: 100 + bell(20, 1, 10000) + bell(44, 1.5, 20), at x = 0, 1, … 63.
- Right answer: two regions, of about 25,070 and 75 (rule 5). The floor is level, and the small peak is 20 times the noise, narrower than `widest_peak`, and more than that width from the other peak and from the ends. Without the tall peak it gets 73.9, and the other two methods give that with it.
- It gave: **only the tall peak.** The background at 44 is 115.7, where the floor is 100. 95 draws of 100 lose the peak, and 96 with the noise given.
- At x = 0, 1, … 99, 100 + bell(30, 1.5, 10000) + bell(70, 1.5, 20) loses it in 48 draws of 100, with the noise given. It was rare from 128 samples up, and I didn't see it from 200 up.

**6. A dead sample in every four, five or six hides every peak, with no warning.** That's what one failed readout channel gives.

- Input: 100 + the three peaks, with -9999 at x = 2, 7, 12, … 997, and no noise given.
- Right answer: 200 dead samples, and three regions of about 501. Each dropout meets README.md's rule for a dead sample, and none is within three samples of another. With the noise given as 1, that's what it returns.
- It gave: **no regions and no dead samples,** and a noise of 6,110, under all three methods. So do 100 draws of 100, with -9999 or with 0. With -9999 in every seven, it's right.

**7. Declaring a row of steps doesn't keep them from hiding or spoiling peaks.** Here x = 0, 1, … 999, and the peaks are bell(125, 2, 50) + bell(425, 2, 50) + bell(825, 2, 50). The two samples at each step are declared empty, as 49 to 50, 99 to 100 and so on. The right answer is three regions of about 251 (rules 5 and 8), and with a `widest_peak` of 40 it gives that.

- On the floor 100 + 100·floor(x / 50), it gave **no regions,** under all three methods, and 100 draws of 100 lose a peak. NOTES.md says that no step is looked for between artifacts that are very close together. But these have 48 good samples between them, and nothing says that peaks are then lost.
- On 100 + 20·floor(x / 200), 97 draws of 100 have a region of **over 1,400,** nearly always flagged. In the first, the peak at 425 runs from 401 to 590, with an area of 1,959. README.md allows that a step of a few times the noise leaves a low region. These are 20 times the noise.

**8. Narrow windows at different levels lose their peaks, under the default settings.** This is like bug 3, but it needs no hump and no other method.

- Input: ten windows, at x = 1000k + 0, 1, … 49 for k = 0 to 9. Window k has the level floor 100 + 1000k², and the peak bell(1000k + 25, 3, 50).
- Right answer: ten regions of about 376 (rule 5), since a break counts as an end of the trace. With a `widest_peak` of 30, each is 374.
- It gave: **three regions,** of 351, 766 and 1,519, the last two flagged. The other seven peaks are lost with no warning, and 100 draws of 100 lose a peak. README.md says only that a dome across such windows isn't leveled.

**9. One value between a quiet digitizer's steps turns every flicker into an unflagged peak.**

- Input: round(100 + the three peaks), plus 1 at x = 20, 57, 94, … (every 37th sample), with no noise given. That rightly gives three regions, and a noise of 0.289. Now change sample 600 from 100 to 100.5, as filling in one missed reading might.
- Right answer: the same three regions (rule 5). The trace still repeats its values, and steps by 1 dozens of times.
- It gave: a noise of 0, and **29 regions, none flagged.** Subtracting 0.001x from the trace, or multiplying it by 1 + 0.0001x, gives 28. With normal noise of 0.2 added to 100.2 + the three peaks before rounding, half a step added to sample 600 gives an unflagged false region in 97 draws of 100, against 8 without it. NOTES.md's test for a digitizer is followed to the letter here, but README.md warns of no such result.

### Known gaps, for the owner to decide

README.md or NOTES.md names each of these, though some go further than it says.

- **A deep dip hides peaks far from it.** 100 + the three peaks − bell(550, 4, 10000) gives two flagged false regions of about 560,000, and none of the peaks. README.md says only that a dip drags the background down around it.
- **A small declared step in counts gets a false region.** On a floor that steps from 2 to 20 counts after x = 500, with 498 to 502 declared empty, 37 draws of 40 have one, nearly always flagged. In the first, its area is 1,433, and the real peak at 100 has 658.
- **Repeated readings can shrink the default width to nothing.** With two samples 0.001 apart at each x, 100 + the three peaks gets a `widest_peak` of 0.2, and has no regions. At 0.01 apart, it's right.
- **Resampled noise is reported as peaks.** With noise drawn at every fourth sample and straight lines between, the estimate is about 0. False regions came in 70 draws of 100 under the rolling minimum, 61 under the hull and 6 under the default method, all flagged. README.md says about one in ten for smoothed noise.
