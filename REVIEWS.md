# Reviews

## 2027-01-09, after the joining distance

I tried made-up traces with known answers, through a caller that isn't committed. They covered tall and crowded peaks, uneven and broken axes, rounded values, counts, thresholds, empty stretches and curved floors, most under all three methods. 60,000 odd inputs, from 3 samples up and from 1e-315 to 1e300, gave no panic and no wrong `:overflow`. On 30,000 of them, joining matched a plain model wherever the settings were accepted. I found no bug in joining. Of 16 awkward traces of 300,000 samples, 15 took under 4 s. The other took 31 s, with a `widest_peak` of 40 and a noise that jumps at random over five decades.

Below, bell(c, s, h) is h·exp(−(x − c)² / (2s²)), and x = 0, 1, … 1000. "The three peaks" are bell(100, 4, 50) + bell(250, 4, 50) + bell(850, 4, 50), and each has an area of 501. Peaks point up, the margin is 10%, nothing random is added, the noise is given as 1, and the other settings are the defaults, unless given. "Draws" add normal noise of 1, and leave it to be estimated.

### Bugs

**1. Under the default method, a smooth hump or rise in the floor hides sharp peaks far from it, with no warning.**

- Input: 100 + bell(550, 50, 1000) + the three peaks, with a `widest_peak` of 50.
- Right answer: three regions of about 501. The peaks are 50 times the noise, and stand on level floor at least six of the hump's standard deviations from it (NOTES.md, rules 5 and 11). README.md allows missed peaks only on a bell that's tens of thousands of times the noise. The other two methods give 499 for each.
- It gave: **no regions at all,** and 100 draws of 100 lose a peak. The background at each peak's top is 136, where the floor is 100.

The same happens with these:

| Floor under the three peaks | Settings | What it gave |
|-|-|-|
| 2000 + 1000·tanh((x − 500) / 60) | `widest_peak` 50 | No regions. The other two methods give 499 for each. |
| The same | The defaults | One false, flagged region from 458 to 648, and none of the peaks. With peaks 400 high, 100 draws of 100 still lose one. |
| 100 + 100000 / (1 + ((x − 550) / 10)²), a tall Lorentzian line | The defaults | That line's region, unflagged, and none of the peaks. |
| 100, with a step up of 1000 after x = 500 | The defaults | One false, flagged region from 501 to 691, and none of the peaks. Declaring the step empty brings them back. |

**2. That hump still hides the peaks when it's declared empty.**

- Input: the first trace of bug 1, with a `widest_peak` of 50 and the stretch from 300 to 800 declared empty. Outside the stretch, the hump is under 0.004.
- Right answer: three regions of about 501. Rule 8 says that what lies inside a declared stretch doesn't hide the peaks away from it.
- It gave: **no regions.** 21 draws of 100 lose a peak. With the tanh floor above, a `widest_peak` of 50 and 300 to 700 declared empty, 95 of 100 do.

**3. What lies beyond a break in the axis hides the peaks before it.** Here x = 0, 1, … 1000 and then 3000, 3001, … 4000. The first window is 100 + the three peaks. Alone, it gives three regions of 499, and that's the right answer here too (rule 5).

- With 100 + bell(3550, 50, 1000) in the second window and a `widest_peak` of 50, the default method gave **no regions,** and 100 draws of 100 lose a peak. README.md says that each window gets its own dome and floor.
- With a level 5000 in the second window and a `widest_peak` of 200, the hull **lost the peak at 850,** and 99 draws of 100 lose a peak. The rolling minimum gave it a flagged region from 773 to 937, with an area of 1,073. The default method had its area right, but flagged it. Both floors are level, and README.md names no such limit.

**4. The rolling minimum and the hull lose sharp peaks on a tall dome, with no warning.**

- Input: 100 + bell(500, 250, 30000) + bell(300, 4, 50) + bell(550, 4, 50) + bell(850, 4, 50), in draws.
- Right answer: a region at each peak (rule 5), as the default method gives. README.md warns that these methods give false regions and wrong, flagged areas on a dome, but not that a peak may vanish.
- It gave: a lost peak in 40 draws of 40 under each. In the first draw, the rolling minimum gave no regions. With a dome of only 3000, it still lost a peak in 40 of 40, and the hull in 37.

### Known gaps, for the owner to decide

README.md or NOTES.md names each of these. I tried them, and they could hurt a user.

- **Two dropouts side by side aren't recognized.** On 100 + the three peaks, -9999 at samples 500 and 501 gives two false regions of about 280,000, and the peak at 250 comes out as 318. All are flagged, and `dead_samples` is empty.
- **Nor is a dropout on a flank.** On the same trace, a 0 at sample 247 splits that peak into 95 and 368, both flagged.
- **One overload marker hides every peak.** With 9.9e37 at sample 500, that sample is the only region.
- **Four equal spikes on a clean floor are taken for a digitizer's steps.** On a level 100, with 150 at samples 200, 400, 600 and 800 and no noise given, the noise comes out as 14.4 and there are no regions. With three spikes, all are found.
- **A quiet digitizer that drifts by under eight steps has its drift reported as peaks.** round(100 + 0.005x), with no noise given, has five regions of 46 to 110, and one isn't flagged.
- **A floor that's clipped at zero** gave an unflagged false region in 22 draws of 40.
- **A tail hides every peak if `widest_peak` is the whole trace.** 100 + 3000·exp(−x / 20), with peaks like those above at 300, 500 and 850 and a `widest_peak` of 1000, has no regions.
- **Joining allows nothing for rounding.** The ticket's four lines at positions 0, 0.1, 0.2, …, with a distance of 0.6, leave the regions that end at 6.3 and begin at 6.9 apart. At whole positions with a distance of 6, they join.
- **One declared sample splits a cluster,** which is the open question in NOTES.md. The four lines, with a distance of 7 and sample 66 declared empty, give 80 and 160 in place of 240.
