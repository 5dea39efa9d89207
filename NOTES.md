# Notes

## Open questions
- **Is the margin an area or a share?** The spec doesn't say, so the caller says which. A share is of the region's area under the chosen method.
- **Which method draws the regions?** The one that the caller chooses, and asymmetric smoothing by default. The other two are measured over the same samples, so a bump that only they see isn't reported.
- **What tells a broad feature from the background?** Its width. The caller may give the width of the widest peak, and what's much wider than that is background.

## Rules that must always hold
1. Every sample is background, or else is part of exactly one region.
2. A sample in a stretch that I declared empty is always background.
3. A region is flagged as uncertain exactly when two methods' areas for it differ by more than my margin.
4. The corrected trace is my trace minus the background, sample for sample.
5. A peak that's no wider than I said keeps its area, even if it's broad and low. Noise and drift alone aren't reported as peaks.
6. Input that makes no sense is refused, with the reason. I never get a NaN or an infinity in an answer.
