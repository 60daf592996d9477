# Notes

## Open questions
None.

## Rules that always hold
1. Every line that was walked counts toward the distance surveyed, even if no nest was seen on it.
2. Every nest record is counted once, or is listed with a true reason for leaving it out. One of
   README.md's words for "no" under `exclude` always does just what a blank does.
3. Curves that compete are fitted to exactly the same nests.
4. A habitat with too few sightings never gets its own visibility curve.
5. Allowing for missed nests never gives fewer nests than were seen.
6. A range never looks surer than the data, apart from README.md's known limits. So seeing no nests doesn't
   show that there are no orangutans, and stretching never narrows a range. Equal lines all count in full,
   but one line that's nine tenths of a habitat's distance leaves it no range.
7. The notes that a habitat's nests are nearer or farther than the rest, or that its range is very wide,
   appear just when they're true of it.
8. The `curve_group` column affects only habitats that are in a group and have too few nests for their own
   curve. It never changes which nests are counted.
9. In a comparison, each survey's report is exactly what it would get alone.
10. No trend is called without two densities whose ranges, or whose ratio's range, bear it out. A survey
    compared with itself is always `unclear`, and swapping the surveys, with their rates, swaps each
    habitat's `fell` and `rose`.

## Other rules

### Reading the files
- Files are UTF-8, with commas and decimal points. Other columns and blank rows are ignored, and so is
  a row that has nothing but one of README.md's words for "no" under `exclude`.
- A cell may have line breaks. But if that makes two lines that each have enough commas to be a row,
  the run stops, since stray quotes may have joined them.
- In a name or a heading, a tab or a line break counts as a space.
- Lengths and distances round to a millimetre.
- A number that's unreadable, negative or physically absurd stops the run, as does a line, rate or
  area that's given twice, missing for a habitat, or given for a habitat that has no lines.
- If a habitat's lines name two groups, the run stops at the first row that disagrees. It also stops if
  there are two `curve_group` columns.

### Which nests count
- A nest with a blank distance or an unknown line is excluded, with a warning that density may be low.
- A second row for a nest is excluded as a repeat if its line and distance agree with the first, and
  stops the run if they don't. `exclude` applies to its own row, so it can settle which one counts.
- The strip has one width for the whole survey, and a nest at its edge counts.

### Curves
- Only counted nests go toward the minimum for a curve. A habitat borrows even if it has 59 of that curve's
  60 nests. If the whole survey has too few as well, there's no curve and no density.
- A group's curves use the counted nests of all its habitats, even those with curves of their own. The
  whole survey's use every counted nest, grouped or not.
- The hazard-rate curve's shape is from 2 to 20.
- A curve that the distances can't determine drops out of the contest. If all do, there's no estimate.
  Those that borrow from such a group don't go on to the whole survey's curve.

### Ranges
- A range is log-normal, with Student's t, so two or three lines give a very wide one. Counts are
  never taken to vary less than they would if nests were scattered at random.
- Where no nest was seen, the range runs from 0 to the upper limit for 3.7 nests.
- In the total, errors from the curves, or from one study of a rate, add up in full across habitats.
  Rows for a rate that have the same estimate and se are taken to be from one study.
- The total's range is never narrower than a rate that its habitats share would make it alone, and
  never wider than their ranges added together.

### The report
- A habitat's notes come in this order: exclusions, a small group, a borrowed curve, nearer or farther nests,
  a poor fit, no range, and a very wide range. A habitat with no estimate gets only the one on exclusions,
  and then the reason that it has none.
- For the note on exclusions, a habitat's records include repeats, and those with no distance or outside
  the strip. A record with no known line belongs to no habitat.
- A habitat that borrows is said to have nearer or farther nests if its mean distance is below or above that
  of the curve's nests by more than 1.96 × s × √(1/n − 1/N). It has n counted nests, and the group or survey
  that it borrows from has N with those included. s is the standard deviation of the N, with divisor N − 1.
  Neither is said if n or s is 0.
- A fit is poor if the chosen curve fails a Kolmogorov-Smirnov test at 5%.
- Whether a range is very wide is judged before rounding, with or without areas.
- VISIBILITY CURVES lists the habitats' own curves, then each group that's borrowed from, in the order
  that the lines file first names them, and last the whole survey's, if that's borrowed from.
- A number gets more decimal places if it would otherwise be shown as 0, or as both ends of a range.
  An estimate gets them along with its range, so it's never shown outside it.

### Comparisons
- With `--earlier-rates`, each rates file may name only its own survey's habitats. An area for a habitat
  that only the earlier survey has stops the run.
- The table lists today's habitats, as spelled today, and then those that only the earlier survey has.
  A density is rounded as in its own survey's report, and a ratio by the same rules.
- There's a ratio only if the earlier density is above 0. A trend goes by the unrounded range, so
  "0.50 to 1.00" may be `fell` or `unclear`.
- A ratio's range combines these independent parts as a density's does. Here w is a habitat's share of
  today's population and v its share of the earlier one, on the same areas. In its own row, both are 1.
  - Counts, for each habitat. With n nests, on lines that count as k by README.md's rule, a line's residual
    is (its nests − its share of n by length) / n × √(k/(k − 1)), or 0 in a survey where that habitat has
    no line of its name. The squared cv is the sum over all lines of (w × today's residual − v × the
    earlier)², but at least w²/(today's n) + v²/(the earlier n). The degrees of freedom are the smaller k,
    less 1.
  - Curve fit and curve choice, for each survey: the habitats' cvs, weighted by w or v and added up,
    with their fewest degrees of freedom.
  - Each study of a rate, known by its rate, estimate and se in either file: its cv times the difference
    between the total w and the total v that use it.
- That range is stretched for each habitat whose curve's source has changed. Let q be today's strip width ×
  share seen, divided by the earlier survey's. If q is below 1, the lower end is multiplied by q to the power
  (w + v)/2, and otherwise the upper end is. Overall gets no line under the table for this.
