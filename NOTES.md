# Notes

## Open questions
None.

## Rules that always hold
1. Every line that we walked counts toward the distance surveyed, even if we saw no nest on it.
2. Every nest that we wrote down is counted once, or is listed with a true reason for leaving it out.
3. Curves that compete are fitted to exactly the same nests.
4. A habitat with too few sightings never gets its own visibility curve.
5. Allowing for missed nests never gives fewer nests than we saw.
6. A range never looks surer than our data. Seeing no nests doesn't show that there are no orangutans.
   This stops at the method's assumptions. A borrowed curve is taken to suit its habitat, and where it
   doesn't, the range is far too sure. So it is if visibility falls away right from the line. With two
   lines, very unequal ones or a handful of nests, it's somewhat too sure.
7. Writing one of README.md's words for "no" in a blank `exclude` cell never changes the report, or
   whether the run stops.
8. The notes that a habitat's nests are nearer or farther than the rest, or that its range is very
   wide, appear just when they're true of it. They change no number or exit code.
9. In a comparison, each survey's report is exactly what it would get alone.
10. No trend is called without two densities whose ranges, or whose ratio's range, bear it out. A survey
    compared with itself is always `unclear`.
11. Swapping the surveys, with their rates, swaps each habitat's `fell` and `rose`.
12. With no group named, the `curve_group` column changes nothing in the report.
13. Groups never change which nests are counted, or the estimate for a habitat that has its own curve or
    no group.
14. One line that's nine tenths of a habitat's distance leaves it no range. Equal lines all count in full.
15. Stretching never narrows a range. It changes no density, ratio or largest uncertainty.

## Other rules
- Files are UTF-8, with commas and decimal points. Other columns and blank rows are ignored, and so is
  a row that has nothing but one of README.md's words for "no" under `exclude`.
- A cell may have line breaks. But if that makes two lines that each have enough commas to be a row,
  the run stops, since stray quotes may have joined them.
- In a name or a heading, a tab or a line break counts as a space too.
- Lengths and distances round to a millimetre.
- A nest with a blank distance or an unknown line is excluded, with a warning that density may be low.
- A number that's unreadable, negative or physically absurd stops the run, as does a line, rate or
  area that's given twice, missing for a habitat, or given for a habitat that has no lines.
- A second row for a nest is excluded as a repeat if its line and distance agree with the first, and
  stops the run if they don't. `exclude` applies to its own row, so it can settle which one counts.
- For the note on exclusions, a habitat's records include repeats, and those with no distance or outside
  the strip. A record with no known line belongs to no habitat.
- The strip has one width for the whole survey, and a nest at its edge counts. Only counted nests go
  toward the minimum for a curve.
- A habitat is in the group that any of its lines names. If they name two, the run stops at the first
  row that disagrees, and it stops if there are two `curve_group` columns. A group is shown as first spelled.
- A habitat with too few nests borrows its group's curve if the group has enough, and otherwise the whole
  survey's, even if it has 59 of that curve's 60 nests. If the whole survey has too few as well, there's
  no curve and no density.
- A habitat with no estimate isn't told that its group has too few nests, since it borrows nothing.
- If a group has enough nests, but no curve can be fitted to them, those that borrow from it get no
  estimate. They don't go on to the whole survey's curve.
- A group's curves use the counted nests of all its habitats, even those with curves of their own. The
  whole survey's use every counted nest, grouped or not.
- VISIBILITY CURVES lists the habitats' own curves, then each group that's borrowed from, in the order
  that the lines file first names them, and last the whole survey's, if that's borrowed from.
- The hazard-rate curve's shape is from 2 to 20. A curve that the distances can't determine drops out
  of the contest, and if all do, there's no estimate.
- If the chosen curve fails a Kolmogorov-Smirnov test at 5%, the estimate comes with a warning.
- A habitat with an estimate from a borrowed curve is said to have nearer or farther nests if its mean
  distance is below or above that of the curve's nests by more than 1.96 × s × √(1/n − 1/N). It has n
  counted nests, and the group or survey that it borrows from has N with those included. s is the standard
  deviation of the N, with divisor N − 1. Neither is said if n or s is 0. The note comes right after the
  one that it borrows.
- A habitat's last note is that its range is very wide if its density is above 0, and its upper limit is
  more than ten times that before rounding. It's said with or without areas.
- A range is log-normal, with Student's t, so two or three lines give a very wide one. Counts are
  never taken to vary less than they would if nests were scattered at random.
- A number gets more decimal places if it would otherwise be shown as 0, or as both ends of a range.
  An estimate gets them along with its range, so it's never shown outside it.
- Where no nest was seen, the range runs from 0 to the upper limit for 3.7 nests.
- In the total, errors from the curves, or from one study of a rate, add up in full across habitats.
  Rows for a rate that have the same estimate and se are taken to be from one study.
- The total's range is never narrower than a rate that its habitats share would make it alone, and
  never wider than their ranges added together.

## Other rules for a comparison
- Only a rates file that serves both surveys may name either's habitats. With `--earlier-rates`, each
  file may name only its own survey's. An area for a habitat that only the earlier survey has stops the run.
- Each survey's groups come from its own lines file.
- The table lists today's habitats, as spelled today, and then those that only the earlier survey has.
  A density is rounded as in its own survey's report, and a ratio by the same rules.
- There's a ratio only if the earlier density is above 0. A trend goes by the unrounded range, so
  "0.50 to 1.00" may be `fell` or `unclear`.
- Overall has numbers only if every row above has both densities, and a range only if every row has one.
  It never falls back on its densities' ranges.
- A ratio's range combines these independent parts as a density's does. Here w is a habitat's share of
  today's population and v its share of the earlier one, on the same areas. In its own row, both are 1.
  - Counts, for each habitat. With n nests, on lines that count as k by README.md's rule, a line's residual
    is (its nests − its share of n by length) / n × √(k/(k − 1)), or 0 in a survey where that habitat has
    no line of its name. The squared cv is the sum over all lines of (w × today's residual − v × the
    earlier)², but at least w²/(today's n) + v²/(the earlier n). The degrees of freedom are the smaller k,
    less 1.
  - Curve fit and curve choice, for each survey: the habitats' cvs, weighted by w or v and added up,
    with their fewest degrees of freedom.
  - Each study of a rate, known by its rate, estimate and se in either file: its cv times the difference
    between the total w and the total v that use it.
- Overall's range is stretched with each habitat's q to the power (w + v)/2, and gets no line under the table.
