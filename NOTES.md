# Notes

## Open questions
- **Should a range allow for a borrowed curve that doesn't suit?** It doesn't today, so a sparse
  habitat in thicker forest is underestimated, often by more than its range admits (see rule 6).
- **Should a curve that falls away right from the line compete too?** None does today, so such a forest
  is underestimated by about a quarter, mostly with no warning. One that did would suit it, but
  distances that were rounded to zero could then pull an estimate far too high.
- **Should two lines with hardly any nests set the total's upper limit?** They do today. Add a habitat
  of 10 km² with two 1 km lines to the example, and the total's upper limit stays at 732 if no nest is
  seen there, but is 7,290 if one is. Borrowing the other habitats' patchiness would tame that, but
  would assume that they're alike.
- **How few sightings are too few?** The spec gives no number. It's fewer than 60 here, the usual
  advice for line surveys. `--min-sightings` changes that, but not to less than 20.
- **What does a habitat with too few get instead?** It borrows a curve that's fitted to all the
  survey's nests. If those are too few as well, there's no curve and no density, since in a survey
  of one habitat the borrowed curve would be its own. It can still be nearly its own: a habitat with 59
  nests gets a curve if one more was seen elsewhere.
- **Does a nest's name identify it in the whole survey, or only on its line?** In the whole survey.
  A team that starts again from 1 on each line is asked to rename its nests.
- **What range should a habitat with only one line have?** It gets a density and no range, and the
  total then has none. One line can't show how much lines differ, so a range would look too sure.

## Rules that always hold
1. Every line that we walked counts toward the distance surveyed, even if we saw no nest on it.
2. Every nest that we wrote down is counted once, or is listed with a true reason for leaving it out.
3. Curves that compete are fitted to exactly the same nests.
4. A habitat with too few sightings never gets its own visibility curve.
5. Allowing for missed nests never gives fewer nests than we saw.
6. A range never looks surer than our data. Seeing no nests doesn't show that there are no orangutans.
   This stops at the method's assumptions. A borrowed curve is taken to suit its habitat, and where it
   doesn't, the range is far too sure. So it is if visibility falls away right from the line. With two
   lines or a handful of nests, it's somewhat too sure.

## Other rules
- Files are UTF-8, with commas and decimal points. Other columns and blank rows are ignored, and so is
  a row that has nothing but one of README.md's words for "no" under `exclude`.
- A cell may have line breaks. But if that makes two lines that each have enough commas to be a row,
  the run stops, since stray quotes may have joined them.
- Names match whatever their case or surrounding spaces. Lengths and distances round to a millimetre.
- A nest with a blank distance or an unknown line is excluded, with a warning that density may be low.
- A number that's unreadable, negative or physically absurd stops the run, as does a line, rate or
  area that's given twice, missing for a habitat, or given for a habitat that has no lines.
- A second row for a nest is excluded as a repeat if its line and distance agree with the first, and
  stops the run if they don't. `exclude` applies to its own row, so it can settle which one counts.
- The strip has one width for the whole survey, and a nest at its edge counts. Only counted nests go
  toward the minimum for a curve.
- The hazard-rate curve's shape is from 2 to 20. A curve that the distances can't determine drops out
  of the contest, and if all do, there's no estimate.
- If the chosen curve fails a Kolmogorov-Smirnov test at 5%, the estimate comes with a warning.
- A range is log-normal, with Student's t, so two or three lines give a very wide one. Counts are
  never taken to vary less than they would if nests were scattered at random.
- A number gets more decimal places if it would otherwise be shown as 0, or as both ends of a range.
  An estimate gets them along with its range, so it's never shown outside it.
- Where no nest was seen, the range runs from 0 to the upper limit for 3.7 nests.
- In the total, errors from the curves, or from one study of a rate, add up in full across habitats.
  Rows for a rate that have the same estimate and se are taken to be from one study.
- The total's range is never narrower than a rate that its habitats share would make it alone, and
  never wider than their ranges added together.
