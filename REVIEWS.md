# Reviews

## 2027-01-08, second look (29503b4)
**One bug was found.** The six points of the review below are still open, and weren't tried again.

### Bug: lines of very different lengths give a range that's far too sure, and false trends
**Input.** Take one habitat, the example's three general rates, and no options. Give each line's nests the
evenly spaced quantiles of a half-normal with a scale of 10 m. Then add eight lines of 0.01 km with no nests.

| Lines | As they are | With those 80 m added |
|-|-|-|
| Two of 5 km, with 100 and 50 nests | `2.37  0.33 to 16.73` | `2.35  1.28 to 4.32` |
| One of 10 km, with 150 nests | `2.37`, with no range and a note | `2.35  1.62 to 3.41`, with no note |
| Two of 5 km, with 100 and 90 nests earlier, and 60 and 55 now | `0.35 to 1.03  unclear` | `0.44 to 0.83  fell` |

**The right answer** is a range about as wide as before, since 80 m more says next to nothing about how much the
forest varies. NOTES.md's rule 6 says that a range never looks surer than the data. Neither its exceptions nor
README.md's "Where a range is too sure" include unequal lines, and nothing asks a team for equal ones.

**What the program did** with lengths that a team could walk is below. Each simulated forest averages 600 nests
per km², in patches 3 km long whose densities are gamma-distributed with shape 2. Lines cross the patches at
random, visibility is half-normal with a scale of 12 m out to 30 m, and the rates are exact. Each row is 11.8 km.

| Ten lines | Range held the truth, in 500 surveys | `fell` or `rose` with no change, in 300 resurveys on new lines |
|-|-|-|
| All of 1.18 km | 93% | 5% |
| Two of 5 km, and eight of 0.225 km | 77% | not tried |
| One of 10 km, and nine of 0.2 km | **49%** | **52%** |

None of the ranges that missed came with a note. The estimates averaged 98% to 99% of the truth. The last row's
49% becomes 72% with 1 km patches, and 94.5% with none. Milder lengths, from 0.5 to 4 km, gave 87% to 93% in
patchy forests. A ratio's range has its formula in NOTES.md, so that formula and rule 6 disagree here.

### What else was tried
- 200 simulated surveys each with flat visibility, strips of 5 m and 500 m, distances rounded to 1 m and 5 m or
  heaped at 0, a minimum of 20, and a total of 13 habitats. Their ranges held the truth 95% to 98% of the time.
- 400 random surveys with shared and separate rates. The 399 totals added up, and their ranges kept NOTES.md's bounds.
- Pausing a run for 70 s, replacing its nests file meanwhile, and starting it through a link changed nothing.
  With its C helper killed or missing, it failed loudly and printed no report.
- Ditto marks with each line ending, invisible characters, and joined files. The 22 given cases pass.
- 500 habitats of about 120 nests each took 23 s.

### For the owner to decide, worst first
1. **Should README.md warn of very patchy forest?** Take six 1 km lines with about 27 nests between them, mostly on
   one or two (gamma shape 0.2). The range held the truth in 80% of 400 surveys, and 38 of 200 resurveys on new
   lines `fell` or `rose` with no change. README.md warns only of two lines, or a handful of nests.
2. **Should a number under `exclude` be questioned?** Join two teams' nests files, of which the second has `exclude`
   before `distance_m`. Its distances become reasons for exclusion. Done to the example after row 95, this takes
   Lowland from 0.80 to `0.01  0.002 to 0.09`, with exit code 0 and no note about those records.
3. **Should spaces that can't be seen matter?** In the example's lines, write `Peat swamp` with a no-break space on
   P3 and P4. Without `--areas`, the report has two habitats that look the same, and the second gets the general decay
   time. A no-break space after the heading `curve_group` silently turns groups off, though cells may end with one.

## 2027-01-08, after curve groups (e7fbca9)
**No bug was found.** Each answer below follows README.md and NOTES.md, but some could mislead a user.

### What was tried
- 1,200 random comparisons with groups, heaped and stray distances, empty habitats and odd strips. None
  panicked, or showed an estimate outside its range.
- 300 more, each also swapped, shuffled, run alone and run without groups. Groups changed only their
  borrowers, who got what their group gives as a survey of its own. One shuffle moved a seventh digit.
- Byte-order marks, line endings, UTF-16, semicolons, stray quotes, odd numbers and names, files that were
  doubled, cut short or piped in, a full disk, and extreme widths, minimums and rates.
- 400,000 nests took 27 s. 100,000 lines, or about as many exclusions, took under a second.

### For the owner to decide, worst first
1. **Should a trend be called when a habitat has its own curve in one survey, and borrows in the other?**
   Take Open, Swamp and Hill, each with ten 1 km lines. They have 600, 100 and 60 nests, dealt evenly to
   the lines, at half-normal distances with scales of 16, 6 and 6 m. Resurvey them with 59 nests on Hill.
   It now borrows, and its row is `1.62  0.75  0.46  0.29 to 0.73  fell`: one nest fewer reads as a halving.
   In 150 simulated resurveys of a thick habitat with about 60 nests and no change, 34 `fell` and 23 `rose`.
   README.md's table gives 2% `fell` for no change, and its warning on borrowed curves doesn't mention
   ratios. The table of changes has no mark, though the notes further down say that Hill borrows.
2. **Should it be called when only one survey's lines file has groups?** That's likely, since an old file
   won't have the column. Give Hill 59 nests in both of those surveys, and group it with Swamp today only.
   The same nests then give `2.12  1.38 to 3.26  rose`. With 30 nests today, a true halving gives
   `1.08  unclear`, where grouping both surveys gives `0.51  fell`. In 150 simulated halvings, 11 `fell`,
   against 96 with both grouped. The ticket asks for separate groups, but nothing tells a team to match them.
3. **Should a habitat get a note when all its records are excluded, or it has none?** Write `none` in the
   blank `exclude` cells of the example's Lowland nests. Lowland goes from 144 orangutans to "0 to 13", and
   `fell` against the earlier nests, with exit code 0. Its only note is that it borrows a curve, and the
   reasons are at the report's foot. A nests file that's cut off after row 94 likewise gives a total of 312
   for 481, with no warning.
4. **Should the report say that a group was passed over?** In the example, put Lowland in `Dry` and Logged
   hill in `Dri`, or put just Logged hill in `Lowland`, or head the column `curve group`. Each gives exactly
   the report with no groups. And `NA`, which R writes for a missing value, joins habitats into a group.
5. **Should a less certain rate ever narrow a range?** Add to the example a habitat with two 1 km lines and
   ten nests on each. With an se of 0, 35 and 70 for its 250 days to decay, its range is 0.38 to 3.80,
   0.49 to 2.95 and 0.52 to 2.79. In 300 simulated two-line surveys, a 20% error in that rate took the
   share of ranges that held the truth from 98% to 91%.
6. **Two gaps that are already written down are as described.** Where visibility halves every 6 m, estimates
   averaged 74% of the truth, and only 2 reports in 150 had any note. And a group whose 70 nests are all at
   5 m leaves its habitats with no estimate, although the whole survey has a curve.
