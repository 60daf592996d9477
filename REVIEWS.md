# Reviews

## 2027-01-08, after curve groups (e7fbca9)
**No bug was found.** Each answer below follows README.md and NOTES.md, but some could mislead a user.

### What was tried
- 1,200 random comparisons with groups, heaped and stray distances, empty habitats and odd strips. None
  panicked, or showed an estimate outside its range.
- 300 more, each also swapped, shuffled, run alone and run without groups. Groups changed only their
  borrowers, who got what their group gives as a survey of its own. One shuffle moved a seventh digit.
- Byte-order marks, line endings, UTF-16, semicolons, stray quotes, odd numbers and names, files that were
  doubled, cut short or piped in, a full disk, and extreme widths, minimums and rates.
- 400,000 nests took 27 s. 100,000 lines, or about as many exclusions, took under a second.

### For the owner to decide, worst first
1. **Should a trend be called when a habitat has its own curve in one survey, and borrows in the other?**
   Take Open, Swamp and Hill, each with ten 1 km lines. They have 600, 100 and 60 nests, dealt evenly to
   the lines, at half-normal distances with scales of 16, 6 and 6 m. Resurvey them with 59 nests on Hill.
   It now borrows, and its row is `1.62  0.75  0.46  0.29 to 0.73  fell`: one nest fewer reads as a halving.
   In 150 simulated resurveys of a thick habitat with about 60 nests and no change, 34 `fell` and 23 `rose`.
   README.md's table gives 2% `fell` for no change, and its warning on borrowed curves doesn't mention
   ratios. The table of changes has no mark, though the notes further down say that Hill borrows.
2. **Should it be called when only one survey's lines file has groups?** That's likely, since an old file
   won't have the column. Give Hill 59 nests in both of those surveys, and group it with Swamp today only.
   The same nests then give `2.12  1.38 to 3.26  rose`. With 30 nests today, a true halving gives
   `1.08  unclear`, where grouping both surveys gives `0.51  fell`. In 150 simulated halvings, 11 `fell`,
   against 96 with both grouped. The ticket asks for separate groups, but nothing tells a team to match them.
3. **Should a habitat get a note when all its records are excluded, or it has none?** Write `none` in the
   blank `exclude` cells of the example's Lowland nests. Lowland goes from 144 orangutans to "0 to 13", and
   `fell` against the earlier nests, with exit code 0. Its only note is that it borrows a curve, and the
   reasons are at the report's foot. A nests file that's cut off after row 94 likewise gives a total of 312
   for 481, with no warning.
4. **Should the report say that a group was passed over?** In the example, put Lowland in `Dry` and Logged
   hill in `Dri`, or put just Logged hill in `Lowland`, or head the column `curve group`. Each gives exactly
   the report with no groups. And `NA`, which R writes for a missing value, joins habitats into a group.
5. **Should a less certain rate ever narrow a range?** Add to the example a habitat with two 1 km lines and
   ten nests on each. With an se of 0, 35 and 70 for its 250 days to decay, its range is 0.38 to 3.80,
   0.49 to 2.95 and 0.52 to 2.79. In 300 simulated two-line surveys, a 20% error in that rate took the
   share of ranges that held the truth from 98% to 91%.
6. **Two gaps that are already written down are as described.** Where visibility halves every 6 m, estimates
   averaged 74% of the truth, and only 2 reports in 150 had any note. And a group whose 70 nests are all at
   5 m leaves its habitats with no estimate, although the whole survey has a curve.
