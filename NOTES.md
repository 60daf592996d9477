# Notes

## Open questions
- **How few sightings are too few?** The spec gives no number. It's fewer than 60 here, the usual
  advice for line surveys. `--min-sightings` changes that, but not to less than 20.
- **What does a habitat with too few get instead?** It borrows a curve that's fitted to all the
  survey's nests. If those are too few as well, there's no curve and no density, since in a survey
  of one habitat the borrowed curve would be its own.
- **Does a nest's name identify it in the whole survey, or only on its line?** In the whole survey.
  A team that starts again from 1 on each line is asked to rename its nests.

## Rules that always hold
1. Every line that we walked counts toward the distance surveyed, even if we saw no nest on it.
2. Every nest that we wrote down is counted once, or is listed with a true reason for leaving it out.
3. Curves that compete are fitted to exactly the same nests.
4. A habitat with too few sightings never gets its own visibility curve.
5. Allowing for missed nests never gives fewer nests than we saw.
6. A range never looks surer than our data. Seeing no nests doesn't show that there are no orangutans.
