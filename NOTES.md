# Notes

## Open questions
- **Should the command run the old sliding correlation, or only the tests?** SPEC.md retires it, but
  also says that the program checks its answer against the old module. The command runs it before it
  gives any date, and leaves the timber undated if the two differ.
- **What if a shorter overlap outscores a longer match that's convincing too?** The shorter mustn't
  win, but the old module goes by score alone, so giving the longer one's year would contradict it.
  The timber is left undated, and both years are named.

## Rules that must always hold
1. A timber is never given a year other than the one that the old module gives it.
2. The year is that of the outermost measured ring, never one off, even where the timber runs past
   an end of the reference.
3. A handsome correlation over a short overlap never beats a convincing long match.
4. When the evidence is weak, or two years are nearly tied, the timber is left undated and I'm told
   why. When one year clearly wins, I get it.
5. No date rests on a series from the old detrending that wasn't checked against my ring widths.
