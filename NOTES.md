# Notes

## Open questions

- **What is "the stated order"?** `--order N` gives each series up to N powers past its leading one.
  Differentiating twice lowers powers, so what cancels in the equation can stop short of that. The
  report therefore states, for each solution, the exact power through which every term cancels.

## Rules that must always hold

1. If I substitute a printed series, every term cancels exactly, through the power that it states.
2. I get two solutions, and neither is a multiple of the other.
3. I see a logarithm when the recurrence requires one, and only then, whatever order I ask for.
4. I'm told that a series ends when it does, and only then, whatever order I ask for.
5. My point is called ordinary, regular singular or irregular as my textbook would call it.
6. At an irregular point, or with exponents that aren't rational, I get the reason and no series.
7. No number is ever rounded, and none overflows.
