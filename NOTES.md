# Notes

## Open questions about the spec
- **Does water stop a skater, or drown them?** Here it drowns them: a slide that would enter water
  is illegal, and only rocks and the edge block. If water were a wall, more levels could be solved.
- **Does sliding over the goal win?** Here it doesn't, since a skater slides until blocked. The
  skater has to come to rest on the goal, which is ice and wears like any other.
- **What counts as a crossing?** Here a square is crossed each time the skater leaves it, so the
  start and each resting place count once for each visit.
- **When does a rock matter?** Here it matters if turning it alone into ice changes whether the level
  can be solved, or the length of its shortest solution.

## Rules that must always hold
1. Every solution replays legally, with no slide across ice that has already broken.
2. A solution called shortest has no shorter rival, and a hint is the first move of one.
3. A level is called impossible only if it has no solution. A search that runs out of budget says
   undecided.
4. A rock is said to matter, or to be spare, only if that's true.
5. Once I've edited a board, I hear nothing more about the old one, and its searches start again on
   the new one.
6. Every search that starts ends with exactly one `done` line, while I stay connected.
7. A long search doesn't hold up my other requests, or anybody else's.
