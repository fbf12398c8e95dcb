# Notes

## Open questions for the owner
- **The old C module wasn't supplied.** legacy/ stands in for it, written from SPEC.md's description. Does the real one choose among identical plates as this one does, by taking the one with the fewest plates on it? If not, the old count will differ.
- **What is overhang measured against?** Here it's every plate lower in the stack, and not only the one directly beneath, so a stack can't widen step by step. It's the whole difference in length or in width, and not half of it at each edge. Both are the stricter reading. It matters most where plates of very different sizes are piled in no order, since few stacks can then take a large plate, and often no plan is found.
- **Is height a thickness or a number of plates?** Here it's the total thickness, with one limit for the whole yard.
- **May a stack start out beyond a limit?** Here it may, since the file says what's in the yard and not what should be. The limits apply to each plate that the crane sets down.
- **Is it enough that a plan is usually found?** Here the search gives up when its effort is spent, and says the same as for a job that has no plan. In a jumbled yard with little room it can miss a plan that exists, even with only 36 plates. The message could tell apart the jobs in which it has tried everything, but ruling out a miss would mean a search with no bound on its time.

## Rules that must always hold
1. The crane only ever lifts the top plate of a stack.
2. No lift makes a stack too high, or leaves a plate overhanging too far.
3. The cutter gets the plates that I asked for, in the order that I asked for them.
4. Every other plate is still in the yard, where the final stacks say that it is.
5. The new plan never takes more lifts than the old module's.
6. No plan can take fewer lifts than the lower limit.

## Other rules
- A trip to the cutter counts as a lift, in both counts and in the lower limit. The crane's travel isn't counted.
- The crane takes one plate at a time, and never turns it. An empty place takes a plate of any length and width.
- The new plan may move a plate that isn't in the way yet, to save a lift later or to make room.
- The old module takes the earlier stack when two are equally near, or hold the wanted plate equally deep.
- If no stack can take an obstruction, the old module is stuck. The report then names that cut in place of a count, and still prints the new plan.
- The search gives up after 16 passes, so on a small yard a very high `--effort` does no more than one of a few hundred.
- If the list can't be finished, no lifts are printed, even for its first cuts.
