# Notes

## Open questions for the owner
None.

## Rules that must always hold
1. The crane only ever lifts the top plate of a stack or a truck.
2. No lift makes a stack too high, or leaves a plate overhanging too far.
3. The cutter gets the plates that I asked for, in the order that I asked for them.
4. Every other plate that was in the yard or was delivered is in the yard, where the final stacks say that it is.
5. The new plan never takes more lifts than the old module's, with or without trucks.
6. No plan can take fewer lifts than the lower limit.
7. Every truck is emptied in its turn, onto the stacks or straight to the cutter. Nothing comes off it until the cuts on earlier lines are made and the earlier trucks are empty, nothing goes onto it, and no later cut is made while any truck waits. So only the last plate to be unloaded may go straight.
8. A plate that goes straight to the cutter is the top plate of its truck, and is the one that the cutting list asks for next.
9. That plate is cut once, and is in none of the final stacks.
10. If keeping like with like finishes a job, I get a plan with no more lifts. So I do if the old module would finish it by sending each plate that no stack can take straight to the cutter, where it may. README.md describes both.
11. More effort never lengthens the printed plan, or loses it.
12. No printed plan has two lifts that one straight lift could replace.
13. Being allowed to go straight never costs a plan or a lift, against what the same effort finds with every delivered plate stacked.

## Other rules
- Overhang is measured against every plate lower in the stack, as the whole difference in length or in width. Height is the total thickness, with one limit for the whole yard.
- A stack may start out beyond a limit, and so may a truck's load. The limits apply to each plate that the crane sets down.
- A trip to the cutter counts as a lift, in both counts and in the lower limit, and so does each plate that comes off a truck. A plate that goes straight from a truck to the cutter counts once. The crane's travel isn't counted.
- A plate can go straight to the cutter only if that leaves no truck waiting: it's the last plate on its truck, and any truck that has come behind it is empty. The height and overhang limits don't apply to it.
- The new plan may stack a plate that could go straight, and cut an identical one from the yard, but only if its other lifts wouldn't work with the straight lift.
- Of equally short plans, the search's is printed, then the old module's, and then that of keeping like with like. So a sorted yard's kinds may be mixed where that costs no lift.
- The lower limit is at least the cuts plus the delivered plates, less one for each plate that could go straight to the cutter. It also counts digging that no delivery can save.
- The crane takes one plate at a time, and never turns it. An empty place takes a plate of any length and width.
- The new plan may move a plate that isn't in the way yet, to save a lift later or to make room, even while a truck waits.
- legacy/ is the old module. It digs for the identical plate that has the fewest on it, and takes the earlier stack when two are equally near, or hold the wanted plate equally deep.
- For the old count, each delivered plate goes on the first stack, in the job's order, that can take it, and never straight to the cutter.
- If no stack can take an obstruction or a delivered plate, the old module is stuck. The report then names that cut, counting only cuts, or that truck, in place of a count, and still prints the new plan.
- The search gives up when its effort is spent, and says the same as for a job that has no plan. It also gives up after 16 passes, so on a small yard a very high `--effort` does no more than one of a few hundred.
- If a cut can't be made or a truck can't be emptied, no lifts are printed, even for the first cuts.
- A job is refused if a cut needs a plate that's used up or hasn't come yet. The message names the plate, and the next truck that brings one, if any does. Of several such plates it names the one that runs out first, or, if nothing is delivered, the one that's described first.
- A truck can't share its name with a stack or another truck, even if it's empty. The message gives the later of the two lines.
