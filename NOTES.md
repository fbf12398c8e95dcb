# Notes

## Open questions for the owner
- May `--help` be reworded? It says that effort is "in roughly tenths of a second", but effort counts work, and the time varies. It stays for now, since no message was to change.

## Rules that must always hold
1. The crane only ever lifts the top plate of a stack or a truck.
2. No lift makes a stack too high, or leaves a plate overhanging too far.
3. The cutter gets the plates that I asked for, in the order that I asked for them.
4. Every other plate that was in the yard or was delivered is in the yard, where the final stacks say that it is.
5. Every truck is emptied in its turn. Nothing comes off it until the cuts on earlier lines are made and the earlier trucks are empty, nothing goes onto it, and no later cut is made while any truck waits.
6. A plate only goes straight from a truck to the cutter if the cutting list asks for it next, and it leaves no truck waiting: it's the last plate on its truck, and any truck that has come behind it is empty. It's cut once, in one lift, and is in none of the final stacks. The height and overhang limits don't apply to it.
7. No plan can take fewer lifts than the lower limit.
8. If the old module finishes a job, I get a plan with no more lifts. The same goes for the old module's way with straight lifts, and for keeping like with like, which README.md describes.
9. More effort never lengthens the printed plan, or loses it.
10. Being allowed to go straight never costs a plan or a lift, against what the same effort finds with every delivered plate stacked.
11. No printed plan has two lifts that one straight lift could replace.

## Other rules
- Overhang is the whole difference in length or in width, and not what sticks out on each side.
- A stack may start out beyond a limit, and so may a truck's load. The limits apply to each plate that the crane sets down.
- The crane takes one plate at a time, and never turns it. An empty place takes a plate of any length and width.
- A trip to the cutter counts as a lift, in both counts and in the lower limit. The crane's travel isn't counted.
- The new plan may move a plate that isn't in the way yet, to save a lift later or to make room.
- Of equally short plans, the search's is printed, then the old module's, and then that of keeping like with like. So a sorted yard's kinds may be mixed where that costs no lift.
- The search gives up when its effort is spent, or after 16 passes. So on a small yard a very high `--effort` does no more than one of a few hundred.
- The old module digs for the identical plate that has the fewest on it. It takes the earlier stack when two are equally near, or hold the wanted plate equally deep.
- If no stack can take an obstruction, the old module is stuck. The report then names that cut, counting only cuts, in place of the old count. It still prints the new plan, as it does when a truck stops the old module.
- When a cut's plate is used up or hasn't come yet, the message names the plate, and the next truck that brings one, if any does. Of several such plates it names the one that runs out first, or, if nothing is delivered, the one that's described first.
- When a truck shares its name with a stack or another truck, even if it's empty, the message gives the later of the two lines.
