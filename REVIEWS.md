# Reviews

## 2027-01-09, at 5f7eee2
One bug was found. There was no illegal plan, wrong lower limit, wrong old count or panic.

### Bug: more effort can give a longer plan

    height: 200
    overhang: 500
    plate A: 12000 x 2500 x 30
    plate B: 10000 x 2500 x 20
    plate C: 6000 x 2000 x 8
    plate D: 6000 x 2500 x 15
    plate E: 6000 x 2000 x 12
    plate F: 6000 x 2000 x 40
    plate G: 2500 x 1250 x 8
    plate H: 12000 x 2500 x 25
    stack s0: D
    stack s1: C C
    stack s2:
    stack s3:
    stack s4: A E
    truck t1: A H C B D D A D F A E D
    cut: A E
    truck t2: E H B B F
    cut: C A C
    truck t3: A H A E
    truck t4: C G F A D G A A A
    cut: F D B

**Right answer:** 37 lifts at every effort, since `--effort 1` finds that many. README.md says that more effort "never gives a longer plan".

**What it did:** `--effort 1` and `2` print `37, the fewest possible`. Efforts 3, 5 and the default 10 print a plan of 39. Efforts 20 and 100 print 37 again.

The default was worse than `--effort 1` on 26 of about 2,700 drawn jobs with mixed sizes and nearly full stacks, by up to 15 lifts. The old module could finish all of those jobs.

### For the owner to decide
README.md or NOTES.md names each of these gaps.

**1. Should one plate that no stack can take be able to cost the whole plan?** Without its last two lines, the job below gets `65, the fewest possible` at once, and the old module finishes it in 70. Those lines only add one lift, `shell  mill  -> cutter`, so there's a plan of 66. But the program says "no plan was found", even at `--effort 100`. You've allowed the search to give up, but you also asked for this lift wherever it makes a plan possible. The same two lines took another job from 339 lifts to 446.

    height: 236
    overhang: 500
    plate A: 3000 x 1500 x 12
    plate B: 8000 x 2000 x 23
    plate C: 8000 x 2000 x 12
    plate D: 8000 x 2000 x 38
    plate E: 12000 x 2500 x 20
    plate F: 8000 x 2000 x 14
    plate G: 6000 x 2500 x 13
    plate H: 6000 x 2000 x 10
    plate I: 6000 x 2500 x 24
    plate J: 2500 x 1250 x 11
    plate K: 12000 x 2500 x 6
    plate L: 8000 x 2000 x 19
    plate M: 2500 x 1250 x 20
    plate N: 6000 x 2000 x 32
    plate O: 2500 x 1250 x 13
    plate P: 6000 x 2500 x 14
    plate Q: 8000 x 2000 x 29
    plate R: 6000 x 2000 x 13
    plate S: 10000 x 2500 x 15
    plate T: 2500 x 1250 x 9
    plate U: 2500 x 1250 x 21
    plate V: 3000 x 1500 x 27
    plate W: 10000 x 2500 x 10
    plate shell: 14000 x 3200 x 40
    stack s0: K K L Q B B L H
    stack s1: S W W F I G N H M
    stack s2: E W D D D L C A M
    stack s3: K S K G V T T
    stack s4:
    stack s5: Q B
    truck t1: Q D J D U B T G Q I F N
    cut: Q
    truck t2: V L A L V F N L R F A V P
    truck t3: O F B T R G T L Q
    cut: O T A U G
    truck t4: O J J C U M A H
    cut: T J
    truck t5: T T A U
    cut: R G
    truck t6: A O G
    cut: A M A
    truck t7: O O P G
    cut: C F
    truck mill: shell
    cut: shell

**2. May a truck's top plate go straight while others lie under it?** This is the open question in NOTES.md. The ticket's words allow two lifts for the job below. The program prints `4, the fewest possible`, and without `stack east:` it finds no plan.

    height: 100
    overhang: 500
    plate hull: 6000 x 2000 x 20
    plate keel: 6000 x 2000 x 25
    stack west:
    stack east:
    truck mill: hull keel
    cut: keel hull

### What was tried
- 20,000 small drawn jobs, most with trucks, against a separate model of the old module, and against trying every sequence of lifts where that was quick. All agreed.
- About 4,700 drawn jobs of a shop's size and tens of thousands of smaller cramped ones, at several efforts. A separate script followed each printed plan.
- 600 jobs with and without added plates that could go straight. Each such plate raised the lower limit by just one.
- Odd text: a byte order mark, each line ending, other encodings, odd numbers, and names such as `->`, `cut` and `Cutter`. Also a job given twice, cut short or reached through a link, and a report piped back in.
- Large jobs: a million plates (19 s, or 73 s with nearly full stacks), a year of trucks (2 s), 100,000 trucks, 5,000 empty places, and stacks of 2,000. Three stacks of 1,000 plates took 38 s with plates that could go straight, and a similar job without them took 6 s.

## 2027-01-09, at e66fc91
One more bug was found. The code hasn't changed since the review above, so its bug and questions are still open.

### Bug: a plate is stacked although sending it straight would save a lift

    height: 250
    overhang: 500
    plate A: 10000 x 2500 x 20
    plate B: 6000 x 2500 x 12
    plate C: 8000 x 2000 x 6
    plate D: 3000 x 1500 x 12
    plate E: 6000 x 2500 x 10
    plate F: 2500 x 1250 x 12
    plate tab: 2000 x 1000 x 50
    stack west: tab tab tab tab tab
    stack s0:
    stack s1: D
    stack s2: C B
    truck t1: D E E E C C
    truck t2: B F E D F
    cut: D
    truck t3: F F D D D D B B C C A
    cut: E C
    truck t4: A E E
    cut: E A
    truck mill: tab
    cut: tab

**Right answer:** at most 33 lifts, ending with `tab  mill  -> cutter`. That one lift can replace the last two below, with the first 32 unchanged. The ticket lets a plan stack the plate and cut an identical one, but asks for the straight lift "where it shortens the plan", and NOTES.md says that the plan does so.

**What it did:** it printed 34 lifts, at each effort tried from 1 to 1000, ending with:

    33  tab  mill  -> s0
    34  tab  west  -> cutter

With `stack west` listed after the other stacks, it prints the plan of 33.

The plan is legal, and the harm is one wasted lift. It's rare: it showed on 7 of 133 drawn jobs that were given this full stack and last truck, and on 1 of about 33,000 that weren't. On that one the old module was stuck, and the wasted lift was in the middle of the plan.

### For the owner to decide
README.md says that the search may miss the shortest plan, or every plan. Both of these are such cases.

**3. Should a yard with one stack for each kind of plate be able to get no plan?** Here the crane only has to put each delivered plate on its own stack and cut from the top. That takes 108 lifts, which is the fewest possible. The program says "no plan was found", and `--effort 100` prints 126 lifts. With two more of the same truck and cuts, `--effort 100` finds none either.

    height: 60
    overhang: 500
    plate A: 12000 x 2500 x 10
    plate B: 10000 x 2500 x 10
    plate C: 8000 x 2000 x 10
    plate D: 4000 x 2000 x 10
    plate E: 3000 x 1500 x 10
    plate F: 2500 x 1250 x 10
    stack sA: A A A
    stack sB: B B B
    stack sC: C C C
    stack sD: D D D
    stack sE: E E E
    stack sF: F F F
    truck t1: E E B F A A D C D E A F C B D F C B
    cut: A C B B E C F C E D D B A F F E A D
    truck t2: E E B F A A D C D E A F C B D F C B
    cut: A C B B E C F C E D D B A F F E A D
    truck t3: E E B F A A D C D E A F C B D F C B
    cut: A C B B E C F C E D D B A F F E A D

Such yards also get long plans when there's plenty of room. On 725 of 1,000 drawn ones, with three to ten trucks, the plan was longer than keeping each kind on its own stack, as in 478 lifts for 400. So a shop that sorts its yard this way may do worse by following the plan.

**4. May a job that had a plan before the straight lift was added now have none?** The program at 8ede968 plans this job in 55 lifts at `--effort 1`, and that plan is still legal. Today's says "no plan was found", even at `--effort 300`. Of about 1,400 drawn cramped jobs, two lost their plan at the default effort, and seven got a longer one, by up to eight lifts.

    height: 200
    overhang: 500
    plate A: 12000 x 2500 x 25
    plate B: 8000 x 2000 x 10
    plate C: 10000 x 2500 x 40
    plate D: 10000 x 2500 x 25
    plate E: 4000 x 2000 x 8
    plate F: 8000 x 2000 x 30
    plate G: 12000 x 2500 x 40
    plate H: 4000 x 2000 x 25
    plate I: 3000 x 1500 x 12
    plate J: 6000 x 2000 x 20
    plate K: 4000 x 2000 x 12
    stack s0: C F J K
    stack s1: D F J E I
    stack s2: D F H K
    stack s3: A B B B J E
    stack s4: B K I
    truck t1: G
    cut: G K
    truck t2: H G D H
    cut: D
    truck t3: B F E B H
    truck t4: I
    cut: I B
    truck t5: A C F E F F
    cut: B
    truck t6: K I G
    cut: C
    truck t7: F D F A F F
    cut: F

More effort is slow on this job too. `--effort 100` took 64 s and 300 took 223 s, where `--help` suggests about 10 and 30. `--effort 1000` was stopped after nine minutes.

### What was tried
- The program against its build from before the ticket. 1,000 jobs without trucks got the same output in the same time, and the 1,400 with trucks took no longer in all.
- About 33,000 drawn jobs with trucks, looking in each plan for a straight lift that would shorten it. None panicked or gave an internal error.
- Jobs built from a known plan, with up to 250 trucks, and towers of up to 18 ever smaller plates.
- 1,500 jobs with and without trucks that can save no digging. The lower limit always kept the digging that it had counted.
- 1,000 jobs with empty trucks added, the cutting list split and the plates described in reverse. No output changed.
- 5,000 small jobs against a separate model of when a cut's plate isn't there. Every refusal and message agreed.
- The command line: odd efforts and file names, a folder, a slow pipe, closed streams, an empty environment, and the program run through a link or without its foreign folder.
