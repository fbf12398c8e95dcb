# Reviews

## 2027-01-09, at 5f7eee2
One bug was found. There was no illegal plan, wrong lower limit, wrong old count or panic.

### Bug: more effort can give a longer plan

    height: 200
    overhang: 500
    plate A: 12000 x 2500 x 30
    plate B: 10000 x 2500 x 20
    plate C: 6000 x 2000 x 8
    plate D: 6000 x 2500 x 15
    plate E: 6000 x 2000 x 12
    plate F: 6000 x 2000 x 40
    plate G: 2500 x 1250 x 8
    plate H: 12000 x 2500 x 25
    stack s0: D
    stack s1: C C
    stack s2:
    stack s3:
    stack s4: A E
    truck t1: A H C B D D A D F A E D
    cut: A E
    truck t2: E H B B F
    cut: C A C
    truck t3: A H A E
    truck t4: C G F A D G A A A
    cut: F D B

**Right answer:** 37 lifts at every effort, since `--effort 1` finds that many. README.md says that more effort "never gives a longer plan".

**What it did:** `--effort 1` and `2` print `37, the fewest possible`. Efforts 3, 5 and the default 10 print a plan of 39. Efforts 20 and 100 print 37 again.

The default was worse than `--effort 1` on 26 of about 2,700 drawn jobs with mixed sizes and nearly full stacks, by up to 15 lifts. The old module could finish all of those jobs.

### For the owner to decide
README.md or NOTES.md names each of these gaps.

**1. Should one plate that no stack can take be able to cost the whole plan?** Without its last two lines, the job below gets `65, the fewest possible` at once, and the old module finishes it in 70. Those lines only add one lift, `shell  mill  -> cutter`, so there's a plan of 66. But the program says "no plan was found", even at `--effort 100`. You've allowed the search to give up, but you also asked for this lift wherever it makes a plan possible. The same two lines took another job from 339 lifts to 446.

    height: 236
    overhang: 500
    plate A: 3000 x 1500 x 12
    plate B: 8000 x 2000 x 23
    plate C: 8000 x 2000 x 12
    plate D: 8000 x 2000 x 38
    plate E: 12000 x 2500 x 20
    plate F: 8000 x 2000 x 14
    plate G: 6000 x 2500 x 13
    plate H: 6000 x 2000 x 10
    plate I: 6000 x 2500 x 24
    plate J: 2500 x 1250 x 11
    plate K: 12000 x 2500 x 6
    plate L: 8000 x 2000 x 19
    plate M: 2500 x 1250 x 20
    plate N: 6000 x 2000 x 32
    plate O: 2500 x 1250 x 13
    plate P: 6000 x 2500 x 14
    plate Q: 8000 x 2000 x 29
    plate R: 6000 x 2000 x 13
    plate S: 10000 x 2500 x 15
    plate T: 2500 x 1250 x 9
    plate U: 2500 x 1250 x 21
    plate V: 3000 x 1500 x 27
    plate W: 10000 x 2500 x 10
    plate shell: 14000 x 3200 x 40
    stack s0: K K L Q B B L H
    stack s1: S W W F I G N H M
    stack s2: E W D D D L C A M
    stack s3: K S K G V T T
    stack s4:
    stack s5: Q B
    truck t1: Q D J D U B T G Q I F N
    cut: Q
    truck t2: V L A L V F N L R F A V P
    truck t3: O F B T R G T L Q
    cut: O T A U G
    truck t4: O J J C U M A H
    cut: T J
    truck t5: T T A U
    cut: R G
    truck t6: A O G
    cut: A M A
    truck t7: O O P G
    cut: C F
    truck mill: shell
    cut: shell

**2. May a truck's top plate go straight while others lie under it?** This is the open question in NOTES.md. The ticket's words allow two lifts for the job below. The program prints `4, the fewest possible`, and without `stack east:` it finds no plan.

    height: 100
    overhang: 500
    plate hull: 6000 x 2000 x 20
    plate keel: 6000 x 2000 x 25
    stack west:
    stack east:
    truck mill: hull keel
    cut: keel hull

### What was tried
- 20,000 small drawn jobs, most with trucks, against a separate model of the old module, and against trying every sequence of lifts where that was quick. All agreed.
- About 4,700 drawn jobs of a shop's size and tens of thousands of smaller cramped ones, at several efforts. A separate script followed each printed plan.
- 600 jobs with and without added plates that could go straight. Each such plate raised the lower limit by just one.
- Odd text: a byte order mark, each line ending, other encodings, odd numbers, and names such as `->`, `cut` and `Cutter`. Also a job given twice, cut short or reached through a link, and a report piped back in.
- Large jobs: a million plates (19 s, or 73 s with nearly full stacks), a year of trucks (2 s), 100,000 trucks, 5,000 empty places, and stacks of 2,000. Three stacks of 1,000 plates took 38 s with plates that could go straight, and a similar job without them took 6 s.
