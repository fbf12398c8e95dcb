// Fixed jobs that the program once got wrong. Each is named for what it catches.

// The search wanders here, and sets plates down only to pick them straight up again.
pub const yard_with_needless_stops = """
  height: 330
  overhang: 500
  plate A: 10936 x 1757 x 9
  plate B: 10076 x 1436 x 11
  plate C: 6004 x 1707 x 19
  plate D: 6615 x 1907 x 11
  plate E: 5137 x 1473 x 17
  plate F: 7690 x 1862 x 8
  plate G: 7122 x 1836 x 10
  plate H: 6064 x 1640 x 14
  plate I: 10836 x 1486 x 12
  plate J: 5920 x 1659 x 17
  plate K: 2983 x 1444 x 6
  plate L: 9856 x 2036 x 12
  plate M: 9648 x 2036 x 19
  plate N: 11416 x 2028 x 7
  plate O: 2566 x 1311 x 12
  plate P: 8364 x 1842 x 17
  stack 1: G E M N K P I L N
  stack 2: I I M I L B K H H
  stack 3: K K J E C A K H D
  stack 4: H E N B E O C O A
  stack 5: D G E L K H P G E
  stack 6: L F M A N F P F K
  stack 7: O J A O O M H K A
  stack 8: A J C M J O E J E
  cut: L E I J E G
  """

// It once had a plan at effort 1, and none at effort 2.
pub const yard_lost_at_higher_effort = """
  height: 330
  overhang: 500
  plate A: 4445 x 1642 x 19
  plate B: 4954 x 2103 x 7
  plate C: 9645 x 1376 x 11
  plate D: 9189 x 1277 x 19
  plate E: 7147 x 1779 x 10
  plate F: 4867 x 2399 x 6
  plate G: 11462 x 1426 x 7
  plate H: 3410 x 1741 x 10
  plate I: 8562 x 2225 x 6
  plate J: 9620 x 2176 x 18
  plate K: 10444 x 1436 x 11
  plate L: 11717 x 2062 x 12
  plate M: 5394 x 1689 x 16
  plate N: 6387 x 1565 x 11
  plate O: 3701 x 1306 x 15
  plate P: 10647 x 2464 x 8
  plate Q: 5871 x 2079 x 18
  plate R: 7478 x 2229 x 18
  plate S: 4194 x 2152 x 13
  plate T: 7029 x 1274 x 15
  stack 1: P M I J S P K E I
  stack 2: O Q M M P O C B D
  stack 3: N P I M Q O H K F
  stack 4: B H J S K A C L A
  stack 5: O K T N K K H M O
  stack 6: B L C S F G O Q G
  stack 7: J A F R E L P A H
  stack 8: H Q Q I A J C O C
  stack 9:
  stack 10:
  cut: Q M P O A C S N M Q C K
  """

// Its shortest plan is the old module's, once that's shortened. More effort once lost that plan.
pub const week_longer_at_higher_effort = """
  height: 200
  overhang: 500
  plate A: 12000 x 2500 x 30
  plate B: 10000 x 2500 x 20
  plate C: 6000 x 2000 x 8
  plate D: 6000 x 2500 x 15
  plate E: 6000 x 2000 x 12
  plate F: 6000 x 2000 x 40
  plate G: 2500 x 1250 x 8
  plate H: 12000 x 2500 x 25
  stack s0: D
  stack s1: C C
  stack s2:
  stack s3:
  stack s4: A E
  truck t1: A H C B D D A D F A E D
  cut: A E
  truck t2: E H B B F
  cut: C A C
  truck t3: A H A E
  truck t4: C G F A D G A A A
  cut: F D B
  """

// Only its last plate, which no stack can take, stops the old module. The search alone may find no
// plan for it.
pub const week_with_oversize_plate = """
  height: 236
  overhang: 500
  plate A: 3000 x 1500 x 12
  plate B: 8000 x 2000 x 23
  plate C: 8000 x 2000 x 12
  plate D: 8000 x 2000 x 38
  plate E: 12000 x 2500 x 20
  plate F: 8000 x 2000 x 14
  plate G: 6000 x 2500 x 13
  plate H: 6000 x 2000 x 10
  plate I: 6000 x 2500 x 24
  plate J: 2500 x 1250 x 11
  plate K: 12000 x 2500 x 6
  plate L: 8000 x 2000 x 19
  plate M: 2500 x 1250 x 20
  plate N: 6000 x 2000 x 32
  plate O: 2500 x 1250 x 13
  plate P: 6000 x 2500 x 14
  plate Q: 8000 x 2000 x 29
  plate R: 6000 x 2000 x 13
  plate S: 10000 x 2500 x 15
  plate T: 2500 x 1250 x 9
  plate U: 2500 x 1250 x 21
  plate V: 3000 x 1500 x 27
  plate W: 10000 x 2500 x 10
  plate shell: 14000 x 3200 x 40
  stack s0: K K L Q B B L H
  stack s1: S W W F I G N H M
  stack s2: E W D D D L C A M
  stack s3: K S K G V T T
  stack s4:
  stack s5: Q B
  truck t1: Q D J D U B T G Q I F N
  cut: Q
  truck t2: V L A L V F N L R F A V P
  truck t3: O F B T R G T L Q
  cut: O T A U G
  truck t4: O J J C U M A H
  cut: T J
  truck t5: T T A U
  cut: R G
  truck t6: A O G
  cut: A M A
  truck t7: O O P G
  cut: C F
  truck mill: shell
  cut: shell
  """

// The search stacks its last plate and cuts one like it from a full stack, where one straight lift
// would do.
pub const week_with_missed_straight_lift = """
  height: 250
  overhang: 500
  plate A: 10000 x 2500 x 20
  plate B: 6000 x 2500 x 12
  plate C: 8000 x 2000 x 6
  plate D: 3000 x 1500 x 12
  plate E: 6000 x 2500 x 10
  plate F: 2500 x 1250 x 12
  plate tab: 2000 x 1000 x 50
  stack west: tab tab tab tab tab
  stack s0:
  stack s1: D
  stack s2: C B
  truck t1: D E E E C C
  truck t2: B F E D F
  cut: D
  truck t3: F F D D D D B B C C A
  cut: E C
  truck t4: A E E
  cut: E A
  truck mill: tab
  cut: tab
  """

// The search finds no plan for this week if it sends plates straight to the cutter.
pub const week_for_stacking = """
  height: 200
  overhang: 500
  plate A: 12000 x 2500 x 25
  plate B: 8000 x 2000 x 10
  plate C: 10000 x 2500 x 40
  plate D: 10000 x 2500 x 25
  plate E: 4000 x 2000 x 8
  plate F: 8000 x 2000 x 30
  plate G: 12000 x 2500 x 40
  plate H: 4000 x 2000 x 25
  plate I: 3000 x 1500 x 12
  plate J: 6000 x 2000 x 20
  plate K: 4000 x 2000 x 12
  stack s0: C F J K
  stack s1: D F J E I
  stack s2: D F H K
  stack s3: A B B B J E
  stack s4: B K I
  truck t1: G
  cut: G K
  truck t2: H G D H
  cut: D
  truck t3: B F E B H
  truck t4: I
  cut: I B
  truck t5: A C F E F F
  cut: B
  truck t6: K I G
  cut: C
  truck t7: F D F A F F
  cut: F
  """
