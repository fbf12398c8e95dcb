// Fixed jobs that the program once got wrong. Each is named for what it catches.

// The search finds no plan for this week if it sends plates straight to the cutter.
pub const week_for_stacking = """
  height: 200
  overhang: 500
  plate A: 12000 x 2500 x 25
  plate B: 8000 x 2000 x 10
  plate C: 10000 x 2500 x 40
  plate D: 10000 x 2500 x 25
  plate E: 4000 x 2000 x 8
  plate F: 8000 x 2000 x 30
  plate G: 12000 x 2500 x 40
  plate H: 4000 x 2000 x 25
  plate I: 3000 x 1500 x 12
  plate J: 6000 x 2000 x 20
  plate K: 4000 x 2000 x 12
  stack s0: C F J K
  stack s1: D F J E I
  stack s2: D F H K
  stack s3: A B B B J E
  stack s4: B K I
  truck t1: G
  cut: G K
  truck t2: H G D H
  cut: D
  truck t3: B F E B H
  truck t4: I
  cut: I B
  truck t5: A C F E F F
  cut: B
  truck t6: K I G
  cut: C
  truck t7: F D F A F F
  cut: F
  """
