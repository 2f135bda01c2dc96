// The page that explains the game. It fits a window of 80 by 24, and leaves the title bar in view.

pub const help_text = """
  A thin gold seam of ammonites runs along this cliff, and is lost at a fault. It lies somewhere under the meadow, miles to the east. You have three digs there, each 8 ft tall. Other shell beds look just like it.

  Folds and faults move beds, but keep their order and spacing. Apart from shell beds, each vivid bed is a marker, and occurs only once. Measure straight up or down from the seam to a marker, from that to the next, and so on. Your notebook adds up these ties.

  arrows, hjkl  move the cursor, and with Shift take long strides
  + -           zoom in to read the grain, and out to see the folds
  [ ]           jump to the seam, each fault and the meadow
  .  ,          land on the next marker or shell bed above; below
  >  <          follow that bed a long stride to the east; west
  m  u          peg the tape, then write its reading; undo that
  s  x          sketch the beds here and carry them; put that away
  d, Enter      mark out a pit in the meadow, and dig it
  b  ?  q       open your notebook, or close it; show this page; quit
  """
