wide 12 columns
  orders      at 1,1    size 4x3    min 2x2
  on_time     at 5,1    size 4x3    min 2x2
  backlog     at 9,1    size 4x3    min 2x2
  carriers    at 1,4    size 5x4    min 2x3
  capacity    at 6,4    size 4x4    min 2x3
  pick_time   at 10,4   size 3x2    min 2x2
  staff       at 10,6   size 3x2    min 2x2
narrow 2 columns
