wide 12 columns
  orders      at 1,1    size 3x2    min 2x2
  on_time     at 4,1    size 3x2    min 2x2
  backlog     at 7,1    size 3x2    min 2x2
  pick_time   at 10,1   size 3x2    min 2x2
  throughput  at 1,3    size 7x4    min 3x3
  incidents   at 8,3    size 5x4    min 3x3  locked
  carriers    at 1,7    size 4x4    min 2x3
  volume      at 5,7    size 4x4    min 3x3
  docks       at 9,7    size 4x4    min 3x3
narrow 4 columns
