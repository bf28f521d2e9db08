wide 12 columns
  orders      at 1,1    size 3x2    min 2x2
  throughput  at 4,1    size 6x4    min 3x3  locked
  backlog     at 10,1   size 3x2    min 2x2
  on_time     at 1,3    size 3x2    min 2x2
  pick_time   at 10,3   size 3x2    min 2x2
  capacity    at 1,5    size 3x4    min 2x3
  docks       at 4,5    size 4x4    min 3x3
  incidents   at 8,5    size 5x5    min 3x3  locked
  delays      at 1,9    size 4x4    min 3x3
  carriers    at 5,9    size 3x4    min 2x3
  returns     at 8,10   size 3x3    min 2x2
  staff       at 11,10  size 2x3    min 2x2
  depots      at 1,13   size 4x4    min 3x3
  volume      at 5,13   size 4x4    min 3x3
  stock       at 9,13   size 4x4    min 4x3
narrow 4 columns
