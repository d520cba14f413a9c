# A 2 MB cache of 16 ways, with three classes for four tasks.
classes 3

task render
  minimum 4
  loop 1280K for 20    # a heavy shot
  loop 384K            # and then a light one
task composite
  random 256K for 20
  skewed 1536K
task convert           # prefetching hides most of a stream's misses
  work 20
  penalty 20
  stream
task backup
  work 100
  penalty 20
  idle for 10
  stream
