#!/bin/sh
# Runs the built program, $PROGRAM, on a cache of a real size.
set -eu

cat > scenario <<'END'
task render
  loop 1536K
task convert
  work 20
  penalty 20
  stream
END

"$PROGRAM" scenario > first
cat first
grep -q '0x0fff  \.\.\.\.############    12  render$' first
grep -q '^render .* +4[0-9][0-9]\.[0-9]%$' first
grep -q '^convert .* 0\.0%$' first

# The two machines run on separate threads, and the report mustn't depend on their timing.
printf 'task composite\n  skewed 3M\n' >> scenario
"$PROGRAM" scenario > second
"$PROGRAM" < scenario > third
cmp second third

# A task that touches no sampled set is ruined, and the report says why.
"$PROGRAM" > unsampled <<'END'
seed 2
task ui
work 10
loop 2K
task convert
work 1
penalty 0
stream
task render
loop 1920K
END
diff - unsampled <<'END'
At the start:
  class  mask                      ways  tasks
      0  0x003f  ..........######     6  ui
      1  0x07c0  .....#####......     5  convert
      2  0xf800  #####...........     5  render

After epoch 2, changed: moving 11 ways saves 18,855,600 cycles and costs 4,505,600.
  class  mask                      ways  tasks
      0  0x0001  ...............#     1  ui convert
      1  0xfffe  ###############.    15  render

task     misses shared  misses divided    speed
ui                0.0%           47.5%   -90.5%
convert         100.0%          100.0%     0.0%
render          100.0%            1.1%  +468.9%

task  epochs unsampled
ui            40 of 40
END

# Output that's lost is reported.
if [ -w /dev/full ]; then
  code=0
  "$PROGRAM" scenario > /dev/full 2> errors || code=$?
  [ "$code" = 3 ]
  grep -q '^cachediv: the output is incomplete' errors
fi
