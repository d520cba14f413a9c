#!/bin/sh
# Runs the built program, $PROGRAM, on a cache of a real size.
set -eu

cat > scenario <<'END'
task render
  loop 1536K
task convert
  work 20
  penalty 20
  stream
END

"$PROGRAM" scenario > first
cat first
grep -q '0x0fff  \.\.\.\.############    12  render$' first
grep -q '^render .* +4[0-9][0-9]\.[0-9]%$' first
grep -q '^convert .* 0\.0%$' first

# The two machines run on separate threads, and the report mustn't depend on their timing.
printf 'task composite\n  skewed 3M\n' >> scenario
"$PROGRAM" scenario > second
"$PROGRAM" < scenario > third
cmp second third

# Output that's lost is reported.
if [ -w /dev/full ]; then
  code=0
  "$PROGRAM" scenario > /dev/full 2> errors || code=$?
  [ "$code" = 3 ]
  grep -q '^cachediv: the output is incomplete' errors
fi
