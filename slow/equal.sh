#!/bin/sh
# Holds 1,024 equal tasks of each kind to README.md's 3 seconds an epoch, or 4 with targets. It
# takes a few minutes, and needs four idle cores. Run it as `PROGRAM=tmp/main slow/equal.sh`.
set -eu

epochs=5
code=0

# Takes each task's lines, and the seconds that an epoch may take.
check() {
  began=$(date +%s%N)
  {
    printf 'ways 32\nclasses 32\nepochs %s\n' "$epochs"
    for i in $(seq 1 1024); do printf 'task t%s\n%b\n' "$i" "$1"; done
  } | timeout $(($2 * epochs)) "$PROGRAM" > /dev/null && verdict=ok || { verdict=FAILED; code=1; }
  printf '%s: %s ms an epoch: %s\n' "$verdict" $((($(date +%s%N) - began) / epochs / 1000000)) "$1"
}

for task in stream 'loop 32K' 'loop 256K' 'loop 1M' 'loop 4M' 'random 128K' 'random 1M' \
  'random 64M' 'skewed 64K' 'skewed 1M' 'work 10\nloop 1M' 'work 5\npenalty 1000\nloop 256K'
do
  check "$task" 3
  check "target 90\\n$task" 4
done

exit $code
