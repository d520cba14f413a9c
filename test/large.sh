#!/bin/sh
# Runs the built program, $PROGRAM, with each of a scenario's sizes at its largest.
set -eu

# Checks each division that was printed: its runs follow one another and fill the cache, and it has
# every task. Takes the number of ways and the number of tasks.
check_divisions() {
  awk -v ways="$1" -v tasks="$2" '
    $2 ~ /^0x/ {
      run = "^" repeat("\\.", ways - used - $4) repeat("#", $4) repeat("\\.", used) "$"
      if ($4 < 1 || $3 !~ run) bad = 1
      used += $4
      seen += NF - 4
    }
    $1 == "task" { exit }
    NF == 0 {
      if (used != ways || seen != tasks) bad = 1
      used = seen = 0
      divisions++
    }
    function repeat(text, count,    all) { while (count-- > 0) all = all text; return all }
    END { exit bad || divisions == 0 }
  ' out || { echo "a bad division:"; cat out; exit 1; }
}

echo "the most tasks, ways and classes"
{
  printf 'ways 32\nclasses 32\nepochs 2\ncycles 1000000\nrefill 0\n'
  for i in $(seq 1 256); do
    printf 'task s%s\nstream\ntask l%s\nloop %sK\n' "$i" "$i" "$i"
    printf 'task r%s\nrandom %sK\ntask k%s\nskewed %sK\n' "$i" "$i" "$i" "$i"
  done
} | "$PROGRAM" > out
check_divisions 32 1024
grep -q changed out

echo "the same, with a target for every task and the greatest fine"
{
  printf 'ways 32\nclasses 32\nepochs 2\ncycles 1000000\nrefill 0\nfine 1000\nhorizon 1000000\n'
  for i in $(seq 1 512); do
    printf 'task l%s\ntarget 100\npenalty 10000\nloop %sK\n' "$i" "$i"
    printf 'task r%s\ntarget %s\nrandom %sK\n' "$i" $((1 + i % 100)) "$i"
  done
} | "$PROGRAM" > out
check_divisions 32 1024
grep -q 'changed.* in fines' out
[ "$(grep -c '% *[0-2] of 2$' out)" = 1024 ]

echo "the largest cache, buffer, penalty and horizon, in the longest epoch"
"$PROGRAM" > out <<'END'
ways 32
sets 1048576
sampled 1024
epochs 2
cycles 1000000000
horizon 1000000
task huge
  penalty 10000
  random 1T
task busy
  work 200
  loop 256M
END
check_divisions 32 2

echo "the most epochs"
printf 'sets 1\nepochs 1000000\ncycles 50\ntask a\nloop 1K for 9\nidle for 9\n' | "$PROGRAM" > out
check_divisions 16 1

# This takes a few seconds, unless each epoch looks through all the phases.
echo "a phase for each of the most epochs"
{
  printf 'sets 1\nepochs 1000000\ncycles 50\ntask a\n'
  yes 'stream for 1' | head -n 1000000
} | timeout 60 "$PROGRAM" > out
check_divisions 16 1

# This takes a few seconds, unless each idle task is laid out in a class of its own.
echo "the most tasks, with a class to spare and a change after every epoch"
{
  printf 'ways 32\nclasses 16\nepochs 8\nrefill 1000\n'
  for i in $(seq 1 14); do
    printf 'task p%s\nminimum 1\n' "$i"
    for phase in 1 2 3; do printf 'loop %sK for 1\n' $((20 + i * phase * 331 % 760)); done
  done
  for i in $(seq 15 1024); do printf 'task i%s\nidle\n' "$i"; done
} | timeout 30 "$PROGRAM" > out
check_divisions 32 1024

echo "the most tasks, with the most starts"
{
  printf 'ways 32\nclasses 32\nepochs 3\ncycles 1000000\nrefill 0\n'
  for i in $(seq 1 993); do printf 'task r%s\nrandom %sK\n' "$i" "$i"; done
  for i in $(seq 1 31); do printf 'task s%s\nstart 1\nloop %sK\n' "$i" $((20 * i)); done
} | "$PROGRAM" > out
check_divisions 32 1024
sed -n 3p out | grep -q ' 0x00000001 .* s1$'
sed -n 33p out | grep -q ' 0x40000000 .* s31$'
grep -q changed out

# A run of one epoch makes no decision, so it shows how fast this computer is. At the speed that
# README.md gives, five epochs take less than 20 times as long.
equal_loops() {
  printf 'ways 32\nclasses 32\nepochs %s\n' "$1"
  for i in $(seq 1 1024); do printf 'task t%s\n%s\nloop 1M\n' "$i" "$2"; done
}

for target in '' 'target 90'; do
  echo "the most tasks, all equal${target:+, with $target}"
  began=$(date +%s%N)
  equal_loops 1 "$target" | "$PROGRAM" > out
  seconds=$((1 + 20 * ($(date +%s%N) - began) / 1000000000))
  equal_loops 5 "$target" | timeout "$seconds" "$PROGRAM" > out ||
    { echo "it failed, or took more than $seconds seconds"; exit 1; }
  check_divisions 32 1024
  grep -q changed out
done
