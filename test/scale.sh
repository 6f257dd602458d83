#!/bin/sh
# Millions of steps across hundreds of processors have to finish in seconds. The farm checks its own
# reads and callbacks as it runs. Each run takes a second or two, so the limit is generous.
set -e
mkdir -p tmp
stet build bench/main.stet -o tmp/scale-bench
for steps_per_update in 1 1000; do
  timeout 20 tmp/scale-bench --processors 900 --steps 20000000 \
    --steps-per-update $steps_per_update > tmp/scale.txt
  cat tmp/scale.txt
  grep -q '^\([1-9][0-9]*\) updates, \1 callbacks$' tmp/scale.txt
done
