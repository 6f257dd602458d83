#!/bin/sh
# Millions of steps across hundreds of processors have to finish in seconds. The farm checks its own
# reads and callbacks as it runs. Each run takes a few seconds at most, so the limits are generous.
set -e
mkdir -p tmp
stet build bench/main.stet -o tmp/scale-bench
for steps_per_update in 1 1000; do
  timeout 20 tmp/scale-bench --processors 900 --steps 20000000 \
    --steps-per-update $steps_per_update > tmp/scale.txt
  cat tmp/scale.txt
  grep -q '^\([1-9][0-9]*\) updates, \1 callbacks$' tmp/scale.txt
done

# A long run has to give what the first version of the package did, whether its stages run side by
# side or in turn. `stet test` only runs them in turn.
cat > tmp/scale-expected.txt <<END
26201462 reads, 26197092 outdated
117888289 measurements, total power 8355035550
20000766 updates, 20000766 callbacks
22591 grace periods, 2789 slots
END
for cores in 1 4; do
  STET_CORES=$cores timeout 60 tmp/scale-bench --steps 200000000 --steps-per-update 10 > tmp/scale.txt
  diff tmp/scale-expected.txt tmp/scale.txt
done
