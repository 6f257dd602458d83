#!/bin/sh
# Stuck handlers hold up only what they keep back, and don't make the other callbacks slow. Each
# load takes about a second or less, and would take minutes if every run looked at all that's kept.
set -e
mkdir -p tmp
stet build bench/stuck.stet -o tmp/stuck-bench

# Runs the benchmark with the arguments that follow a limit in seconds, and compares what it prints
# with standard input.
gives_within() {
  seconds=$1
  shift
  timeout "$seconds" tmp/stuck-bench "$@" > tmp/stuck.txt < /dev/null ||
    { echo "this was slow or failed: $*"; exit 1; }
  diff - tmp/stuck.txt
}

# The size of the pool depends on the seed, but has to be under 150.
for seed in 1 2 3; do
  timeout 20 tmp/stuck-bench --load farm --seed $seed > tmp/stuck.txt
  cat tmp/stuck.txt
  grep -qx '9899 ran, backlog 101, 1[0-4][0-9] slots' tmp/stuck.txt
  grep -qxF 'set aside: [300], with 0' tmp/stuck.txt
done

gives_within 20 --load backlog <<END
999999 ran, backlog 100001, 100003 slots
100001 more ran in order, leaving 0
END
gives_within 20 --load late-reads <<END
0 ran, backlog 400000, 400001 slots
199999 ran, backlog 200001, 400001 slots
END
gives_within 20 --load shared-backlog <<END
999999 ran, backlog 205001, 205003 slots
1205000 ran, backlog 0, 205003 slots
END
gives_within 20 --load setting-aside-at-once <<END
99999 ran, backlog 100001, 100003 slots
200000 ran, backlog 0, 100003 slots
END

for order in oldest newest outward inward shuffled; do
  gives_within 5 --load shared-backlog --updates 1000 --sequel update --order $order <<END
999 ran, backlog 205001, 205003 slots
211000 ran, backlog 0, 205003 slots
END
  gives_within 5 --load ending-many-reads --sequel nothing --order $order <<END
set aside: []
200000 ran in order, leaving 0
END
done

# Code that guesses which read will end last is slow for the orders that start where it guesses, and
# code that moves callbacks in groups may be for those that thin the reads out evenly. So this
# starts from every eighth of the way, with very many processors or with many callbacks, whichever
# processors keep back which.
is_quick_in_order() {
  gives_within 5 --load ending-many-reads --sequel run --order "$@" <<END
set aside: []
200000 ran, backlog 0, 200001 slots
END
  for shape in '' --spread '--reach 1000' '--reach 1000 --spread'; do
    echo '210000 ran, backlog 0' |
      gives_within 5 --load uneven-backlog $shape --sequel update --order "$@"
  done
}

for start in $(seq 0 8); do is_quick_in_order outward --start $start; done
for order in inward shuffled thinning; do is_quick_in_order $order; done
