#!/bin/sh
# A million crops, one at a time, need three slots. This takes well under a second, and would take
# minutes if a call looked at all the tables that have been removed.
set -e
mkdir -p tmp
stet build bench/crops.stet -o tmp/crops-bench
timeout 10 tmp/crops-bench > tmp/crops.txt
diff - tmp/crops.txt <<END
2000000 ran, backlog 0, 3 slots
the first table is K
END
