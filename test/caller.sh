#!/bin/sh
# Code in this folder can do things with the package's types that another project can't, such as
# comparing them. So this runs tests from a project that adds the package, as a user's does.
set -e
package=$PWD
caller=$(mktemp -d)
trap 'rm -rf "$caller"' EXIT
cd "$caller"
stet new . tool empty > /dev/null
stet add "$package" farm/rcu > /dev/null
echo '  may use Random' >> package.stet

mkdir tests
for name in helpers ids remove set_aside; do
  sed 's|^import rcu |import farm/rcu |' "$package/tests/$name.tests" > tests/$name.tests
done
stet test

# The first argument is the error that the compiler should give for a line that has an id.
refused() {
  cat > src/main.stet <<END
import farm/rcu { Rcu, TableId }

fn main() {
  var tables = Rcu<Int, Int>.new(1), id = tables.add_table(7)
  $2
  Console.print("{tables.latest(id)}")
}
END
  if stet check src/main.stet > log 2>&1; then echo "this shouldn't build: $2"; exit 1; fi
  grep -q "error: $1" log || { cat log; exit 1; }
}

# An id can't be made up, from nothing or from another, and ids have no order.
refused private-field 'id = TableId { stamp: 0, index: 0 }'
refused private-field 'id = TableId { ..id, index: 1 }'
refused private-field 'id.index = 1'
refused not-comparable 'if id < tables.add_table(8) { return }'
