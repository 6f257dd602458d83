#!/bin/sh
# Code in this folder can do things with the package's types that another project can't, such as
# comparing them. So this runs tests from a project that adds the package, as a user's does.
set -e
package=$PWD
caller=$(mktemp -d)
trap 'rm -rf "$caller"' EXIT
cd "$caller"
stet new . tool empty > /dev/null
stet add "$package" farm/rcu > /dev/null
echo '  may use Random' >> package.stet

mkdir tests
for name in ids; do
  sed 's|^import rcu |import farm/rcu |' "$package/tests/$name.tests" > tests/$name.tests
done
stet test
