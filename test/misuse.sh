#!/bin/sh
# A read can't be lost, ended twice, looked at once it's over, or forged, and an Rcu can't be
# copied. Reading on an idle processor, going idle in a read, setting aside a processor that doesn't
# exist, giving a waiting limit of 0, using a read or an id with another Rcu, or using an id that
# names no table, such as a removed one's, stops the program.
set -e
mkdir -p tmp/misuse

# Builds a program that has an open read, and then runs the given lines.
build() {
  cat > tmp/misuse/main.stet <<END
import ../../rcu

data Garbled {}

fn measure(text: Str) -> Int { text.to_int() else fail Garbled {} }

fn main() {
  var tables = rcu.Rcu<Int, Int>.new(1)
  tables.wake(0)
  reading = tables.begin_read(0, tables.add_table(7))
  $1
}
END
  stet build tmp/misuse/main.stet --dev -o tmp/misuse/main > tmp/misuse/log 2>&1
}

# The first argument is the error that the compiler should give.
refused() {
  if build "$2"; then echo "this shouldn't build: $2"; exit 1; fi
  grep -q "error: $1" tmp/misuse/log || { cat tmp/misuse/log; exit 1; }
}

# The first argument is the requirement that should stop the program.
panics() {
  build "$2" || { cat tmp/misuse/log; exit 1; }
  if tmp/misuse/main 2> tmp/misuse/log; then echo "this should panic: $2"; exit 1; fi
  grep -q "$1" tmp/misuse/log || { cat tmp/misuse/log; exit 1; }
}

build 'Console.print("{tables.get(reading)}"); tables.end_read(reading)'
[ "$(tmp/misuse/main)" = 7 ]

# A handler that fails in a read has to end it first, or no callback would ever run again.
refused not-finished \
  'Console.print("{measure("?") < tables.get(reading)}"); tables.end_read(reading)'
build 'measured = measure("?") catch e { tables.end_read(reading); fail e }
  Console.print("{measured < tables.get(reading)}"); tables.end_read(reading)'

refused use-after-move 'tables.end_read(reading); tables.end_read(reading)'
refused use-after-move 'tables.end_read(reading); Console.print("{tables.get(reading)}")'
refused private-field \
  'tables.end_read(reading); tables.end_read(rcu.Read { stamp: 0, processor: 0, slot: 0, is_late: false })'
refused unmet-trait \
  'tables.end_read(reading); var other = copy tables; other.tick(0); tables.tick(0)'

panics 'go_idle: require not @is_reading' 'tables.go_idle(0); tables.end_read(reading)'
panics 'begin_read: require not @is_idle' \
  'tables.end_read(reading); tables.go_idle(0); tables.end_read(tables.begin_read(0, tables.add_table(8)))'
panics 'go_idle: require not @is_reading' \
  'tables.set_aside(0); tables.go_idle(0); tables.end_read(reading)'
panics 'set_aside' 'tables.set_aside(1); tables.end_read(reading)'
panics 'set_aside' 'tables.set_aside(-1); tables.end_read(reading)'
panics 'WaitingLimit' 'tables.set_waiting_limit(tables.backlog()); tables.end_read(reading)'

# The twin has had the same calls as the first Rcu, so only their stamps tell them apart.
twin='var twin = rcu.Rcu<Int, Int>.new(1)
  twin.wake(0)
  id = twin.add_table(8)
  own = twin.begin_read(0, id)
  '
panics 'end_read: require @owns_read' "$twin"'twin.publish(id, 9, 0); twin.end_read(reading)
  twin.run_callbacks((_, _) => {}); _ = twin.add_table(10); Console.print("{twin.get(own)}")
  twin.end_read(own)'
panics 'get: require @owns_read' "$twin"'Console.print("{tables.get(reading)} {tables.get(own)}")
  tables.end_read(reading); twin.end_read(own)'
twin="$twin"'twin.end_read(own); tables.end_read(reading); '
panics 'begin_read: require @owns_table' "$twin"'tables.end_read(tables.begin_read(0, id))'
panics 'latest: require @owns_table' "$twin"'Console.print("{tables.latest(id)}")'
panics 'publish: require @owns_table' "$twin"'tables.publish(id, 9, 0)'
panics 'remove_table: require @owns_table' "$twin"'tables.remove_table(id, 0)'

# A removed table's id is refused at once, and still is when another table has taken its slot.
removed='tables.end_read(reading); tables.go_idle(0)
  id = tables.add_table(8)
  tables.remove_table(id, 0)
  '
for since in '' 'tables.run_callbacks((_, _) => {}); _ = tables.add_table(9); '; do
  start="$removed$since"'tables.wake(0); '
  panics 'begin_read: require @owns_table' "$start"'tables.end_read(tables.begin_read(0, id))'
  panics 'latest: require @owns_table' "$start"'Console.print("{tables.latest(id)}")'
  panics 'publish: require @owns_table' "$start"'tables.publish(id, 9, 0)'
  panics 'remove_table: require @owns_table' "$start"'tables.remove_table(id, 0)'
done
panics 'begin_read: require @owns_table' 'id = tables.add_table(8)
  tables.set_aside(0); tables.remove_table(id, 0)
  tables.end_read(tables.begin_read(0, id)); tables.end_read(reading)'

# So is an id that has the right stamp, and names no table here.
stray='tables.end_read(reading)
  var first = rcu.Rcu<Int, Int>.with_stamp(1, 5), second = rcu.Rcu<Int, Int>.with_stamp(1, 5)
  _ = first.add_table(1); _ = second.add_table(2); id = second.add_table(3); first.wake(0)
  '
panics 'begin_read: require @owns_table' "$stray"'first.end_read(first.begin_read(0, id))'
panics 'latest: require @owns_table' "$stray"'Console.print("{first.latest(id)}")'
panics 'publish: require @owns_table' "$stray"'first.publish(id, 9, 0)'
panics 'remove_table: require @owns_table' "$stray"'first.remove_table(id, 0)'
