// Which ids can be used, and which are equal. test/misuse.sh has the calls that are refused.
import rcu { Rcu, TableId }

type Letters = Rcu<Char, Char>

test "an id that names no table here would be refused, even if the stamp is the same" {
  var first = Letters.with_stamp(1, 5), second = Letters.with_stamp(1, 5)
  a = first.add_table('A')
  _ = second.add_table('X')
  y = second.add_table('Y')
  expect not first.owns_table(y) and second.owns_table(y)
  expect first.owns_table(a) and first.latest(a) == 'A'
}

test "a callback that carries an id can be matched to its crop" {
  var tables = Rcu<Char, TableId>.new(1), given = List<(Char, Text)>()
  (first, second) = (tables.add_table('A'), tables.add_table('A'))
  expect first != second and first == copy first and second == copy second
  crops = Map<TableId, Text>.of_pairs([(first, "oysters"), (second, "shiitake")])
  tables.publish(first, 'B', first)
  tables.remove_table(first, first)
  tables.run_callbacks((take id, take table) => given.push((table, crops[id])))
  expect given == [('A', "oysters"), ('B', "oysters")]
}

test "a removed table's id differs from that of the table which takes its slot" {
  var tables = Letters.new(1)
  a = tables.add_table('A')
  tables.remove_table(a, 'A')
  tables.run_callbacks((_, _) => {})
  x = tables.add_table('X')
  expect tables.slot_count() == 1 and a != x and Set.of([a, x]).size == 2
}

test "ids from Rcus with different stamps differ" {
  var first = Letters.with_stamp(1, 1), second = Letters.with_stamp(1, 2)
  expect first.add_table('A') != second.add_table('A')
}
