// Which ids can be used, and which are equal. test/misuse.sh has the calls that are refused.
import rcu { Rcu, TableId }
import ./helpers { Letters }

test "an id that names no table here would be refused, even if the stamp is the same" {
  var first = Letters.with_stamp(1, each(5, 6)), second = Letters.with_stamp(1, 5)
  x = second.add_table('X')
  expect not first.owns_table(x)
  a = first.add_table('A')
  y = second.add_table('Y')
  expect not first.owns_table(y) and second.owns_table(y)
  expect first.owns_table(a) and first.latest(a) == 'A'
}

test "with one stamp, a stray id names this Rcu's own table once it has added that many" {
  var first = Letters.with_stamp(1, 5), second = Letters.with_stamp(1, 5)
  _ = first.add_table('A')
  _ = second.add_table('X')
  y = second.add_table('Y')
  expect not first.owns_table(y)
  expect first.add_table('B') == y
  expect first.owns_table(y) and first.latest(y) == 'B' and second.latest(y) == 'Y'
}

test "a callback that carries an id can be matched to its crop" {
  var tables = Rcu<Char, TableId>.new(1), given = List<(Char, Text)>()
  (first, second) = (tables.add_table('A'), tables.add_table('A'))
  expect first != second and first == copy first and second == copy second
  crops = Map<TableId, Text>.of_pairs([(first, "oysters"), (second, "shiitake")])
  tables.publish(first, 'B', first)
  tables.remove_table(first, first)
  tables.run_callbacks((take id, take table) => given.push((table, crops[id])))
  expect given == [('A', "oysters"), ('B', "oysters")]
}

test "a removed table's id differs from that of the table which takes its slot" {
  var tables = Letters.new(1)
  a = tables.add_table('A')
  tables.remove_table(a, 'A')
  tables.run_callbacks((_, _) => {})
  x = tables.add_table('X')
  expect tables.slot_count() == 1 and a != x and Set.of([a, x]).size == 2
}

test "ids from Rcus with different stamps differ" {
  var first = Letters.with_stamp(1, 1), second = Letters.with_stamp(1, 2)
  expect first.add_table('A') != second.add_table('A')
}

type Side = left | right

// A step that takes a number picks one of the ids given out so far, by either Rcu.
type Step = add(Side) | publish(u8) | remove(u8) | run(Side)

// Each table gets a serial number as it's added, and that's the model of its id.
test "two ids are equal just when they name one table, whatever is done meanwhile" (
  steps: List<Step>,
) {
  var rcus: List<Rcu<Int, TableId>> = [Rcu.with_stamp(1, 1), Rcu.with_stamp(1, 2)]
  var ids = List<TableId>(), serials = Map<TableId, Int>()
  for step in steps {
    match step {
      :add(side) => {
        id = rcus[Int(side)].add_table(ids.size)
        expect not ids.has(id) and not serials.has(id)
        serials[id] = ids.size
        ids.push(id)
      }
      :publish(pick) | :remove(pick) if not ids.is_empty() => {
        serial = pick % ids.size
        id = ids[serial]
        edit tables = rcus.first_where(tables => tables.owns_table(id)) else continue
        if step is :remove(_) {
          tables.remove_table(id, id)
        } else {
          tables.publish(id, serial, id)
        }
      }
      :publish(_) | :remove(_) => {}
      :run(side) => rcus[Int(side)].run_callbacks((take id, take serial) => {
        expect id == ids[serial] and serials[id] == serial
      })
    }
  }

  expect Set.of(ids + ids).size == ids.size
}
