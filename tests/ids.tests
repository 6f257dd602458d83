// Which ids can be used. test/misuse.sh has the calls that are refused.
import rcu { Rcu }

type Letters = Rcu<Char, Char>

test "an id that names no table here would be refused, even if the stamp is the same" {
  var first = Letters.with_stamp(1, 5), second = Letters.with_stamp(1, 5)
  a = first.add_table('A')
  _ = second.add_table('X')
  y = second.add_table('Y')
  expect not first.owns_table(y) and second.owns_table(y)
  expect first.owns_table(a) and first.latest(a) == 'A'
}
