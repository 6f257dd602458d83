// A grower changes the humidity rules while a handler is still reading them. Then a small farm
// runs.
import ../farm
import ../rcu { Rcu }
import ../rules { RuleTable }

fn reclaim(edit tables: Rcu<RuleTable, Text>) {
  tables.run_callbacks((take name, _) => Console.print("  reclaimed the {name} table"))
  Console.print("  callbacks waiting: {tables.backlog()}")
}

fn main() {
  // Here a callback is just the name of the table that it reclaims. Processors 2 and 3 stay idle.
  var tables = Rcu<RuleTable, Text>.new(4)
  humidity = tables.add_table(rules.recipe(:humidity, :colonizing))
  tables.wake(0)
  tables.wake(1)

  Console.print("Processor 0 begins a read, and the grower switches to pinning.")
  early = tables.begin_read(0, humidity)
  tables.publish(humidity, rules.recipe(:humidity, :pinning), "colonizing")
  late = tables.begin_read(1, humidity)
  Console.print("  at 80% humidity, processor 0 mists at {tables.get(early).power_for(80)}%")
  Console.print("  and processor 1, which began later, at {tables.get(late).power_for(80)}%")

  Console.print("Processor 1 finishes.")
  tables.end_read(late)
  reclaim(edit tables)

  Console.print("Processor 0 finishes, which ends the grace period.")
  tables.end_read(early)
  reclaim(edit tables)

  Console.print("A farm of 200 processors runs for a million steps.")
  report = farm.simulate_farm(farm.Options { seed: 7, processors: 200, steps: 1_000_000 })
  Console.print("  {report.reads} reads, of which {report.outdated_reads} outlasted an update")
  Console.print("  {report.updates} updates and {report.callbacks} callbacks")
  Console.print("  {report.grace_periods} grace periods and {report.slots} slots")
}
