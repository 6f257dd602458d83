# Reviews

## 2027-01-07, at 2f12f5a
One bug, of speed. No wrong answer, lost callback or unexpected panic was found.

### Bug: callbacks take minutes if stuck handlers finish from the middle outward
**Input.** The `many-holds` load in bench/stuck.stet, with its reads ended in another order:
1. Wake 5,000 processors, and begin a read of one table on each. Publish 200,000 times.
2. For each processor in turn, publish once and set it aside. Then publish and run the callbacks a
   million times.
3. Until no read is left, end the middle one (`reads.remove(reads.size / 2)`), let its processor go
   idle, publish once, and run the callbacks.

**Right answer.** Under a second, as when step 3 ends the oldest read each time (0.6 s). NOTES.md
says that callbacks which are kept back "don't make the others slow", and README.md says the same of
set-aside processors. Neither names an order in which reads have to end.

**What it did.** It took 138 s, with the right counts. That's about 27 ms for each `run_callbacks`
in step 3, though nearly all of them have only a callback or two to run.

**How likely.** It needs a large backlog and an unlucky order, so it's minor. These are the times to
end the reads with a run after each, and with 200,000 callbacks kept back:

| Order in which the reads end | 512 processors | 5,000 processors |
|-|-|-|
| Oldest first, newest first or shuffled | 0.3 s or less | 0.3 s |
| Roughly from the middle outward | 2.2 s | 6.2 s |
| Exactly from the middle outward | 11 s | 137 s |

### Known gaps, for the owner to decide
README.md or NOTES.md warns of each of these, so they aren't counted as bugs.
- **Should there be a waiting limit by default?** With none, a handler that begins each read before
  it ends the last stops all reclamation, though every read finishes. 10,000 updates left 10,001
  slots, and no callback ran. A processor that's awake and never ticked does the same. With a limit
  of 100, the overlapping reads needed 101 slots.
- **Should `with_stamp` be able to give two Rcus one stamp?** If it does, mixing them up gives wrong
  tables without warning. An id that had been removed from one gave the other's table. After a read
  was ended on the wrong one, a reader that held table 8 saw 10. And `owns_table` said yes to an id
  that `latest` then panicked on. `Rcu.new` avoids all three.
- **Should dropping an Rcu with a backlog be refused?** Its callbacks silently never run, while
  SPEC.md says that every callback does.

### What was tried
- README.md's four examples, from another project that adds the package, and a release of one.
- 5,000 random runs of 4,000 calls against a newly written model, with 1 to 4,097 processors, up to
  12 tables and 80 open reads. They mixed removals, setting aside, changing limits and failing
  callbacks, and agreed after every call.
- `simulate_farm` against `plain_farm` for 2,040 sets of options, with 1 to 262,145 processors, the
  extreme seeds, and both sides of the cutoffs for steps and updates. All agreed. 20 million steps
  took under 6 s at each of eight extreme settings, up to 2^24 + 1 processors.
- Eight ways to lose a read, such as clearing its list or storing it as a table. None compiles.
  Processors that don't exist are refused.
- 100,000 crops past a handler that's stuck on a removed table, with a limit of 100: 101 slots.
