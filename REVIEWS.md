# Reviews

## 2027-01-07, at 2f12f5a
One bug, of speed. No wrong answer, lost callback or unexpected panic was found.

### Bug: callbacks take minutes if stuck handlers finish from the middle outward
**Input.** The `many-holds` load in bench/stuck.stet, with its reads ended in another order:
1. Wake 5,000 processors, and begin a read of one table on each. Publish 200,000 times.
2. For each processor in turn, publish once and set it aside. Then publish and run the callbacks a
   million times.
3. Until no read is left, end the middle one (`reads.remove(reads.size / 2)`), let its processor go
   idle, publish once, and run the callbacks.

**Right answer.** Under a second, as when step 3 ends the oldest read each time (0.6 s). NOTES.md
says that callbacks which are kept back "don't make the others slow", and README.md says the same of
set-aside processors. Neither names an order in which reads have to end.

**What it did.** It took 138 s, with the right counts. That's about 27 ms for each `run_callbacks`
in step 3, though nearly all of them have only a callback or two to run.

**How likely.** It needs a large backlog and an unlucky order, so it's minor. These are the times to
end the reads with a run after each, and with 200,000 callbacks kept back:

| Order in which the reads end | 512 processors | 5,000 processors |
|-|-|-|
| Oldest first, newest first or shuffled | 0.3 s or less | 0.3 s |
| Roughly from the middle outward | 2.2 s | 6.2 s |
| Exactly from the middle outward | 11 s | 137 s |

### Known gaps, for the owner to decide
README.md or NOTES.md warns of each of these, so they aren't counted as bugs.
- **Should there be a waiting limit by default?** With none, a handler that begins each read before
  it ends the last stops all reclamation, though every read finishes. 10,000 updates left 10,001
  slots, and no callback ran. A processor that's awake and never ticked does the same. With a limit
  of 100, the overlapping reads needed 101 slots.
- **Should `with_stamp` be able to give two Rcus one stamp?** If it does, mixing them up gives wrong
  tables without warning. An id that had been removed from one gave the other's table. After a read
  was ended on the wrong one, a reader that held table 8 saw 10. And `owns_table` said yes to an id
  that `latest` then panicked on. `Rcu.new` avoids all three.
- **Should dropping an Rcu with a backlog be refused?** Its callbacks silently never run, while
  SPEC.md says that every callback does.

### What was tried
- README.md's four examples, from another project that adds the package, and a release of one.
- 5,000 random runs of 4,000 calls against a newly written model, with 1 to 4,097 processors, up to
  12 tables and 80 open reads. They mixed removals, setting aside, changing limits and failing
  callbacks, and agreed after every call.
- `simulate_farm` against `plain_farm` for 2,040 sets of options, with 1 to 262,145 processors, the
  extreme seeds, and both sides of the cutoffs for steps and updates. All agreed. 20 million steps
  took under 6 s at each of eight extreme settings, up to 2^24 + 1 processors.
- Eight ways to lose a read, such as clearing its list or storing it as a table. None compiles.
  Processors that don't exist are refused.
- 100,000 crops past a handler that's stuck on a removed table, with a limit of 100: 101 slots.

## 2027-01-07, at d9a5fc5
No new bug was found. The code is as it was for the review above, so that bug and those gaps stand.
This one looked at a caller's own types, other builds, long runs, and handlers that fail.

### Gaps, for the owner to decide
- **Does rule 8 cover a read that spans steps?** NOTES.md says "A handler that fails holds up no
  callback", but one can hold up all of them. Eight handlers each kept a read in a list between
  steps, as README.md suggests, and one always failed before it ended its own. That compiles, since
  the read isn't lost. After 10,000 updates no callback had run, and the pool had 10,001 slots. With
  a waiting limit of 100, it had 126. Rule 1 has to protect that read, and README.md says to end a
  read in a `catch`, so this isn't counted as a bug. But rule 8 promises more than the package does.
- **Should a caller be able to compare ids?** Outside the package, `id == other`, `ids.has(id)` and
  `Set<TableId>` don't compile. So a callback that carries an id can't be matched to its crop by
  that id, and the caller has to number its crops itself. README.md doesn't say so.
- **Do hundreds of thousands of stuck handlers matter?** Begin a read on each of n processors. For
  each in turn, publish once and set it aside. Then end the reads, with no run between them. The
  times below are for `end_read` alone, and the callbacks then all ran in order. This isn't counted
  as a bug, since SPEC.md has hundreds of processors, though bench/stuck.stet sets a million aside.

  | n | Newest first | Oldest first |
  |-|-|-|
  | 5,000 | under 1 ms | 8 ms |
  | 100,000 | 16 ms | 3.8 s |
  | 500,000 | 0.12 s | 146 s |

- **"Any types that you like"** in README.md is a little too wide. A `Str` or a `must finish` type
  doesn't compile as a callback, and a `must finish` type doesn't as a table.

### What was tried
All but the last item were from other projects that add the package.
- Eleven pairs of table and callback types, through setting aside, later reads, removal and the
  reuse of a slot. They included optionals that are none, empty records, NaN, unique types, 32 KB
  arrays and an Rcu inside an Rcu. Each came back right, in a plain build and in a release.
- Four runs of 100 million steps, with 512 handlers, overlapping and slow reads, and one that's
  stuck throughout. They had limits of 1 to 100, and 2 to 1,000 tables of text, and one removed
  tables too. No table changed under a reader, and each callback ran once with its table. Slots and
  memory were within 4% of those at 10 million steps, apart from the eight bytes for each removed
  table.
- A million updates with a waiting limit of 1. They took 2.9 s with 512 processors awake and 27 s
  with 5,000, since each ends a grace period. With 512 and a limit of 100, they took 0.07 s.
- Fifteen ways to lose a read, such as taking it apart, boxing it, overwriting it in a Map, or
  leaving a loop over reads early. None compiles, and nor does a callback that calls its own Rcu.
- A farm, the stamps and a stuck read as JavaScript and as Wasm, and 64 farms in tasks at once. All
  gave the native, one-at-a-time answers. Three programs were released, and `stet prove deps`
  passed.
- README.md's four timed loads, built plainly, without AVX-512 and with `--min`, and its first farm
  on one core, on two, and twelve at once. The answers never differed. The plain build took about a
  third longer than the table says. A million crops left about 8 MB, as it says.
