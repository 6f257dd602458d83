# rcu

Read-copy-update for a simulated multiprocessor. SPEC.md says what it's for.
