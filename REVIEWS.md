# Reviews

## 2027-01-08, after `--keep-extras`

I found no bug.

### What I tried
- 5,000 random histories of splits, mappings, defaults and deletions, against a model of my own, on every short text of a small alphabet. The converted events, the round trips and the reports' verdicts agreed.
- 2,400 random histories that move groups, with 97,000 events through `feed --keep-extras`, whose extras and stamps share the versions' names. Every printed event was right and stayed the same in a second feed, and each upgraded one went back to its original.
- Odd text: empty, escaped and repeated keys, bad UTF-8, huge numbers, byte-order marks, fields named like keywords, and versions named `..`, `1e3` and `1.10`.
- Files that were cut short, replaced or added to during a run, or reached through links. Also output appended to the input, a full disk, closed streams, a slow reader of standard error, a killed run, and rejects sent to a pipe or a terminal.
- Size: a mapping of 100,000 codes, a split into 1,000 fields, a 140 MB line and a value a million levels deep each took under 2 s.

### For the owner to decide
Each of these could hurt a user, though it may be what's wanted.

1. **Should events that are added to a file during a run be left out with no warning?** I appended 5 events to a file of 133,333 while `feed` was reading it. It printed 133,333, counted 0 refused and exited with 0, and did the same with `< FILE`. That lets a run end even if its output is appended to its input. But someone who converts a live log, and then deletes it, loses those events.
2. **Should an event with `scan.rssi` be refused on its way to the version that adds `scan`?** This is the first open question in NOTES.md. With the example and `--keep-extras`, `3-to-1.json` accepts `{"parcel":"P1","scan":{"at":"t","country":"DE","rssi":-70},"service":"standard","status":"PU"}`, and `1-to-3.json` refuses the result. So an event can go back and then not return, and a version 1 scanner that sends the ticket's own `scan.rssi` still has every event refused.
3. **Should the rejects file be refused if standard error goes there, as it is if standard output does?** `feed examples/parcel.history 3 examples/mixed.jsonl --stamp v --counts --rejects log 2>>log` exits with 1, and leaves just the two refused lines in `log`. Their line numbers, the reasons, the counts and the earlier log are gone. `--rejects /dev/stderr 2>>log` keeps them all.
4. **Should an edited converter be noticed?** NOTES.md says that most edits aren't. With `"DL"` changed to `"PU"` in `1-to-3.json`, a delivered parcel is printed as picked up, with no warning.
5. **Is `feed` fast enough where it meets hundreds of versions?** With 500 versions that each map 20 values of one `text` field, 500 events took 19 s when each had a different version, and 0.2 s when all had the oldest. With the field declared as `codes`, the mixed ones took 1 s.
