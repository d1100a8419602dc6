# Reviews

## 2027-01-08, after `--keep-extras`

I found no bug.

### What I tried
- 5,000 random histories of splits, mappings, defaults and deletions, against a model of my own, on every short text of a small alphabet. The converted events, the round trips and the reports' verdicts agreed.
- 2,400 random histories that move groups, with 97,000 events through `feed --keep-extras`, whose extras and stamps share the versions' names. Every printed event was right and stayed the same in a second feed, and each upgraded one went back to its original.
- Odd text: empty, escaped and repeated keys, bad UTF-8, huge numbers, byte-order marks, fields named like keywords, and versions named `..`, `1e3` and `1.10`.
- Files that were cut short, replaced or added to during a run, or reached through links. Also output appended to the input, a full disk, closed streams, a slow reader of standard error, a killed run, and rejects sent to a pipe or a terminal.
- Size: a mapping of 100,000 codes, a split into 1,000 fields, a 140 MB line and a value a million levels deep each took under 2 s.

### For the owner to decide
Each of these could hurt a user, though it may be what's wanted.

1. **Should events that are added to a file during a run be left out with no warning?** I appended 5 events to a file of 133,333 while `feed` was reading it. It printed 133,333, counted 0 refused and exited with 0, and did the same with `< FILE`. That lets a run end even if its output is appended to its input. But someone who converts a live log, and then deletes it, loses those events.
2. **Should an event with `scan.rssi` be refused on its way to the version that adds `scan`?** This is the first open question in NOTES.md. With the example and `--keep-extras`, `3-to-1.json` accepts `{"parcel":"P1","scan":{"at":"t","country":"DE","rssi":-70},"service":"standard","status":"PU"}`, and `1-to-3.json` refuses the result. So an event can go back and then not return, and a version 1 scanner that sends the ticket's own `scan.rssi` still has every event refused.
3. **Should the rejects file be refused if standard error goes there, as it is if standard output does?** `feed examples/parcel.history 3 examples/mixed.jsonl --stamp v --counts --rejects log 2>>log` exits with 1, and leaves just the two refused lines in `log`. Their line numbers, the reasons, the counts and the earlier log are gone. `--rejects /dev/stderr 2>>log` keeps them all.
4. **Should an edited converter be noticed?** NOTES.md says that most edits aren't. With `"DL"` changed to `"PU"` in `1-to-3.json`, a delivered parcel is printed as picked up, with no warning.
5. **Is `feed` fast enough where it meets hundreds of versions?** With 500 versions that each map 20 values of one `text` field, 500 events took 19 s when each had a different version, and 0.2 s when all had the oldest. With the field declared as `codes`, the mixed ones took 1 s.

## 2027-01-08, a second look

I found no bug. I looked where the review above didn't, and its five questions still stand.

### What I tried
- Three earlier builds (18b424c, 507c8c9 and 1bfdc32) against this one, on 500 random histories with damaged lines. Without `--keep-extras`, the printed events and exit codes were the same. Their converter files gave the same events as new ones, with the option too.
- 200,000 random or damaged lines through `feed --keep-extras`, against Python's JSON reader. The refusals, the printed bytes and the rejects all agreed.
- A history's own text: malformed numbers, CR LF, Latin-1, invisible characters, `#` and escapes in codes, names like `$type`, and versions with no fields. I read the reports of a dozen odd histories line by line.
- Sockets, non-blocking pipes, a terminal, unlinked files and an input that was already partly read. Also a writer or a reader that waited 400 s, signals, and rejects that share a stream with the output or the refusals.
- `-`, empty and non-UTF-8 paths, links in the output folder, a `compile` that can't finish writing, and `convert` during a `compile`.
- Size: 500 pairs of a 500-version history compiled in 4 s. Two million lines, each with a new stamp or a new extra, took 4 s and under 20 MB.

### For the owner to decide
6. **Should a live feed that's stopped keep its rejects?** A feed from `tail -f` only ends when it's stopped. I ran `(cat examples/mixed.jsonl; sleep 3) | feed examples/parcel.history 3 --stamp v --rejects r --counts`, and sent INT, TERM or HUP after a second. Three events were printed and two refusals reported, but `r` kept its old contents and there were no counts. NOTES.md allows that, yet a pipe's refused lines can't be read again. Sending the rejects to a pipe avoids it.
7. **Should two feeds at once be allowed the same rejects file?** With the example, `feed … 3 examples/mixed.jsonl --stamp v --rejects r | feed … 2 --stamp v --rejects r` refuses two lines and then one. `r` ends up with only the last, and nothing says that the others were replaced.
8. **Should README.md warn that `convert --keep-extras` keeps an outdated stamp?** Take `version 1 field st codes 1, 2  version 2 map st 1 => 2  2 => 1`. `1-to-2.json` turns `{"st":1,"v":1}` into `{"st":2,"v":1}`, as the ticket asks, since `v` is an extra there. A later `feed` to version 2 then maps it again, and prints `{"st":1,"v":"2"}` with exit code 0. A mistyped `--stamp`, with `--unstamped 1 --keep-extras`, also maps a version 2 event a second time.
9. **Should a lone CR end a comment in a history?** `version 1\rfield a text\rversion 2 # d\rrename a to b\r` compiles with no warning, to a converter that doesn't rename `a`. Such files are rare, and the example in that form is refused.

On question 5: declaring `codes` doesn't help if there are many. With 10,000 codes, and 500 versions that each map one and allow one, a feed with one event of each version took 58 s and 440 MB. Compiling the oldest pair took 0.2 s.

## The owner's answers
Questions 1, 2, 3, 6 and 9 were faults, and have been fixed. On 4, 5, 7 and 8, the owner accepts what the program does. NOTES.md has those decisions, and README.md warns of 5 and 8.
