# upgrades

A parcel carrier's scanners stay in use for years, so many of them send tracking events in a format that's several versions old. `upgrades` is a command for the people who have to read those events. It saves them from writing a converter by hand for each old version, and tells them what an upgrade would lose.

You write down what each version changed, in a *history*. For any pair of versions, `upgrades` then compiles all the changes between them into one *direct converter*. It reports which of the original information survives, merges or disappears, and it also writes a *reverse converter* if nothing is lost.

## Try it

This history has three versions:

    $ cat examples/short.history
    version 1
      field id text
      field loc text
      field st codes 10, 20, 21

    version 2
      rename id to parcel
      split loc at "/" into country, depot

    version 3
      map st 10 => "picked_up"  20, 21 => "in_transit"
      delete depot

Build the program with `stet build`. Then compile the converter from version 1 to version 3, and give it an old event:

    $ tmp/main compile examples/short.history 1:3 --out tmp/short
    wrote 1-to-3.json
    wrote 1-to-3.txt
    $ echo '{"id":"P1","loc":"DE/HAM","st":20}' | tmp/main convert tmp/short/1-to-3.json
    {"country":"DE","parcel":"P1","st":"in_transit"}

The report says what that upgrade keeps and loses:

    $ cat tmp/short/1-to-3.txt
    Version 1 to version 3

    Original fields
      id: survives
        goes to parcel
      loc: partly disappears
        goes to country
        loses the part (loc | after "/")
        depot is deleted in version 3
      st: merges
        goes to st
        no longer told apart: 20, 21

    Direct converter
      country = loc | before "/"
      parcel = id
      st = st | map 10 => "picked_up", 20 => "in_transit", 21 => "in_transit"

    Reverse converter: not offered, since information is lost

Going only as far as version 2 loses nothing, so that pair also has a way back:

    $ tmp/main compile examples/short.history 1:2 --out tmp/short
    wrote 1-to-2.json
    wrote 1-to-2.txt
    wrote 2-to-1.json
    $ echo '{"parcel":"P1","country":"DE","depot":"HAM","st":20}' | tmp/main convert tmp/short/2-to-1.json
    {"id":"P1","loc":"DE/HAM","st":20}

## The commands

| Command | What it does |
|-|-|
| `compile HISTORY OLD:NEW... --out FOLDER` | Writes the converter `OLD-to-NEW.json`, the report `OLD-to-NEW.txt` and, if nothing is lost, `NEW-to-OLD.json`. |
| `report HISTORY OLD:NEW...` | Prints the reports. |
| `convert CONVERTER [EVENTS]` | Runs a converter, which doesn't need the history. |
| `replay HISTORY OLD:NEW [EVENTS]` | Applies every change in order, to compare with. |
| `feed HISTORY TARGET [EVENTS] --stamp NAME` | Brings events of any versions to one, as [shown below](#a-mixed-feed). |

Events are JSON objects, one on each line of a file or of standard input. One that doesn't fit its version is refused with its line number, and the rest are still converted. A reverse converter also refuses an event that the older version can't express, such as one with a newer status code. Whatever is nested more than 10,000 levels deep passes through unchecked.

A file is read as far as it reached when it was opened. If it's longer by the end of the run, the run says that it "grew", but what's added after the run can't be noticed.

The exit code is 1 if an event was refused or the file grew. It's 2 if the run couldn't be done, as with a mistake in the history. `convert`, `replay` and `feed` end with 141 if their output is closed, as by `head`.

## Writing a history

A history lists its versions from the oldest, each after `version NAME`. The examples below use a longer one, [examples/parcel.history](examples/parcel.history). `#` starts a comment, which ends at the next LF or CR. Otherwise line breaks don't matter. Dots nest fields, so `scan.at` is the key `at` in the group `scan`.

The first version declares its fields, as `field NAME TYPE` or `field NAME optional TYPE`. A type is `text`, `any` for any JSON value, or a list such as `codes 10, 20, "DL", null`. Later versions list their changes:

| Change | Meaning |
|-|-|
| `rename scan.ts to at` | Renames a field or a group where it is. |
| `move ts to scan.at` | Moves a field or a group. |
| `default operator = "unknown"` | Fills in the field where it's missing, which makes it required. |
| `split loc at "/" into country, depot` | Cuts a text into two or more fields. The last gets all that's left, and those that the text doesn't reach are missing. |
| `map status 10 => "PU" 20, 21 => "IT"` | Replaces these values, all at once. Others stay as they are. |
| `allow status "HELD", "LOST"` | Adds codes that scanners may send from now on. |
| `add note text`, `add note text = "none"` | Adds an optional field, or a required one with a default. |
| `delete operator` | Deletes a field or a group. |

Declare codes as `codes` where you can. On a `text` field, `"DL" => "delivered"` merges two values, since an old event may already have said "delivered".

## A mixed feed

    feed HISTORY TARGET [EVENTS] --stamp NAME [--unstamped VERSION] [--rejects FILE] [--counts] [--keep-extras]

A feed has events from scanners of many versions. Each says its version in a *stamp*, which is the key NAME, as a text or a number that's spelled like the version's name. `feed` prints each in version TARGET, in the order that they came, and stamps it with TARGET. An older event goes through the direct converter, and one of TARGET itself is checked. A newer one goes back through the reverse converter, and is refused if there's none or if that refuses it.

    $ tmp/main feed examples/parcel.history 3 examples/mixed.jsonl --stamp v --rejects tmp/rejects.jsonl --counts > tmp/v3.jsonl
    upgrades: line 2: there's no way back from version 6 to 3, since information is lost
    upgrades: line 5: there's no way back from version 4 to 3, since information is lost
    upgrades: refused 2 events
    version 1: 2 converted, 0 refused
    version 3: 1 converted, 0 refused
    version 4: 0 converted, 1 refused
    version 6: 0 converted, 1 refused
    $ tail -n 1 examples/mixed.jsonl
    {"v":"1","id":"P1","ts":"11:30","loc":"FR/LYS/2","st":40}
    $ tail -n 1 tmp/v3.jsonl
    {"parcel":"P1","scan":{"at":"11:30","country":"FR","depot":"LYS/2"},"service":"standard","status":"DL","v":"3"}

| Option | What it does |
|-|-|
| `--stamp NAME` | Names the key as a field is named, so `meta.v` is nested. It may share a group with fields, but can't be a field or a group of any version, or lie inside a field. |
| `--unstamped VERSION` | Gives the version of events that have no stamp. Without it, they're refused. |
| `--rejects FILE` | Replaces FILE with the refused lines, byte for byte, so that they can be mended and fed again. It can't be the history, the events, the output or the file that standard error goes to. To add them to that, use `/dev/stderr`. |
| `--counts` | Ends by saying how many events of each version were converted and refused, on standard error. |
| `--keep-extras` | Lets [a vendor's extra keys](#a-vendors-extra-keys) through. |

A run that can't start exits with 2, prints no event and leaves FILE as it was.

A live feed can be stopped by Ctrl-C, or by INT, TERM or HUP. It then replaces FILE with the lines refused so far, gives the total and the counts of the lines that it dealt with, and ends by that signal. A line that has only partly arrived is neither printed nor refused.

**A feed that meets hundreds of versions can be slow,** since it compiles a converter for each. With a field of 10,000 codes, one that met 500 versions took a minute.

## A vendor's extra keys

An event with a key too many is refused, since that key could otherwise fill a later field of the same name. With `--keep-extras`, `convert`, `replay` and `feed` carry such keys into the printed event instead, in either direction. Converters needn't be compiled again.

    $ tmp/main compile examples/parcel.history 1:3 --out tmp/parcel > /dev/null
    $ echo '{"id":"P1","ts":"08:15","loc":"DE","st":10,"battery":80,"geo":{"lon": 9.90}}' |
        tmp/main convert tmp/parcel/1-to-3.json --keep-extras
    {"battery":80,"geo":{"lon":9.90},"parcel":"P1","scan":{"at":"08:15","country":"DE"},"service":"standard","status":"PU"}

An *extra* is a key that's neither a field nor a group of the event's own version, and isn't the stamp. It may be at the top, in one of that version's groups or in a group that holds the stamp. Its key may have any character but a dot, and its value is any JSON, written as an `any` value is. The history's changes don't act on it, so `scan.rssi` stays `scan.rssi` when the group `scan` is renamed, and a reverse converter puts the two together again.

An extra is never dropped, and never passes for a field. So an event is refused if an extra has the name of a field of the version that it's going to, or lies inside such a field. An extra that has the name of one of that version's groups joins the group, if it's an object that isn't empty and its keys could all be extras there. In the example, a version 1 event can take `"scan":{"rssi":-70}` to version 3, but not `"scan":{}`, `"scan":7`, `"scan":{"depot":"X"}` or an extra `service`.

**Stamped events belong in `feed`.** To `convert` and `replay` a stamp is just an extra, so they carry it along outdated. A later `feed` would believe it, and could map the event's codes a second time with no warning.

## What's proved, and what's tested

The three rules of [SPEC.md](SPEC.md) are proved, for every history and every event:

1. **A direct converter gives exactly the same record as applying every change in order.** It accepts just the events that fit its version.
2. **A field that was deleted and later recreated never inherits its old value.** What it held when it was deleted has no effect on any field afterwards.
3. **A reverse converter can only be built when no information was lost.** It turns each upgraded event back into the original.

Those proofs are about an event's own fields, without its stamp or extras. They begin once the history and the event have been read, and end before the result is written. No proof rules out a crash, which ends the run with a failing exit code.

These are proved too:

- A pair gets exactly the changes between its two versions, and an upgraded event fits the newer one.
- Deleting or moving a group, or splitting a field, acts on all the fields that it names and on no others.
- If a report says that a field "survives", or that "nothing is lost", two events that differ there never upgrade to the same one.
- Once `feed` has told an event's version, it can only use the converter from that version to the target.
- Setting extras aside and putting them back loses none, changes none and fills no field of the target.
- Unless a run is stopped or can't read or write, each line that isn't blank is sent to be printed or refused, once and in order. The exit code isn't 0 if a line couldn't be read, converted or printed.

One rule is checked on every event: a reverse converter upgrades its answer again, and refuses the event unless that gives the fields that it started with.

These are only tested:

- Histories, events and converter files are read and written correctly, the input is cut into the right lines, and each single change does what the table above says.
- Each command uses the versions and the converter that it was given. `compile` writes a reverse converter only when one can be built, and leaves no outdated one.
- The rest of a report is true, and a pair that loses nothing does get a reverse converter.
- A feed prints what its converters give. Its stamps, counts and rejects are right, even when it's stopped, and its output can be fed in again unchanged.
- Extras are read, joined to groups and written as described above, and a file that grows is noticed.

[NOTES.md](NOTES.md) has the finer rules, with one rare exception for reports and one for feeding the output in again.

`stet prove` checks the proofs, and `--list-claims` lists them all. `stet test --scripts` runs the tests. Among them, [test/model.py](test/model.py) compares the built program with an independent model, on random histories of up to 10,000 versions.

## Speed

These times were measured by hand. A million of the longer example's events convert in under two seconds. `feed` takes about 1.2 times as long, holds only a small batch of events at a time, and only compiles the versions that it meets. Two extras in each event make a run take about 1.6 times as long.

Compiling takes time that grows with the square of the number of fields, or of the changes to one field: 20,000 renamed fields take 3 s, and 10,000 mappings of one field up to 4 s. A direct converter isn't always faster than `replay`, and takes three times as long on a split into 50 fields.
