# upgrades

Compiles a history of changes to a tracking event's format into one direct converter for each pair of versions that you ask for. It also reports which of the original information survives, merges or disappears, and writes a reverse converter when nothing is lost.

## Try it

    stet build
    tmp/main compile examples/parcel.history 1:6 1:3 --out tmp/converters
    tmp/main convert tmp/converters/1-to-6.json examples/v1.jsonl
    tmp/main convert tmp/converters/1-to-3.json examples/v1.jsonl | tmp/main convert tmp/converters/3-to-1.json
    tmp/main report examples/parcel.history 1:6

| Command | What it does |
|-|-|
| `compile HISTORY OLD:NEW... --out FOLDER` | Writes the converter `OLD-to-NEW.json`, the report `OLD-to-NEW.txt` and, if nothing is lost, `NEW-to-OLD.json`. |
| `report HISTORY OLD:NEW...` | Prints the reports. |
| `convert CONVERTER [EVENTS]` | Runs a converter, which doesn't need the history. |
| `replay HISTORY OLD:NEW [EVENTS]` | Applies every change in order, to compare with. |
| `feed HISTORY TARGET [EVENTS] --stamp NAME` | Brings events of any versions to one, as [shown below](#a-mixed-feed). |

Events are JSON objects, one on each line of a file or of standard input. One that doesn't fit its version is reported with its line number, and the rest are still converted. The exit code is then 1. A file is read as far as it reached when it was opened. If it's longer by the end of the run, the run says that it "grew" and exits with 1 too, but what's added after the run can't be noticed. The exit code is 2 if the run couldn't be done, as with a mistake in the history. `convert`, `replay` and `feed` end with 141 if their output is closed, as by `head`.

Whatever is nested more than 10,000 levels deep passes through unchecked.

Part of the example's report:

      operator: disappears
        operator is deleted in version 5
      st: merges
        goes to status
        no longer told apart: 20, 21
      ts: survives
        goes to scan.at

    Direct converter
      grams = grams
      operator = "in_house"  (new, and unrelated to the old field of this name)
      parcel = id
      scan.at = ts
      scan.country = loc | before "/"

## A mixed feed

    feed HISTORY TARGET [EVENTS] --stamp NAME [--unstamped VERSION] [--rejects FILE] [--counts] [--keep-extras]

Each event says its version in the key NAME, as a text or a number that's spelled like the version's name. `feed` prints each in version TARGET, in the order that they came, and stamps it with TARGET. An older event goes through the direct converter, and one of TARGET itself is checked. A newer one goes back through the reverse converter, and is refused if there's none or if that refuses it.

    $ tmp/main feed examples/parcel.history 3 examples/mixed.jsonl --stamp v --rejects tmp/rejects.jsonl --counts > tmp/v3.jsonl
    upgrades: line 2: there's no way back from version 6 to 3, since information is lost
    upgrades: line 5: there's no way back from version 4 to 3, since information is lost
    upgrades: refused 2 events
    version 1: 2 converted, 0 refused
    version 3: 1 converted, 0 refused
    version 4: 0 converted, 1 refused
    version 6: 0 converted, 1 refused
    $ tail -n 1 examples/mixed.jsonl
    {"v":"1","id":"P1","ts":"11:30","loc":"FR/LYS/2","st":40}
    $ tail -n 1 tmp/v3.jsonl
    {"parcel":"P1","scan":{"at":"11:30","country":"FR","depot":"LYS/2"},"service":"standard","status":"DL","v":"3"}

| Option | What it does |
|-|-|
| `--stamp NAME` | Names the key as a field is named, so `meta.v` is nested. It may share a group with fields, but can't be a field or a group of any version, or lie inside a field. |
| `--unstamped VERSION` | Gives the version of events that have no stamp. Without it, they're refused. |
| `--rejects FILE` | Replaces FILE with the refused lines, byte for byte, so that they can be mended and fed again. It can't be the history, the events, the output or the file that standard error goes to. To add them to that, use `/dev/stderr`. |
| `--counts` | Ends by saying how many events of each version were converted and refused, on standard error. |
| `--keep-extras` | Lets [a vendor's extra keys](#a-vendors-extra-keys) through. |

A run that can't start exits with 2, prints no event and leaves FILE as it was.

A live feed can be stopped by Ctrl-C, or by INT, TERM or HUP. It then replaces FILE with the lines refused so far, gives the total and the counts of the lines that it dealt with, and ends by that signal. A line that has only partly arrived is neither printed nor refused.

**A feed that meets hundreds of versions can be slow,** since it compiles a converter for each. With a field of 10,000 codes, one that met 500 versions took a minute.

## A vendor's extra keys

An event with a field too many is refused. With `--keep-extras`, `convert`, `replay` and `feed` carry such keys into the printed event instead, in either direction. Converters needn't be compiled again.

    $ echo '{"id":"P1","ts":"08:15","loc":"DE","st":10,"battery":80,"geo":{"lon": 9.90}}' |
        tmp/main convert tmp/converters/1-to-3.json --keep-extras
    {"battery":80,"geo":{"lon":9.90},"parcel":"P1","scan":{"at":"08:15","country":"DE"},"service":"standard","status":"PU"}

An extra is a key that's neither a field nor a group of the event's own version, and isn't the stamp. It may be at the top, in one of that version's groups or in a group that holds the stamp. Its key may have any character but a dot, and its value is any JSON, written as an `any` value is. The history's changes don't act on it, so `scan.rssi` stays `scan.rssi` when the group `scan` is renamed, and a reverse converter puts the two together again.

An extra is never dropped, and never passes for a field. So an event is refused if an extra has the name of a field of the version that it's going to, or lies inside such a field. An extra that has the name of one of that version's groups joins the group, if it's an object that isn't empty and its keys could all be extras there. In the example, a version 1 event can take `"scan":{"rssi":-70}` to version 3, but not `"scan":{}`, `"scan":7`, `"scan":{"depot":"X"}` or an extra `service`.

**Stamped events belong in `feed`.** To `convert` and `replay` a stamp is just an extra, so they carry it along outdated. A later `feed` would believe it, and could map the event's codes a second time with no warning.

## Writing a history

A history lists its versions from the oldest, each after `version NAME`, as in [examples/parcel.history](examples/parcel.history). `#` starts a comment, which ends at the next LF or CR. Otherwise line breaks don't matter. Dots nest fields, so `scan.at` is the key `at` in the group `scan`.

The first version declares its fields, as `field NAME TYPE` or `field NAME optional TYPE`. A type is `text`, `any` for any JSON value, or a list such as `codes 10, 20, "DL", null`. Later versions list their changes:

| Change | Meaning |
|-|-|
| `rename scan.ts to at` | Renames a field or a group where it is. |
| `move ts to scan.at` | Moves a field or a group. |
| `default operator = "unknown"` | Fills in the field where it's missing, which makes it required. |
| `split loc at "/" into country, depot` | Cuts a text into two or more fields. The last gets all that's left, and those that the text doesn't reach are missing. |
| `map status 10 => "PU" 20, 21 => "IT"` | Replaces these values, all at once. Others stay as they are. |
| `allow status "HELD", "LOST"` | Adds codes that scanners may send from now on. |
| `add note text`, `add note text = "none"` | Adds an optional field, or a required one with a default. |
| `delete operator` | Deletes a field or a group. |

Declare codes as `codes` where you can. On a `text` field, `"DL" => "delivered"` merges two values, since an old event may already have said "delivered".

## What's proved, and what's tested

Here an event means its version's own fields. A stamp or extras are only covered where they're named.

Proved for every list of changes and every event, from when they've been read until the result is written:
- A direct converter accepts exactly the events that fit its version, and gives the same record as applying every change in order.
- What a field held when it was deleted has no effect on any field afterwards, even one with the same name.
- If a reverse converter can be built, no two events upgrade to the same one, and it turns each upgraded event back into the original.
- Joining the halves of a split gives the whole text back.

Proved of versions and pairs:
- A pair is accepted exactly when both its versions exist and the older comes first. It gets the older version's format, and exactly the changes between the two.
- After a change, a field allows whatever its earlier values turn into, and any codes that the change declares. A `text` or `any` field also allows every value of that type. Nothing else is allowed.
- An upgraded event fits the newer version, and upgrading it further is the same as upgrading the original all the way.

Proved of a change to several fields, once it has been read and accepted:
- Deleting a group removes every field in it, and no other.
- Moving a group takes each field's value to its new name, leaves none behind and touches nothing else.
- A split replaces a field with any number of parts, and touches nothing else. Each part gets its own piece, and the last gets all that's left.

Proved of the report's text:
- If a field's entry says "survives", no two events that differ in that field upgrade to the same one.
- If the report ends with "nothing is lost", that's true of every field.

Proved of `feed`, once it has decided which version an event has:
- The event can only go through the converter from that version to the target, whatever came before it in the feed.
- That converter accepts an older event that fits its version, and gives the same record as applying each change up to the target. If it takes a newer event back, upgrading the result gives that event again.
- Converting the result again, as an event of the target version, succeeds and changes nothing.

With `--keep-extras`, no event is printed with an extra missing or changed. Two steps of that are proved, and the rest is only tested:
- Setting the extras aside, before converting, loses and changes no field and no extra.
- Putting them back gives each its own name and value, and changes or fills no field of the target. This step refuses the event exactly when an extra has the name of one of the target's fields or groups, or lies inside a field. An object that joins a group has been read as one extra for each key by then.

Proved of how `convert`, `replay` and `feed` go through their input:
- Unless reading or writing fails, or a feed is stopped, they read it to its end. For a file, that's where it ended when it was opened.
- Each line that isn't blank is dealt with once, and in order. Either its converted event is sent to be printed, or the line is sent to be refused, unchanged and with its own number.
- No event is left waiting to be printed when the input has been read to its end.
- The exit code isn't 0 if a line couldn't be read, converted or printed, and it's only 0 once the file has been checked and found not to have grown.

Proved of `compile`: it prints nothing on standard output until it has saved or removed its last file.

The proofs don't rule out a crash, which ends the run with a failing exit code.

Checked on every event: a reverse converter upgrades its answer again, and refuses the event unless that gives exactly the fields that it was given. Extras aren't part of that check.

Only tested:
- Reading a history's text into its versions, the new name that a `rename` stands for, and which histories are refused.
- That each single change does what the table above says, such as where one split cuts a text, and which values `text`, `any` and `codes` stand for.
- Reading and writing events and converter files, cutting the input into lines, telling which are blank, telling whether a file has grown, and printing a refusal.
- That each command uses the pair, the target or the converter that it was given, and that `replay` refuses the same events as `convert`.
- Which stamps `feed` allows, telling an event's version from its stamp or `--unstamped`, and taking the stamp off and putting it on.
- That the lines which `feed` prints can be fed in again, and stay the same. NOTES.md has a rare exception.
- Reading and writing extras, and that each command sets them aside and puts them back by the right versions' fields.
- That an extra is kept when its group is moved or deleted, that an object joins the target's group of its name, and that an event with extras can come back from either direction.
- That `feed` prints what the converter gives, that it goes back wherever `compile` offers a reverse converter, its counts, and writing its rejects file.
- What a stopped feed prints, refuses and counts, and that it ends by its signal. [test/signals.py](test/signals.py) stops it while it's reading, compiling and waiting for its output's reader.
- That the rejects never replace another of the run's files.
- That the report has an entry for each field, and the rest of its words, such as where a field goes.
- That a reported loss is real, and that a pair which loses nothing does get a reverse converter. NOTES.md has a rare exception.
- That `compile` writes a reverse converter only when one can be built, and leaves no outdated one beside a new converter.

[test/model.py](test/model.py) compares the built program with an independent model, on random histories of up to 10,000 versions. It draws every statement and type, groups, mistaken statements and pairs that start at later versions. It sends mixes of good and bad lines in both directions, and checks each report against what becomes of the field's values. It also sends mixed feeds, checks their rejects and counts, and feeds the output in again. It does so with extras too, whose names often clash with the versions' own.

Speed, measured by hand: a million of the example's events convert in about a second. A million mixed ones take 1.2 times as long in `feed`, which holds only a small batch of lines at a time and only compiles the versions that it meets. Two extras in each event make a run take about 1.6 times as long. Compiling takes time that grows with the square of the number of fields, or of the changes to one field: 20,000 renamed fields take 3 s, and 10,000 mappings of one field up to 4 s. A split into 50 fields takes three times as long in `convert` as in `replay`.
