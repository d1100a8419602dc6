# Notes

## Rules that must always hold
1. A direct converter gives exactly the record that I'd get by applying every change in order.
2. A field that was deleted and later recreated never inherits its old value.
3. I'm offered a reverse converter only when nothing was lost, and it gives me back my original event.
4. If the report says that a field survives, its value can be told from the converted event.
5. No event vanishes silently: each is either converted, or refused with its line number and a failing exit code. If it was added to the file during the run, I'm told that the file grew, and the exit code fails too.
6. Apart from its stamp, `feed` gives me an event of another version exactly as `convert` would for that pair, whatever else is in the feed.
7. Each line of a feed that isn't blank is either printed or refused, once and in order, until the feed ends or is stopped by INT, TERM or HUP. Either way, the rejects are exactly the lines that it reported as refused.
8. If I feed the output in again, with the same history, target and stamp, nothing is refused and nothing changes. Output that has extras needs `--keep-extras` again.
9. No event is printed with one of its extras missing or changed. Each value in an extra keeps its whole name, and never fills a field. Joining a group doesn't count as a change.
10. `--keep-extras` makes no difference to an event that has no extras.
11. Every event that a feed counts as converted has been printed whole.

## Other rules
### Decided by the owner
- An emitted converter is a JSON file that this command runs without the history. It isn't source code in another language.
- An event that doesn't fit its version is refused, even if it only has a field too many, unless I ask for `--keep-extras`. Passing an unknown field on could fill a later field of the same name.
- A reverse converter refuses an event that the old version can't express, such as one with a newer status code, since going back would lose something.
- The report may find a loss that can't happen, where a mapping uses up a value of a `text` field before a split. `split a at "/" into a, b  map a "UK" => "UK/GB"  split a at "/" into a, c  delete c` loses nothing, yet `a` "partly disappears" and there's no reverse converter. That errs on the safe side.
- A group can't move to a name that's in use, nor into itself, so two groups never merge. That refuses `move g.h to g` even if h is all that g holds, which then takes two moves.
- A history can't name a field whose key has a space, a dot, `"`, `#`, `,` or `=` in it. An event with such a key is refused, unless the key is inside an `any` value or an extra's value. An extra's own key may have any of them but the dot.
- A direct converter doesn't have to be faster than `replay`. It's slower on a split into dozens of fields, since each is worked out by itself.
- Whatever is nested more than 10,000 levels deep passes through unchecked. If a move brings it up into reach, a second `feed` may respell it, or refuse it for a repeated key. That's an exception to rule 8.
- The stamp may have a name that's only used in the middle of a version, as `tmp` is in `move a to tmp  move b to a  move tmp to b`.
- An extra's object joins the target's group of its name, in either direction. So the `scan.rssi` that's left behind when `scan` is renamed rejoins that group on the way back.
- A group that's left behind is ordered by its own name. If the target has no group `scan`, `scan.rssi` comes before `scan-id`, which is where a second `feed` would put it.
- A converter file is refused if it has a code that isn't JSON, or a name that's both a field and a group. Other edits aren't noticed.
- A feed that meets hundreds of versions may be slow.
- If two feeds at once have the same rejects file, it ends up with only the lines of the last to finish, with no warning.
- `convert` and `replay` carry an outdated stamp along as an extra.

### Events, histories and converters
- The order of keys and a group with no fields in it aren't information. Fields are written in the order of their whole names, and empty groups are left out, so a round trip gives back the same fields and not the same bytes.
- `null` is a value, so a default doesn't replace it and a `text` field refuses it.
- Numbers keep their spelling and are compared by it: `10`, `10.0` and `"10"` are three codes.
- An `any` value is written without spaces, and every text with standard escapes.
- Blank lines of input are skipped. An event is refused if it repeats a key, has a dot in a field's key or has half a surrogate pair.
- A run says that its file grew before the total of refused events. It goes by the file that it opened, even if that has been renamed or removed. Standard input that was partly read already, or is open for writing too, is read as a pipe is, additions and all.
- A history is refused if a change would overwrite a field or a group, maps a code that the field can't have, splits a field that isn't always text, or gives a default that the field can't hold or doesn't need.
- A later version accepts each field's values by themselves, in any combination. A code that has been mapped away is refused there, except in a `text` or `any` field. Every part of a split `text` may hold any text, even the separator.
- A mistake's place in a history is counted in lines that end in LF, so a lone CR doesn't start a new one there.
- A version's name is made of digits, small letters, dots and underscores. A pair names the older version first.
- A required field with a single code carries no information, so it survives even its deletion.
- If a split makes a part that no old event reaches, the report lists it as new, and the old field doesn't go to it. Codes that are all mapped to one are said to merge.
- Compiling a pair again replaces its files, and removes its reverse converter if it now loses information. Other pairs' files are left alone. The files are listed once they've all been written, so a run that fails lists none.

### Feeds
- A stamp can't be nested more than 10,000 levels deep, since it couldn't be read back.
- Only a stamp takes its empty groups with it. With `--stamp meta.v`, an unstamped event that has `"meta":{}` is refused, unless its version has that group.
- A line counts under `no version` if its stamp names no version, if it has none and there's no `--unstamped`, or if it can't be read as a JSON object, which includes repeating a key and having half a surrogate pair.
- The counts are the last lines on standard error, after the total of refused events, and have no `upgrades:` before them. A run that ends with 2 prints none.
- A refused line keeps its CR LF in the rejects, and the first line keeps its byte-order mark.
- The rejects file is replaced in one step, after the last event has been printed, so a run that fails partway leaves it as it was. So does one whose output fails with no signal, as after `| head` or on a full disk. One that's killed may leave a hidden file beside it, which the next run removes. A pipe or a terminal is written as the run goes.
- A stopped feed reads no more input, but has 2 s to deal with the whole lines that it has already read. If its output's reader has gone, or takes nothing for 2 s, the lines from the first unprinted event on are neither refused nor counted. An event of over 4 KB that's partly written gets 6 s more, and is then left cut short and uncounted.
- A stopped feed waits as long as it takes to write to standard error or to a pipe for its rejects. A second Ctrl-C doesn't hurry it, since that would lose the rejects, but QUIT and KILL still end it at once.
- A signal that comes before a feed has read its history and opened its files ends it at once, and leaves the rejects file as it was. A signal that it was started to ignore, as by `nohup`, is still ignored.
- The rejects file can't be one that standard input, standard output or standard error is redirected from or to, since it would replace what's there. But a symbolic link to standard error's file, such as `/dev/stderr`, replaces nothing, and the rejects are added among the messages.

### Extras
- An event is refused if one of its extras has the name of a field of the version that it's going to, or lies inside such a field. That's so even if the field is optional and the event doesn't have it, since the extra would pass for it. A name that only the versions in between use is free.
- In either direction, an extra that has the name of one of the target's groups joins it, if it's an object that isn't empty and its keys could all be extras there. Otherwise the event is refused. The same goes for groups within groups. The object's keys are then ordered as the group's are, even after a round trip.
- In an event with no stamp, a group that would hold the stamp may hold extras. If it's empty or isn't an object, the event is still refused, since the stamp would change it.
