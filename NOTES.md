# Notes

## Rules that must always hold
1. A direct converter gives exactly the record that applying every change in order gives.
2. A field that was deleted and later recreated never inherits its old value.
3. A reverse converter is offered only when nothing was lost, and it gives back the original event.
4. If the report says that a field survives, its value can be told from the converted event.
5. No event vanishes silently. Until the input ends, or INT, TERM or HUP stops the run, each line that isn't blank is either printed or refused with its number, once and in order. A refusal fails the exit code, and so does a file that grew during the run, which is reported too. Whether a feed ends or is stopped, its rejects are exactly the lines that it reported as refused, and each event that it counts as converted has been printed whole.
6. Apart from its stamp, `feed` gives an event of another version exactly as `convert` would for that pair, whatever else is in the feed.
7. If a feed's output is fed in again, with the same history, target and stamp, nothing is refused and nothing changes. Output that has extras needs `--keep-extras` again. The one exception is a value that was over 10,000 levels deep, and that a move has brought into reach: a second feed may respell it, or refuse it for a repeated key.
8. No event is printed with one of its extras missing or changed. Each value in an extra keeps its whole name, and never fills a field. Joining a group doesn't count as a change.
9. `--keep-extras` makes no difference to an event that has no extras.

## Other rules
### Histories
- A version's name is made of digits, small letters, dots and underscores.
- A field's key can't have a space, a dot, `"`, `#`, `,` or `=` in it.
- A history is refused if a change would overwrite a field or a group, moves a group into itself, maps a code that the field can't have, splits a field that isn't always text, or gives a default that the field can't hold or doesn't need. So two groups never merge, and `move g.h to g` takes two moves if h is a group, even if it's all that g holds.
- A mistake's place is counted in lines that end in LF, so a lone CR doesn't start a new one there.

### Events
- The order of keys and a group with no fields in it aren't information. Fields are written in the order of their whole names, and empty groups are left out. An `any` value is written without spaces, and every text with standard escapes. So a round trip gives back the same fields and not the same bytes.
- `null` is a value, so a default doesn't replace it and a `text` field refuses it.
- Numbers keep their spelling and are compared by it: `10`, `10.0` and `"10"` are three codes.
- Blank lines of input are skipped. An event is refused if it repeats a key, has half a surrogate pair, or has a dot in a key that isn't inside an `any` value or an extra's value.
- A later version accepts each field's values by themselves, in any combination. A code that has been mapped away is refused there, except in a `text` or `any` field. Every part of a split `text` may hold any text, even the separator.

### Converters and reports
- Compiling a pair again replaces its files, and removes its reverse converter if it now loses information. Other pairs' files are left alone. The files are listed once they've all been written, so a run that fails lists none.
- A converter file is refused if it has a code that isn't JSON, or a name that's both a field and a group, or if it would reverse an upgrade that loses information. Other edits aren't noticed.
- A required field with a single code carries no information, so it survives even its deletion.
- If a split makes a part that no old event reaches, the report lists it as new, and the old field doesn't go to it. Codes that are all mapped to one are said to merge.
- The report may find a loss that can't happen, where a mapping uses up a value of a `text` field before a split. `split a at "/" into a, b  map a "UK" => "UK/GB"  split a at "/" into a, c  delete c` loses nothing, yet `a` "partly disappears" and there's no reverse converter. That errs on the safe side.

### Input and counts
- Whether a file grew goes by the file that was opened, even if it has been renamed or removed. Standard input that was partly read already, or is open for writing too, is read as a pipe is, additions and all.
- Standard error ends with the warning that the file grew, then the total of refused events, and then a feed's counts. A run that ends with 2 prints no counts.
- A line counts under `no version` if its stamp names no version, if it has none and there's no `--unstamped`, or if it can't be read as a JSON object, which includes repeating a key and having half a surrogate pair.

### Stamps
- A stamp may have a name that's only used in the middle of a version, as `tmp` is in `move a to tmp  move b to a  move tmp to b`. It can't be nested more than 10,000 levels deep, since it couldn't be read back.
- Only a stamp takes its empty groups with it. With `--stamp meta.v`, an unstamped event whose version has no group `meta` may only have one to hold extras. If `meta` is empty or isn't an object, the event is refused, since the stamp would change it.

### Rejects
- A refused line keeps its CR LF, and the first line keeps its byte-order mark.
- The file is replaced in one step, after the last event has been printed. So a feed that fails with no signal leaves it as it was, even if only its output failed, as after `| head` or on a full disk. One that's killed may leave a hidden file beside it, which the next run removes. A pipe or a terminal is written as the run goes.
- If two feeds at once have the same file, it ends up with only the lines of the last to finish, with no warning.
- The file can't be one that a standard stream is redirected from or to. But any symbolic link to standard error's file replaces nothing, and the rejects are added among the messages.

### Stopping a feed
- A stopped feed reads no more input, but has 2 s to deal with the whole lines that it has already read. If its output's reader has gone, or takes nothing for 2 s, the lines from the first unprinted event on are neither refused nor counted. An event of over 4 KB that's partly written gets 6 s more, and is then left cut short and uncounted.
- It waits as long as it takes to write to standard error or to a pipe for its rejects. A second Ctrl-C doesn't hurry it, since that would lose the rejects, but QUIT and KILL still end it at once.
- A signal that comes before a feed has read its history and opened its files ends it at once, and leaves the rejects file as it was. A signal that it was started to ignore, as by `nohup`, is still ignored.

### Extras
- An extra clashes with a field of the target even if that field is optional and the event doesn't have it. A name that only the versions in between use is free.
- An object joins a group in either direction, and groups within groups join too. Its keys are then ordered as the group's are, even after a round trip.
- A group that's left behind is ordered by its own name. If the target has no group `scan`, `scan.rssi` comes before `scan-id`, which is where a second `feed` would put it.
