# Notes

## Open questions
SPEC.md is a short brief, so these were decided without the owner.

- **What is an emitted converter?** A JSON file that this command runs without the history. It isn't source code in another language.
- **What if an event doesn't fit its version?** It's refused, even if it only has a field too many. Passing an unknown field on could fill a later field of the same name.
- **What does a reverse converter do with an event that the old version can't express,** such as one with a newer status code? It refuses the event, since going back would lose something.
- **May the report find a loss that can't happen?** It does where a mapping uses up a value of a `text` field before a split. `split a at "/" into a, b  map a "UK" => "UK/GB"  split a at "/" into a, c  delete c` loses nothing, yet `a` "partly disappears" and there's no reverse converter. That errs on the safe side. To be exact, the search would have to follow a split's halves together.
- **May a group move to a name that's in use?** No, nor into itself, so two groups never merge. That refuses `move g.h to g` even if h is all that g holds, which then takes two moves. That one case could be allowed.
- **Do scanners send keys with a space, a dot, `"`, `#`, `,` or `=` in them?** A history can't name such a field, so its events are refused, unless the key is inside an `any` value. Names in quotes would allow it.
- **Does a direct converter have to be faster than `replay`?** It's slower on a split into dozens of fields, since each is worked out by itself. Sharing that work would need a more complex converter.

## Rules that must always hold
1. A direct converter gives exactly the record that I'd get by applying every change in order.
2. A field that was deleted and later recreated never inherits its old value.
3. I'm offered a reverse converter only when nothing was lost, and it gives me back my original event.
4. If the report says that a field survives, its value can be told from the converted event.
5. No event vanishes silently: each is either converted, or refused with its line number and a failing exit code.

## Other rules
- The order of keys and a group with no fields in it aren't information. Fields are written in the order of their whole names, and empty groups are left out, so a round trip gives back the same fields and not the same bytes.
- `null` is a value, so a default doesn't replace it and a `text` field refuses it.
- Numbers keep their spelling and are compared by it: `10`, `10.0` and `"10"` are three codes.
- An `any` value is written without spaces, and every text with standard escapes.
- Blank lines of input are skipped. An event is refused if it repeats a key, has a dot in a field's key or has half a surrogate pair.
- A history is refused if a change would overwrite a field or a group, maps a code that the field can't have, splits a field that isn't always text, or gives a default that the field can't hold or doesn't need.
- A later version accepts each field's values by themselves, in any combination. A code that has been mapped away is refused there, except in a `text` or `any` field. Every part of a split `text` may hold any text, even the separator.
- A version's name is made of digits, small letters, dots and underscores. A pair names the older version first.
- A required field with a single code carries no information, so it survives even its deletion.
- If a split makes a part that no old event reaches, the report lists it as new, and the old field doesn't go to it. Codes that are all mapped to one are said to merge.
- A converter file is refused if it has a code that isn't JSON, or a name that's both a field and a group. Other edits aren't noticed.
- Compiling a pair again replaces its files, and removes its reverse converter if it now loses information. Other pairs' files are left alone. The files are listed once they've all been written, so a run that fails lists none.
