# Notes

## Open questions
SPEC.md is a short brief, so these were decided without the owner.

- **What is an emitted converter?** A JSON file that this command runs without the history. It isn't source code in another language.
- **What if an event doesn't fit its version?** It's refused, even if it only has a field too many. Passing an unknown field on could fill a later field of the same name.
- **What does a reverse converter do with an event that the old version can't express,** such as one with a newer status code? It refuses the event, since going back would lose something.

## Rules that must always hold
1. A direct converter gives exactly the record that I'd get by applying every change in order.
2. A field that was deleted and later recreated never inherits its old value.
3. I'm offered a reverse converter only when nothing was lost, and it gives me back my original event.
4. If the report says that a field survives, its value can be told from the converted event.
5. No event vanishes silently: each is either converted, or refused with its line number and a failing exit code.
