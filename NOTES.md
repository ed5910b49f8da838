# Notes

## Open questions
None.

## Rules that must always hold
1. In every theme, a value is what the first definition in the theme's order says. So a theme never takes a definition from an ancestor when it, or another of its ancestors that descends from that one, overrides the value.
2. No theme ever has a circular reference, or a declared pair whose text is unreadable. An edit that would cause either is refused with the theme's name.
3. No theme descends from itself, even between two steps of an edit.
4. A step leaves alone what it doesn't name, so a pair stays until it's unpaired. Renaming a value changes no resolved result.
5. A name, whether current or former, belongs to one value at most.
6. An edit that was confirmed is never lost. One that was refused changes nothing, unless its answer was `unsure`.
7. A reply is sent before the connection's next request begins. So a crash leaves a client in doubt about one edit at most.
8. A patched preview always matches one that's freshly connected. So a running preview's `WATCH` is never `full` when it's sent afresh.
9. A preview is sent only the names that its words cover. A patch has each name once at most, and only if its value really changed.
10. A pattern gives the same reply as writing out its names, current and former, sorted by their bytes. A watch with only plain names pays nothing for patterns.
11. With the memory that README.md asks for, a client that stops reading never costs an editor its edit, or another client its connection. The one exception is a client that's slow to read a large listing which began with an eighth or more of the memory in use.
12. A listing that begins with less than that in use has the usual minute, however much memory the server has and whatever other clients do.

## Other rules

### Values and themes
- A value is a color or a size for good, and is the same kind in every theme.
- A step can only name what exists by then, so within an edit, add a value before referring to it.
- A reference counts toward a cycle even if it has no weight, as in a blend of 0%. An override that refers to its own name is a cycle too, and doesn't mean the parent's value.
- Each blend rounds its channels to the nearest whole number, with ties going up. Each scale rounds to four places, with ties going away from zero. A contrast ratio is rounded down to two places, so 4.499 doesn't meet 4.5.
- No other value can take a former name, until it's forgotten or its value is removed.
- A pair follows its values, and not their names. So after `RENAME ink text; FORGET ink; COLOR ink #fff`, the new `ink` is in no pair, even if a preview still uses that name.
- A clash is listed even if the two overrides have the same definition.
- When two editors set the same value, the later edit wins.

### Which refusal is given
- If several themes have a problem, the refusal names the one that was added first, even if it's now a child of a later one.
- A list of parents is checked as the line is read, before any step is taken. One that has a repeat is `syntax`, even if it's also too long.
- A `PARENTS` that names a missing theme is `missing`, even if its other parents would make a cycle.
- A `WATCH` of over 5,000 words is `full`, even if one is malformed.
- A `*` in a command's own word, as in `WATCH*`, makes it `unknown` and not `syntax`, since the client may be speaking another protocol.

### Previews
- Sizes in different units are different results, even `0px` and `0em`.
- A preview that already covers a rename's new name is sent its value, since that name was unset.
- Previews don't keep a value or a former name from being removed.
- A patch's lines are in the order of the reply to `WATCH`. A name that has just come or gone is where it would be, or was.
- A preview that falls behind gets one patch for several edits, and none for a value that changed and changed back.
- If a preview's theme is removed and added again in one edit, or while the preview is behind, it follows the new theme and isn't sent `GONE`.

### Connections
- A client is still served after it has closed its sending side, even if a listing has to wait its turn, so that a file of requests can be piped in.
- A last line that has no line ending is dropped with no reply, since it may have been cut off.
