# Notes

## Open questions
None.

## Rules that must always hold
1. In every theme, a value is what the first definition in the theme's order says. That order is the theme itself and then each parent's order in turn, in which a theme keeps only its last place.
2. No theme, whatever it combines, ever has a circular reference, or a declared pair whose text is unreadable.
3. An edit that would cause either is refused with the theme's name, and a refused edit changes nothing.
4. Renaming a value changes no resolved result.
5. A patched preview always matches one that's freshly connected. So a pattern also covers names that come after the `WATCH`, and a running preview's `WATCH` is never `full` when it's sent afresh.
6. A preview is sent only the names that one of its words covers, and only when their values really changed.
7. An edit that was confirmed is never lost, and one that was answered `unsaved` or `busy` is never made.
8. A step leaves alone what it doesn't name. So a pair stays until it's unpaired.
9. A name, whether current or former, belongs to one value at most.
10. A reply is sent before the connection's next request begins. So a crash leaves a client in doubt about one edit at most.
11. A theme never takes a definition from an ancestor when it, or another of its ancestors that descends from that one, overrides the value.
12. No theme descends from itself, even between two steps of an edit.
13. A pattern gives the same reply as writing out its names, current and former, sorted by their bytes.
14. A watch with only plain names pays nothing for patterns.
15. With the memory that README.md asks for, a client that stops reading never costs an editor its edit, or another client its connection. The one exception is a client that's slow to read a large listing, when rule 16 doesn't cover it.
16. A listing that begins while under an eighth of the memory is in use has the usual minute, and isn't cut off because other clients stop reading.
17. A patch has each name once at most.

## Other rules
- Contrast is WCAG 2's ratio, and each pair says the ratio that it needs.
- A renamed value's old name goes on working, as a former name, until someone forgets it.
- The work is saved, and survives a restart. A data folder from before themes had several parents opens with every answer unchanged.
- There's no sign-in, so anyone who can reach the port may edit.
- A client is still served after it has closed its sending side, so that a file of edits can be piped in. A dropped connection looks the same at first, so an edit that it had sent ahead can still be made, after someone else's.
- A pair follows its values, and not their names. So after `RENAME ink text; FORGET ink; COLOR ink #fff`, the new `ink` is in no pair, even if a preview still uses that name.
- A value is a color or a size for good, and is the same kind in every theme.
- A step can only name what exists by then, so within an edit, add a value before referring to it.
- A reference counts toward a cycle even if it has no weight, as in a blend of 0%. An override that refers to its own name is a cycle too, and doesn't mean the parent's value.
- If several themes have a problem, the refusal names the one that was added first, even if it's now a child of a later one.
- Each blend rounds its channels to the nearest whole number, with ties going up. Each scale rounds to four places, with ties going away from zero.
- Sizes in different units are different results, even `0px` and `0em`.
- A contrast ratio is rounded down to two places, so 4.499 doesn't meet 4.5. Declaring a pair again replaces its ratio.
- A former name works wherever the current one does, and no other value can take it. Removing a value frees all of its names.
- A preview that already covers a rename's new name, by a pattern or plainly, is sent its value, since that name was unset.
- Previews don't keep a value or a former name from being removed. They're sent `unset`. If only a pattern covered the name, a fresh preview has no line for it, which means the same.
- A patch's lines are in the order of the reply to `WATCH`. A name that has just come or gone is where it would be, or was.
- A `WATCH` of over 5,000 words is `full`, even if one is malformed.
- A `*` in a command's own word, as in `WATCH*`, makes it `unknown` and not `syntax`, since the client may be speaking another protocol.
- A preview that falls behind gets one patch for several edits, and none for a value that changed and changed back.
- If a preview's theme is removed and added again in one edit, or while the preview is behind, it follows the new theme and isn't sent `GONE`.
- When two editors set the same value, the later edit wins.
- A theme's name never changes. When its parents do, it keeps its overrides, children, previews and place among the themes.
- A list of parents is checked as the line is read, before any step is taken. One that has a repeat is `syntax`, even if it's also too long.
- A `PARENTS` that names a missing theme is `missing`, even if its other parents would make a cycle.
- A clash between two branches' overrides is never an error, and is listed even if their definitions are the same.
- A last line that has no line ending is dropped with no reply, since it may have been cut off.
- A connection is closed after an hour's silence unless it's watching, if a line takes over 30 seconds to arrive, or if it reads nothing that it's sent for a minute.
- A large listing waits its turn, whether or not its client has closed its sending side. It's answered `busy` if there's still no room for it 30 seconds into its turn, or if the server shuts down first.
- The memory in use is all that counts against the server's limit, including other clients' unread listings, but not the one that's beginning.
- While large replies that haven't been read could fill a 32nd of the memory, a cycle of over 64 KB may be cut to its first names and `...`.
