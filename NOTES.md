# Notes

## Open questions
- **Which contrast formula?** SPEC.md speaks of "a supplied contrast formula", but supplies none. This uses WCAG 2's contrast ratio, and each pair says the ratio that it needs, 4.5 by default. If another formula was meant, or one that clients send, it goes in src/contrast.stet.
- **What does a preview see when a value that it uses is renamed?** It must see no change, and must match a fresh preview that asks for the same names. So the old name goes on working, as a former name of the same value, until someone forgets it.
- **Should the work survive a restart?** SPEC.md doesn't say. It's saved, since a team would not want to lose it.
- **Who may edit?** SPEC.md has no accounts, so anyone who can reach the port may.
- **Should a client be served after it has closed its sending side?** It is, so that a file of edits can be piped in. But a dropped connection looks the same at first, so an edit that it had sent ahead can still be made, after someone else's. The alternative is to discard unanswered lines at any close.
- **Should the contrast guard follow a name, or its value?** It follows the value. So after `RENAME ink text; FORGET ink; COLOR ink #fff`, a preview that still uses `ink` on white paper gets white on white, with no refusal, since the new `ink` is in no pair. The alternative is to refuse `FORGET` and `REMOVE` of a name that an open preview uses.

## Rules that must always hold
1. In every theme, a value is what its nearest definition says: the theme's own, or else the one that it inherits.
2. No theme ever has a circular reference, or a declared pair whose text is unreadable.
3. An edit that would cause either is refused with the theme's name, and a refused edit changes nothing.
4. Renaming a value changes no resolved result.
5. A patched preview always matches one that's freshly connected.
6. A preview is sent only the values that it uses, and only when they really changed.
7. An edit that was confirmed is never lost, and one that was answered `unsaved` is never made.
8. A step leaves alone what it doesn't name. So a pair stays until it's unpaired.
9. A name, whether current or former, belongs to one value at most.
10. A reply is sent before the connection's next request begins. So a crash leaves a client in doubt about one edit at most.

## Other rules
- A value is a color or a size for good, and is the same kind in every theme.
- A step can only name what exists by then, so within an edit, add a value before referring to it.
- A reference counts toward a cycle even if it has no weight, as in a blend of 0%. An override that refers to its own name is a cycle too, and doesn't mean the parent's value.
- If several themes have a problem, the refusal names the one that was added first.
- Each blend rounds its channels to the nearest whole number, with ties going up. Each scale rounds to four places, with ties going away from zero.
- Sizes in different units are different results, even `0px` and `0em`.
- A contrast ratio is rounded down to two places, so 4.499 doesn't meet 4.5. Declaring a pair again replaces its ratio.
- A former name works wherever the current one does, and no other value can take it. Removing a value frees all of its names.
- A preview that was already watching a rename's new name is sent its value, since that name was unset.
- Previews don't keep a value or a former name from being removed. They're sent `unset`.
- A preview that falls behind gets one patch for several edits, and none for a value that changed and changed back.
- If a preview's theme is removed and added again in one edit, or while the preview is behind, it follows the new theme and isn't sent `GONE`.
- When two editors set the same value, the later edit wins.
- A theme's name and parent never change.
- A last line that has no line ending is dropped with no reply, since it may have been cut off.
- A connection is closed after an hour's silence unless it's watching, if a line takes over 30 seconds to arrive, or if it reads nothing that it's sent for a minute.
- When memory is short, a listing waits its turn, and is answered `busy` if none comes. A client that stops reading a large reply then has only a few seconds.
