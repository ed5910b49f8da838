# Notes

## Open questions
- **Which contrast formula?** SPEC.md speaks of "a supplied contrast formula", but supplies none. This uses WCAG 2's contrast ratio, and each pair says the ratio that it needs, 4.5 by default. If another formula was meant, or one that clients send, it goes in src/contrast.stet.
- **What does a preview see when a value that it uses is renamed?** It must see no change, and must match a fresh preview that asks for the same names. So the old name goes on working, as a former name of the same value, until someone forgets it.
- **Should the work survive a restart?** SPEC.md doesn't say. It's saved, since a team would not want to lose it.
- **Who may edit?** SPEC.md has no accounts, so anyone who can reach the port may.

## Rules that must always hold
1. In every theme, a value is what its nearest definition says: the theme's own, or else the one that it inherits.
2. No theme ever has a circular reference, or a declared pair whose text is unreadable.
3. An edit that would cause either is refused with the theme's name, and a refused edit changes nothing.
4. Renaming a value changes no resolved result.
5. A patched preview always matches one that's freshly connected.
6. A preview is sent only the values that it uses, and only when they really changed.
7. An edit that was confirmed is never lost.
