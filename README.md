# Live Style Workbench
The workbench lets several front-end developers tune a site's colors and sizes together, while previews of its themes stay open. It's a TCP server that keeps each color and size under a name. A value can be built from others, and each theme can override what it inherits.

After each edit, a preview is sent just the values that it uses and that really changed. The server refuses an edit that would make a circular reference or unreadable text in any theme.

For an ordinary site, you only need the example and [the protocol](#the-protocol). [Sizing a server](#sizing-a-server) is for thousands of values or hundreds of previews. The last two sections say [what's proved](#whats-proved) and [what's only tested](#whats-only-tested).

## Running it
Build the server, and start it:

    stet build
    tmp/main --listen 127.0.0.1:7000 --data data

It saves the work in the `--data` folder, which it makes if it has to. There's no sign-in or encryption, so listen only where everyone who can connect may edit.

A folder from before themes had several parents opens as it is, if the disk isn't full. But that older server can't read it afterward, so keep a copy if you may go back.

## An example
Start with an empty data folder. Open two terminals, one for an editor and one for a preview, and connect each with a line-based TCP client, such as `nc 127.0.0.1 7000`. Type what follows `editor>` or `preview>` in that terminal. The other lines are the server's.

The editor adds some colors and sizes, requires `muted` to be readable on `paper`, and adds two themes:

    editor> COLOR ink #111; COLOR paper #fff; COLOR muted blend(ink, paper, 30%)
    OK
    editor> SIZE gap 8px; SIZE gutter scale(gap, 1.5); PAIR muted paper
    OK
    editor> THEME sports base; THEME dark base; SET dark ink #eee; SET dark paper #222
    OK

The preview says which theme it shows, and which values it uses:

    preview> WATCH dark muted gutter
    OK 2
    muted #b1b1b1
    gutter 12px

The editor tries four more edits, and two are refused:

    editor> SET dark ink #999
    ERR contrast dark: muted #757575 on paper #222222 is 3.45, and needs 4.50
    editor> SET sports gap gutter
    ERR cycle sports: gap -> gutter -> gap
    editor> RENAME gutter column-gap
    OK
    editor> SET base ink #000; SET base gap 10px
    OK

The dark theme has its own `ink`, and a renamed value's old name goes on working. So the preview is sent only this:

    PATCH 1
    gutter 15px

A preview can also ask for names by their beginning:

    preview> WATCH dark g*
    OK 2
    gap 10px
    gutter 15px

A theme can combine others. Here both parents override `gap`, and the first one wins:

    editor> SET sports gap 12px; SET dark gap 14px; THEME sports-dark sports dark
    OK
    editor> CLASHES sports-dark
    OK 1
    gap sports dark

That edit changed the dark theme too, so the preview is sent this:

    PATCH 2
    gap 14px
    gutter 21px

## The protocol
A request is one line, ending in LF or CR LF, and blank lines are ignored. The reply is `OK`, or `OK n` and n more lines, or `ERR reason detail`.

You may send requests without waiting for replies, and each is answered before the next begins. If the connection then drops, the server goes on with them until a reply bounces. That's usually one edit more than it was saving, and this can overwrite one that was confirmed meanwhile. So where that matters, wait for each reply, or join the steps into one edit.

A connection is closed after an hour's silence unless it's watching, if a line takes over 30 seconds to arrive, or if it reads nothing that it's sent for a minute.

A **name** is a letter from a to z, and then any of a to z, digits, `-`, `_` and `.`. An **expression** is one of these:

| Expression | Meaning |
|-|-|
| `#fa0`, `#ffaa00` | An opaque color |
| `16px`, `1.25rem`, `-0.02em` | A size within ±1,000,000, with up to four decimal places |
| `ink` | That value, in whichever theme is being resolved |
| `blend(from, to, 30%)` | The color that far from one to the other, in sRGB. The percentage can have two decimal places |
| `scale(size, 1.5)` | The size times a factor, in the same unit. The factor has the same limits as a size |

### Edits
Join steps with `;` to make one edit. It's accepted or refused whole, and only its outcome has to be readable and free of circular references. But no step may make a theme descend from itself. `OK` means that it's on disk.

| Step | What it does |
|-|-|
| `COLOR name expression`, `SIZE name expression` | Adds a value to `base`, the theme that all others descend from |
| `SET theme name expression` | Changes a value in `base`, or overrides it in another theme |
| `INHERIT theme name` | Drops an override |
| `RENAME name new-name` | Renames a value. The old name goes on working, as a former name |
| `FORGET name` | Frees a former name |
| `REMOVE name` | Removes a value that no definition or pair uses |
| `THEME name parent…` | Adds a theme, with one to eight different parents |
| `PARENTS theme parent…` | Replaces a theme's parents. It keeps its overrides, children, previews and place among the themes |
| `REMOVE-THEME name` | Removes a theme that has no children, with its overrides |
| `PAIR text background [ratio]` | Requires this WCAG 2 contrast ratio in every theme. It's from 3 to 21, and 4.5 by default |
| `UNPAIR text background` | Drops that requirement |

### Which definition wins
A theme's **order** is the theme itself, then its first parent's order, then its second's, and so on. A theme that appears more than once keeps only its last place. A value's definition comes from the first theme in the order that defines it. So an earlier parent usually wins, but never over its own descendant, and `base` is always last. Names in the definition are resolved in the theme being viewed.

A combined theme is checked like any other, so an edit to one of its parents can be refused for its sake.

### Listings
These requests only read. Each is answered `OK n` and n lines.

| Request | Each line |
|-|-|
| `SHOW theme` | A name, its result, the theme that its definition comes from, and that definition |
| `ORDER theme` | A theme in its order |
| `CLASHES theme` | A value, the theme whose override wins, and each other theme in the order that overrides it and that the winner doesn't descend from. A clash isn't an error, and the theme's own override settles it |
| `THEMES` | A theme, and its parents as they were written |
| `PAIRS` | Text, background and ratio |
| `FORMER` | A former name, and the value's name now |

### Previews
`WATCH theme word…` takes names and patterns. It replies with a line of `name result` for each name, where the result is `unset` if no value has that name. After that, `PATCH n` and n such lines arrive whenever some of them change. If the theme is removed, `GONE theme` ends the watch. Keep the connection open in both directions. It can still send any request, and a new `WATCH` replaces the last, unless it's refused.

A **pattern** is a name followed by `*`, or a `*` alone. It stands for every current or former name that begins with what comes before the `*`, so `btn.*` covers `btn.bg`, and `ink*` covers `ink`. The reply is as if those names were written in its place, sorted by their bytes. A name that's covered twice has one line, at its first place. A pattern that covers nothing adds no line, so the reply can be `OK 0`.

A pattern also covers names that come later, so a patch can have a name that the reply didn't. One that goes is sent as `unset`, which a preview should treat like a name that has no line.

### Refusals
The word after `ERR` is one of these reasons.

| Reason | Why |
|-|-|
| `cycle`, `contrast`, `range` | There would be a circular reference, an unreadable pair, or a scale that comes to more than ±1,000,000. The detail begins with the theme. `cycle` is also for a `PARENTS` that would make its theme descend from itself |
| `kind` | A color is where a size belongs, or the reverse |
| `syntax`, `missing`, `exists`, `used` | The line is malformed, or what it names doesn't exist, already exists or is still needed |
| `full` | It's over one of the [quotas](#quotas) |
| `unsaved`, `unsure` | The server couldn't save it. After `unsure`, or no reply, look before you send it again. An edit that got no reply may still be saving, and so not show until a later edit is confirmed |
| `unknown`, `long`, `busy` | It isn't a command, the line is over 512 KB, or the server has no room. An edit with one of these answers isn't made, and the connection is then closed |

## Sizing a server
A site with a few hundred values and a few dozen previews needs nothing in this section. For any site, 1 GB of memory is enough, unless its previews are very large.

### Quotas
The quotas are 5,000 values, 100 themes, 8 parents for a theme, 20,000 overrides and 5,000 pairs, 64 bytes in a name, 16 former names for a value, 16 blends and scales in an expression and 1,000 steps in an edit. A `WATCH` can have 5,000 words after the theme, and its patterns can cover any number of names. A line can have 512 KB.

### How long edits take
Each edit resolves every theme again, and other clients wait for that. It took 2 ms with 500 values in 10 themes, and 100 ms once 500 previews each watched 200 of them. With every quota full, it took 0.6 to 2.5 s before any previews, depending on the machine and on how long the themes' names were. Giving each of 100 themes eight parents added about 10 ms.

When 5,000 values changed, each preview of them took about 2 ms with plain names, even with a pattern among them. It took 3 ms with one pattern for them all, and 8 ms with 5,000 patterns. Patterns that overlap each take their own time. The worst that was tried is 59 that all covered the same 85,000 names, which took under 2 s for the `WATCH` and for each patch.

### How much memory to give it
The server takes one connection for each 2 MB of memory, which is the machine's unless `STET_MEMORY` says otherwise. Give it 1 GB if every quota may be full. That's enough for every connection to be a preview of 5,000 names, however many of them stop reading.

Larger previews need more. Count each one's names and its patterns, and **add 1 MB for every 1,000 past 5,000.** So add 80 MB for each preview of 85,000 names, and 5 MB for each that has 5,000 names and as many patterns. Those hold only 12 MB and 1.4 MB themselves, but more memory also lets in more connections. Without it, edits may be answered `busy` and previews dropped.

**Too little memory can stop every edit,** even one that would shrink the site, since each needs room for a second copy of all the results. With 64 MB, the server accepts 5,000 plain sizes and 100 themes, and then answers every edit `busy`. Nothing is lost, so restart it with more: 256 MB for a site like that, or 1 GB for any.

### Large replies when memory is short
**If the server is using under an eighth of its memory when a listing begins,** the client has the usual minute to go on reading, whatever other clients are doing. The memory in use is all that counts against the server's limit, including other clients' unread listings, but not the one that's beginning.

Otherwise, large listings take turns once the large replies that haven't been read, with the new one, could fill a 32nd of the memory. Each counts at the most that it could be, so with 5,000 values that takes one unread `SHOW` with 256 MB, or four with 1 GB. A listing can then be held up by clients that have stopped reading theirs. With 1 GB, a hundred of those took about 10 s to clear, or 70 s in a full house.

If an eighth or more is still in use when its turn comes, the client is reset after 2 seconds without reading, or 8 once it has read 512 KB. **A slow reader may then count as having stopped,** even at 50 KB a second, since its system only reports progress in large steps. So have a script read the whole listing before it works on the lines.

A large listing is answered `busy` if there's still no room for it 30 seconds into its turn, or if the server shuts down first. While large replies that haven't been read could fill a 32nd of the memory, a cycle of over 64 KB may be cut to its first names and `...`.

## What's proved
The proofs say what's true if an edit is accepted, and not that it will be. They don't cover running out of memory, reading a request, or writing and sending a reply or a patch. They assume that the store works, and that the data folder was only ever written by this server, or was converted correctly from the one before.

These hold after every change that the server can save, including any kind that's added later:
- Each name that works is the current or former name of exactly one value, and all such names work.
- Every pair is of two colors that exist, and no override outlives its theme.
- No theme descends from itself, and every theme but `base` descends from `base`.
- Each theme's order is as described above, for the parents that the themes have now. Each value comes to what the first definition in that order says. So a theme with one parent uses its own definition if it has one, and otherwise its parent's.
- A theme never takes a definition from an ancestor when it, or another of its ancestors that descends from that one, overrides the value.
- No theme has a circular reference, and every declared pair meets its ratio in every theme. That the ratio is worked out as WCAG says is only tested.

These hold for every edit that's accepted:
- It does just what its steps say, in order, and leaves every other name, definition, theme and pair as it was. So a pair keeps its ratio until it's declared again or unpaired.
- The values and themes that each step uses exist, so a mistyped name is never skipped. That `UNPAIR` and `INHERIT` are refused when there's nothing to drop is only tested.
- No theme descends from itself between two steps.
- If it only renames, every existing name keeps its result in every theme.

These hold for every preview:
- The reply to `WATCH` has each plain name, and each current or former name that a pattern covers, with its result now. It has no others.
- A patch has exactly the covered names whose results differ from what the preview was last given, including names that have come or gone.
- A patch has each name once at most, however many words cover it.
- A patched preview has the current result of every name that it covers, if a name with no line counts as `unset`. So it matches a fresh one.
- Once a `WATCH`'s words have been read, it's only refused if its theme is missing, however many names they cover.

In every blend, each channel lies between those of its two colors. It's the first color at 0%, and the second at 100%.

## What's only tested
The rest has tests, but no proofs. `stet prove` checks the proofs, and `stet test --scripts` runs the tests.

Random edits with every kind of step are compared with a plain model, along with the patches that they cause. That's done both in memory (src/model.tests) and through the real server with restarts. Those tests, and others with fixed cases, check these things:
- A good edit is accepted, and a refusal gives the right reason and the first theme that has a problem.
- The listings are right, including which overrides clash.
- The lines of a patch or a reply to `WATCH` are in order, and a `WATCH` is only `full` when it has over 5,000 words.
- The contrast ratio is WCAG's, and a scale and a blend have exactly the right results. The proofs use the same functions as the code for these.

The tests in src/scenes/ run the real server on a simulated disk and network, and check these things:
- A connection reads each request, hands it to the proved code, wakes a preview after an edit, writes results as text, and sends the reply or a patch without delay.
- A refused edit changes nothing, a confirmed one survives crashes and power failures, and one that's answered `unsaved` never turns up.
- A data folder from before themes had several parents is converted correctly. test/one-parent-data/ is one that the older server wrote.
- Editors and previews can act at once, and connections are closed at their time limits and no sooner.

The scripts in test/ run the built server, and check these things:
- The quotas hold, and a server with little memory turns extra connections away. test/run.stet uses the largest site, and test/former_names.stet one with the most names.
- Listings wait their turn even in a piped file (test/piped.stet and test/run.stet).
- An edit with no room is answered `busy`, and isn't made (test/no_room.stet). No test runs an edit out of memory while it's being saved, which is answered `unsure`.
- A slow reader keeps a listing that began with under an eighth of the memory in use (test/slow_reader.stet and test/spare_memory.stet).
- 1 GB is enough when clients stop reading (test/stalled.stet, test/unread_listings.stet and slow/stalled_anywhere.stet, which is run by hand). The extra memory for larger previews was only measured by hand.
- A pattern among plain names adds little to the time of a patch (test/one_pattern.stet).
