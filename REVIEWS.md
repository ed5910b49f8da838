# Reviews

## 2027-01-07, at 459cc0f: no bug found

### For the owner to decide
I saw each of these in the built server. They're known gaps, or the server library's way of holding off callers, but each could hurt a user.

1. **A running preview can't reconnect once its patterns cover over 5,000 names.** Add 5,000 values, send `WATCH base *`, and then `RENAME s1 t1`. The preview gets `PATCH 1 / t1 1px`, but the same `WATCH` is now `ERR full`. So a swatch page works until it's reloaded, and there's no fresh preview for it to match, as SPEC.md asks. Former names count, so a site with fewer values can get there too. With 30 previews growing to 85,000 names and `STET_MEMORY=256M`, the server dropped 13 of them. Every edit was still confirmed, and no plain preview was dropped. This is the open question in NOTES.md.
2. **When memory is short, a listing in a piped file doesn't wait its turn.** Take 5,000 plain values and `STET_MEMORY=256M`. Thirty clients each send `SHOW base` and a `SET` at once, and close their sending sides. Between 2 and 7 of them got `ERR busy` within 0.1 s and were closed, so their `SET` wasn't made. With the longest definitions, about half did, and with 64 MB, one of just two clients did. If the thirty keep their sending sides open, all are served. NOTES.md says both that such a client is still served and that a listing waits its turn. The client is told, and I didn't see it with 1 GB.
3. **A dropped connection's edit can overwrite a later one that was confirmed.** On a site with 5,000 values and 100 themes, one client sends `SET base s1 2px` and `SET base s0 2px` on two lines, and disconnects. 10 ms later another sends `SET base s0 3px`, and gets `OK`. `s0` ended as `2px` in 10 tries of 10. README.md warns of it, and it follows from serving piped files, which you've settled.
4. **A reused name escapes the contrast check.** With `PAIR ink paper` and white paper, `RENAME ink text; FORGET ink; COLOR ink #fff` is `OK`, and a preview of `ink paper` is patched to white on white. You've settled that a pair follows its value.
5. **Adding one pattern to a long list of plain names makes some patches much slower.** With 200 previews of 4,990 plain names and `q*`, an edit that changed all those values and added `q` took 4 to 9 s to reach them all. Without the pattern it took 1 s. README.md gives such a cost only for 5,000 patterns.

### What I tried
- About 145,000 random edits against a separate model, with five previews of patterns and plain names. Every acceptance, `WATCH` reply, patch and `GONE` matched, with its lines in order. Listings were the same after each restart.
- Four editors at once with previews opening meanwhile, and 25 stops or kills while busy. No confirmed edit was lost, and each patched preview matched a fresh one. Also 900 previews at once, and 3,000 edits piped in.
- Odd sizes, colors, percentages and bytes, a `*` in each wrong place, 64-byte prefixes, a cut-off line, HTTP, and a listing sent back as commands.
- A site with nearly every quota full, where the costliest edits that I could write took under 2 s. Long runs of refused edits or blank lines didn't shut other clients out.
- A data folder that was already in use, reached through a link, replaced while in use, damaged or cut short, and writes that failed and then worked again. Each was handled, refused or logged. A journal that's cut short after a crash opens without the edits that were cut, and says so in the log.

I didn't time plain watches against the server from before patterns, or try the older data format.

## 2027-01-07, at b4bb8aa: one bug
This one looked where the review above didn't.

### The bug
**With the 1 GB that README.md asks for, previews that stop reading get other clients' connections reset.**

Input:
1. Start the built server with `STET_MEMORY=1G`, on a site like `build_site`'s in test/run.stet. It has 5,000 colors with 64-byte names, of which all but `paper` follow from the first, and 100 themes. Its pairs and overrides are nearly at their quotas.
2. Connect an editor and 510 previews, which the server admits. Each preview watches the 5,000 plain names in one of the themes, and reads its reply.
3. Have some of the previews stop reading, as when they're paused or their network stalls. The rest read each patch before the next edit is sent.
4. Send up to 12 edits, one at a time, that each set the first color in `base` to another dark one.

The right answer is `OK` for each edit, and each patch for every preview that's reading. README.md says to give the server 1 GB if every quota may be full, and that it's "with less" that a full house of the largest previews can get an editor reset. Its only exceptions are previews with thousands of long patterns or over 5,000 names, and these have neither. NOTES.md lets the server drop the client that stopped reading, but not the others.

What the program did:

| Previews that stop reading | Result |
|-|-|
| None | Right |
| 100 | Right. Only stalled ones were dropped |
| 200 | **29 to 37 of the 310 previews that were reading were dropped,** in 3 tries of 3 |
| All 510 | **The editor's connection was reset with no reply,** at the third to fifth edit, in 6 tries of 6. One of those used `WATCH theme *` |

The reset edit wasn't made, and edits worked again within about 5 s. I saw no confirmed edit lost. The editor wasn't reset with 2 GB and 510 previews. On a plainer site, where each color just refers to the first and nothing is overridden or paired, it wasn't reset either, but 0 to 10 reading previews were dropped.

### For the owner to decide
**A server with too little memory can accept a site that it then can't edit or shrink.** With `STET_MEMORY=96M`, it accepted 5,000 values with the longest definitions, and 99 more themes. The next edit, a batch of overrides, was reset with no reply. So were a one-step `SET`, `REMOVE` and `REMOVE-THEME`, with no previews connected, and `REMOVE-THEME` still was after a restart. README.md asks for 1 GB for such a site, so I don't count it as a bug. But it only warns of resets when there are previews, and the client is told nothing.

### What I tried
All of these were right.
- **The older data format.** I built the server from before several parents, and had it write 60 random folders, ending in stops or kills. Each opened with the same listings, even after kills during the first start, and further random edits got the same replies from both servers. The fullest site converted too. Going back to the older server damaged no folder.
- **Plain watches against the server from before patterns.** With 50 previews of 4,990 names, opening, patching and edits that change none of them took the same processor time, within the noise.
- **A long run.** In 280,000 edits that each added and removed a value and a theme, with a preview opened and closed for each, memory stayed at 7 MB and no files leaked. The folder stayed within about 5 MB, and was the same after a kill.
- **Contrast at its threshold.** 12,000 pairs just over or under their ratio, as near as 0.000000002, were judged as WCAG's formula says at 40 digits.
- **A busy server.** Forty editors at once on the fullest site, while new previews connected. 99 of the largest `SHOW`s piped in. A preview that sent its own requests in pieces while four editors flooded it with patches.
- **Small things.** Edits that change only the order of themes or parents, and then a restart. Huge exponents, 400,000-digit sizes, a byte order mark, and values called `blend` or `unset`.
- **On the simulated disk and clock.** `GONE` after two hours' silence leaves the connection open. An edit whose client dropped reaches previews without a later edit. After `unsure`, what `SHOW` says still holds after each kind of restart.

I didn't try a real slow network, or the server library's backups and live takeover.
