# Reviews

## 2027-01-07, at 459cc0f: no bug found

### For the owner to decide
I saw each of these in the built server. They're known gaps, or the server library's way of holding off callers, but each could hurt a user.

1. **A running preview can't reconnect once its patterns cover over 5,000 names.** Add 5,000 values, send `WATCH base *`, and then `RENAME s1 t1`. The preview gets `PATCH 1 / t1 1px`, but the same `WATCH` is now `ERR full`. So a swatch page works until it's reloaded, and there's no fresh preview for it to match, as SPEC.md asks. Former names count, so a site with fewer values can get there too. With 30 previews growing to 85,000 names and `STET_MEMORY=256M`, the server dropped 13 of them. Every edit was still confirmed, and no plain preview was dropped. This is the open question in NOTES.md.
2. **When memory is short, a listing in a piped file doesn't wait its turn.** Take 5,000 plain values and `STET_MEMORY=256M`. Thirty clients each send `SHOW base` and a `SET` at once, and close their sending sides. Between 2 and 7 of them got `ERR busy` within 0.1 s and were closed, so their `SET` wasn't made. With the longest definitions, about half did, and with 64 MB, one of just two clients did. If the thirty keep their sending sides open, all are served. NOTES.md says both that such a client is still served and that a listing waits its turn. The client is told, and I didn't see it with 1 GB.
3. **A dropped connection's edit can overwrite a later one that was confirmed.** On a site with 5,000 values and 100 themes, one client sends `SET base s1 2px` and `SET base s0 2px` on two lines, and disconnects. 10 ms later another sends `SET base s0 3px`, and gets `OK`. `s0` ended as `2px` in 10 tries of 10. README.md warns of it, and it follows from serving piped files, which you've settled.
4. **A reused name escapes the contrast check.** With `PAIR ink paper` and white paper, `RENAME ink text; FORGET ink; COLOR ink #fff` is `OK`, and a preview of `ink paper` is patched to white on white. You've settled that a pair follows its value.
5. **Adding one pattern to a long list of plain names makes some patches much slower.** With 200 previews of 4,990 plain names and `q*`, an edit that changed all those values and added `q` took 4 to 9 s to reach them all. Without the pattern it took 1 s. README.md gives such a cost only for 5,000 patterns.

### What I tried
- About 145,000 random edits against a separate model, with five previews of patterns and plain names. Every acceptance, `WATCH` reply, patch and `GONE` matched, with its lines in order. Listings were the same after each restart.
- Four editors at once with previews opening meanwhile, and 25 stops or kills while busy. No confirmed edit was lost, and each patched preview matched a fresh one. Also 900 previews at once, and 3,000 edits piped in.
- Odd sizes, colors, percentages and bytes, a `*` in each wrong place, 64-byte prefixes, a cut-off line, HTTP, and a listing sent back as commands.
- A site with nearly every quota full, where the costliest edits that I could write took under 2 s. Long runs of refused edits or blank lines didn't shut other clients out.
- A data folder that was already in use, reached through a link, replaced while in use, damaged or cut short, and writes that failed and then worked again. Each was handled, refused or logged. A journal that's cut short after a crash opens without the edits that were cut, and says so in the log.

I didn't time plain watches against the server from before patterns, or try the older data format.
