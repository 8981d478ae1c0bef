# Reviews

## 2027-01-08, at 1bfe121
One bug, which loses no data, and none in `fetch --only`.

### What I tried
All of it ran through the built programs.
- `--only` on each of 412 entries with odd, look-alike and non-UTF-8 names, compared with the source. A tree 2,047 folders deep, an empty one, odd paths in `FETCH`, a stranger and another team.
- Sixteen sends of one folder at once, two of different folders, six fetches and eight repairs at once, and two servers on one data folder.
- Twelve kills of the server during a send, a killed fetch, and a fetch that can't write its last bytes. Packs that were deleted, cut short or overwritten, and a store that was cut short.
- Files cut short, replaced, or turned into a pipe or a link after they were listed. 50,000 files gone at once. Sending the server's own data folder.
- The quota's edges and raising it, listings over the limit, and uploads and a fetch at 35 to 100 KB/s.

I didn't try unreadable files, a full disk on the server, or a disk that ignores case.

### Bugs
**1. Through a tunnel, a slow upload gives up while its bytes are still arriving.**
- Input: `send` of a folder with one 30 MiB file of random bytes, through a tunnel that buffers up to 2 MiB for each connection, and passes on a steady 100, 60 or 40 KB/s in all. Mine was a small proxy that stands in for `ssh -L`, whose window is about that size. I didn't try ssh itself.
- Right answer: `red/1 complete`, and exit 0. README.md recommends a tunnel, and NOTES.md says that the client needs about 30 KB/s. Through a proxy with no buffer of its own, the same send completes at all three rates.
- What it did: at each rate, it printed `client: "the session was idle for too long"` after 220 to 280 s, and exited with 3. `list` then showed `incomplete 60/120` at 100 KB/s, and `incomplete 0/120` at the other two. The server was still taking the parcels: at 100 KB/s, the submission became complete after the client had given up.

### For the owner to decide
I saw each of these. None breaks a written rule, but each could hurt a user.
1. **A file that's moved while the folder is being listed can be left out, with no warning.** The folder has a/notes.txt and a 1 GiB z/demo.mp4. Run `mv a/notes.txt z/` 0.3 s into `send`. It prints `complete` and exits with 0, and the fetched tree has notes.txt in neither place (three tries of three). The pages don't mention this.
2. **A few huge files can get the whole listing refused, and none is named.** With src/a and seven files of 15 GiB, such as datasets/recordings/take-0.mov, `send` reads for two minutes, prints only `the server refused: too_large`, and stores nothing. That's the 32 MiB limit in NOTES.md, but rule 8 would have the files that don't fit named, and src/a stored.
3. **Each file that vanishes during a send costs eight round trips.** Move a node_modules of 5,000 files away once it's listed, as a reinstall would. With 10 ms added to each request, `send` took 40,000 requests and 144 s to name them. On loopback, 50,000 took 20 s. The answer is right, and it's the halving that the spec asks for.
4. **`--skip '**/.env'` sends the top .env.** It skips web/.env and says so, which makes it look as if it worked as in .gitignore. README.md's rule gives this, but it leaks a secret for good, since nothing is ever deleted.
5. **A new submission can be `complete` with bytes that the server has already lost.** Damage a pack, add a file, and send again. The team sees `red/2 complete`, and only an organizer's fetch finds the damage. README.md says so, and `--repair` mends it if the team still has the folder.
6. **The open question in NOTES.md rules out `--only apps/web` in a pnpm workspace.** There, apps/web/node_modules/react is a link to ../../../node_modules/.pnpm/…. `--only apps/web` and `--only apps` both name it and exit with 3, so the organizer needs the whole tree.
7. **A file that's written through a memory map can arrive half old and half new,** in a complete submission. I saw it with a 1 GiB file, both of whose versions had been sent before. If a mixed block has to be sent, it's named as `changed`. NOTES.md names this gap.
8. **`--only web --only api` saves just api,** and exits with 0, although `--skip` may be repeated.
