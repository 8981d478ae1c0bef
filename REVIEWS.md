# Reviews

## 2027-01-08, at 1bfe121
One bug, which loses no data, and none in `fetch --only`.

### What I tried
All of it ran through the built programs.
- `--only` on each of 412 entries with odd, look-alike and non-UTF-8 names, compared with the source. A tree 2,047 folders deep, an empty one, odd paths in `FETCH`, a stranger and another team.
- Sixteen sends of one folder at once, two of different folders, six fetches and eight repairs at once, and two servers on one data folder.
- Twelve kills of the server during a send, a killed fetch, and a fetch that can't write its last bytes. Packs that were deleted, cut short or overwritten, and a store that was cut short.
- Files cut short, replaced, or turned into a pipe or a link after they were listed. 50,000 files gone at once. Sending the server's own data folder.
- The quota's edges and raising it, listings over the limit, and uploads and a fetch at 35 to 100 KB/s.

I didn't try unreadable files, a full disk on the server, or a disk that ignores case.

### Bugs
**1. Through a tunnel, a slow upload gives up while its bytes are still arriving.**
- Input: `send` of a folder with one 30 MiB file of random bytes, through a tunnel that buffers up to 2 MiB for each connection, and passes on a steady 100, 60 or 40 KB/s in all. Mine was a small proxy that stands in for `ssh -L`, whose window is about that size. I didn't try ssh itself.
- Right answer: `red/1 complete`, and exit 0. README.md recommends a tunnel, and NOTES.md says that the client needs about 30 KB/s. Through a proxy with no buffer of its own, the same send completes at all three rates.
- What it did: at each rate, it printed `client: "the session was idle for too long"` after 220 to 280 s, and exited with 3. `list` then showed `incomplete 60/120` at 100 KB/s, and `incomplete 0/120` at the other two. The server was still taking the parcels: at 100 KB/s, the submission became complete after the client had given up.

### For the owner to decide
I saw each of these. None breaks a written rule, but each could hurt a user.
1. **A file that's moved while the folder is being listed can be left out, with no warning.** The folder has a/notes.txt and a 1 GiB z/demo.mp4. Run `mv a/notes.txt z/` 0.3 s into `send`. It prints `complete` and exits with 0, and the fetched tree has notes.txt in neither place (three tries of three). The pages don't mention this.
2. **A few huge files can get the whole listing refused, and none is named.** With src/a and seven files of 15 GiB, such as datasets/recordings/take-0.mov, `send` reads for two minutes, prints only `the server refused: too_large`, and stores nothing. That's the 32 MiB limit in NOTES.md, but rule 8 would have the files that don't fit named, and src/a stored.
3. **Each file that vanishes during a send costs eight round trips.** Move a node_modules of 5,000 files away once it's listed, as a reinstall would. With 10 ms added to each request, `send` took 40,000 requests and 144 s to name them. On loopback, 50,000 took 20 s. The answer is right, and it's the halving that the spec asks for.
4. **`--skip '**/.env'` sends the top .env.** It skips web/.env and says so, which makes it look as if it worked as in .gitignore. README.md's rule gives this, but it leaks a secret for good, since nothing is ever deleted.
5. **A new submission can be `complete` with bytes that the server has already lost.** Damage a pack, add a file, and send again. The team sees `red/2 complete`, and only an organizer's fetch finds the damage. README.md says so, and `--repair` mends it if the team still has the folder.
6. **The open question in NOTES.md rules out `--only apps/web` in a pnpm workspace.** There, apps/web/node_modules/react is a link to ../../../node_modules/.pnpm/…. `--only apps/web` and `--only apps` both name it and exit with 3, so the organizer needs the whole tree.
7. **A file that's written through a memory map can arrive half old and half new,** in a complete submission. I saw it with a 1 GiB file, both of whose versions had been sent before. If a mixed block has to be sent, it's named as `changed`. NOTES.md names this gap.
8. **`--only web --only api` saves just api,** and exits with 0, although `--skip` may be repeated.

## 2027-01-08, at 83f5a6b
A second look, where the review above didn't go. Two bugs, neither of which loses data.

### What I tried
All of it ran through the built programs.
- Unreadable files, and folders with modes 000, 111 and 444, both before and after the listing. Destinations that can't be read or written. A file that another program holds a lease on, hard links, and modification times from 1901 to 2446.
- A full disk on the server, stood in for by having its writes, syncs and renames fail with ENOSPC, in 21 runs. Each send completed or got `down`, sending again finished it, and the tree was right after a kill and a restart.
- A backup made as README.md says, one without its packs, and one without its store. A data folder, a source and a destination that are reached through links. Odd team names and token lists.
- A file of exactly 16 GiB, there and back, and one a byte larger. Nine submissions of 240,000 files, and then 40 teams sending that many at once. All were complete in 282 s, and the server peaked at 2 GiB.
- Listings whose paths and targets spell `..` and `/` with the escapes for bytes that aren't UTF-8. None led out of the tree.
- Resuming with the same content twice, the largest listings on a slow link, and what a team can do once it has filled its quota.

I didn't try a disk that ignores case, or one that's really full.

### Bugs
**1. A resumed send uploads parcels whose bytes the server already has.**
- Input: a folder with README, a 200 MiB public/demo.mp4 of random bytes, and a copy of it at dist/demo.mp4, as a web build makes. Cut the connections once `send` has uploaded 250 MiB. By then data/packs holds all 200 MiB of the video. Run `send` again, at 1 MiB/s.
- Right answer: `red/1 complete` in a few seconds. README.md says "Run `send` again after an interruption… Parcels whose bytes the server already has aren't sent again."
- What it did: it uploaded 153 MiB, which took 154 s, and data/packs didn't grow by a byte. After the same interruption, adding a 2-byte file to the folder made the second `send` complete in 0.6 s, with 0.1 MiB uploaded.

**2. A folder of very many files can't be sent at all at the speed that NOTES.md says is enough.**
- Input: 240,000 files of about 100 bytes, with paths like node_modules/package-12/node_modules/lib1234/file49360.js, which is within the listing's limit. Run `send` through a proxy that passes on a steady 40 KB/s, and has only a 32 KiB receive buffer. So this isn't the tunnel's bug above.
- Right answer: `red/1 complete` in the end, or at least progress that the next `send` keeps. NOTES.md gives a request 10 minutes, and concludes that the client "needs about 30 KB/s".
- What it did: the upload was cut off after 10 minutes, at 24 MB of the listing's 32 MB. `send` then printed `the session was reset, or its peer didn't read anything for too long`, and exited with 3. `list` was empty, so there was nothing to resume. At 80 KB/s the same listing was taken, after 406 s.

### For the owner to decide
I saw each of these. None breaks a written rule, but each could hurt a user.
1. **One send of too many small files can leave a team unable ever to complete a submission.** With `--quota-mib 100`, send 3,000 source files of 1 KB beside a dataset of 1,500 files of 100 KB. 486 are named `no_room`, and the rest fill the quota. The obvious cure, `send --skip dataset`, is then refused as `over_quota`, since there's no room for its description, and so is a send after deleting the dataset. All of the source is stored, but no organizer can fetch it, even with `--only src`, until the operator restarts with a larger quota.
2. **A `--skip` that matches nothing gives no warning.** `send proj --skip proj/.env`, which is what a shell's completion gives, sends proj/.env and exits with 0. The only sign is that there's no `skipped` line, and nothing is ever deleted.
3. **Repairing from an old copy makes that copy the team's newest submission.** red/1 is damaged, and the team has since sent red/2. README.md says to repair "from any folder that has" the bytes. `send old --repair` does so, and also submits all of old as red/3, with the latest time. The client has no way to repair without submitting.
4. **A team can take about 60 times its quota of the server's disk.** With `--quota-mib 1`, a client of my own listed 14,000 files of 2 bytes, had every parcel divided by `FAIL`, and then sent each file alone. In 44 s that made 14,000 packs, and a data folder of 63 MiB. The disk and its inodes are shared by all teams.
5. **Files that are rewritten at the same size during a send cost about 17 times their bytes.** I rewrote 2,000 files of 20 KB once they were listed, and `send` uploaded 678 MB to name those 40 MB as `changed`. The answer is right.
