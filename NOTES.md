# Notes

## Rules that always hold
1. Every byte that I listed is in exactly one active parcel.
2. My empty files and folders arrive too.
3. One bad file never keeps my other files from being stored, and they aren't blamed for it.
4. My submission is marked complete only when every entry that I listed has been verified.
5. Organizers get exactly the tree that was listed, or a precise list of what's missing.
6. What the server said it stored stays stored, through a crash, a later submission or an upgrade. Damage to a pack that's saved later doesn't spoil my complete submission, unless that pack is a repair.
7. No other team can see or change my submission.
8. A file that doesn't fit is named, and never keeps the files that do from being stored.
9. A submission with a file set aside is never complete.
10. A repair puts back only verified bytes, and changes no tree and nothing of another team's.
11. No link in a fetched tree leads out of it, even by way of other links, and a fetch never writes through a link.
12. Links and executable bits arrive as they were listed, or the submission isn't complete.
13. Nothing that I skip reaches the server, neither its name nor its bytes, except as a link's target.
14. A finished tree of one folder has every entry that was listed in that folder, and no other.
15. A file that I move once during the listing, to a new path in my folder that isn't skipped, is sent or named.
16. A team goes over its quota by one description and 4 KiB at most, and never by a file's bytes.
17. A parcel counts as stored only if my own team has sent verified bytes for all of its pieces.

## Other rules
- A file that its owner may run is fetched with mode 755, less the umask. No other permission travels, and nor do times.
- A link is sent without being followed, and is fetched with exactly its target, whether or not anything is there.
- A link is unsafe if its target begins with `/`, contains `/./`, has `..` after an ordinary name, or climbs above the top of the folder. The server names it `unsafe_link` and stores the rest, and the submission stays incomplete.
- A changed target or executable bit makes a different listing, even if the link is unsafe or the file is set aside. One that changes after it's listed arrives as it was listed.
- A pipe or a device is reported as `unsupported`, and keeps the submission incomplete until the team removes or skips it.
- `--skip` leaves out what matches, with all that's inside it. That isn't opened, listed or repaired, but a link to it is still sent. It takes nothing out of an earlier submission.
- Every submission is kept, with the time at which it became complete, and the organizers choose among them.
- A path may have 4,096 bytes, a link's target 4,095, and a file 16 GiB. In a path or a target, a byte that isn't UTF-8 counts as four. The client reports an entry that's over a limit as `unsupported`, and doesn't look inside it.
- A listing may take 32 MiB, counting its path and 64 bytes for each piece, and the target of each link, safe or not. That's about 250,000 files with typical paths. A larger one is refused whole.
- A file whose size or modification time changes while it's being listed is reported whole as `changed`. A write that leaves both as they were, as one through a memory map may, is noticed only in the parcels that have to be sent.
- An entry that appears in a folder after that folder was listed is named as `changed`, and so is one that has become another kind of entry. A new folder is listed, and each file or link in it is named. A folder that can't be looked at a second time is named in place of all that's inside it.
- A parcel is never divided inside a file. So if one block of a large file has changed, all of that file's bytes in the same parcel, up to about 4 MiB, are reported as `changed`.
- A team's or an organizer's `SUBMIT`, `LIST`, `PLAN`, `STATUS`, `CHECK` and `REPAIR` requests take turns, and one that has waited 90 s is refused as `busy`.
- A request has to arrive within 10 minutes, and not pause for a minute on the way. The client sends four parcels at once, so it needs about 30 KB/s.
- A listing is one request too, and nothing of it is kept if it's cut off. So one of over 18 MB needs more than 30 KB/s: its size divided by 600 s. It takes about 75 bytes and the path for each file, and 65 for each block after the first. One of 240,000 files with typical paths is 32 MB, so it needs about 55 KB/s, and fails at 40. A byte that's percent-encoded takes three, so the longest possible listing needs about 170 KB/s.
- The client gives up on a silent server, and exits with 3, after about 12 minutes if it's sending a listing, a parcel, a check or a repair, or waiting for the reply to begin. That's the request's 10 minutes and 2 more, counted from the last byte that it could send. Otherwise it gives up after 2 minutes.
- A listing needs room for its description and 4 KiB, and for its blocks that the team hasn't stored yet, as often as they're listed. Each block is then stored and counted once.
- If a team's newest submission has files set aside, a listing needs no room for its description or the 4 KiB. It's taken whole if its unstored bytes all fit and its tree is no larger than the quota, even if it's the same listing again, or one that can't complete. A team that's over its quota can finish its newest submission, but can't begin another.
- A file that's larger than the whole quota is set aside as `no_room` before any other.
- If a listing still doesn't fit, files are set aside until it does. The one with the most unstored bytes goes first, and on a tie the later one in the sorted listing. Its description then counts as one piece. A listing that wouldn't fit without any of the files that have unstored bytes is refused as `over_quota`.
- If the files that remain total more than the whole quota, more are set aside until they don't: largest first, with ties as above.
- A file that's set aside isn't put back, even if a later step frees room for it.
- A team may have 10,000 submissions. Whatever would begin one more is refused as `over_quota`.
- Sending the same folder again begins a new submission only if that one would have fewer files set aside. Otherwise each parcel whose pieces the team has all sent counts as stored, even one that was blocked, and if that completes the submission, its time is that of this listing.
- Nothing is ever deleted, so old submissions count toward the quota. The operator can raise it at a restart.
- A crash while a parcel or a repair is being saved may leave an unused file in data/packs. It isn't counted or removed.
- A block is lost if its pack is missing or too short, has other bytes there, or gives a read error. If the server may not open the pack, or is short of files, the reply is `down`. A fetch names only the first file that has a lost block, and the log names the pack.
- `send --repair` repairs before it submits. So it restores the blocks of files that are set aside too, and even if the listing is then refused.
- If a file changes or can't be read when its block is to be restored, the client names it, restores and sends the rest, and exits with 3.
- A repair leaves the damaged pack where it is, since its other blocks may still be in use.
- A token that's listed for both a team and an organizer has only the team's rights.
- `fetch` never overwrites a tree, and fails if the organizer's disk can't hold one of its names, links or executable bits, or takes two names for one. So it does if a server sends an unsafe link, or an entry below a link. It then leaves a folder that ends in `.partial`.
- With `--only`, the rule for unsafe links is applied with that folder as the top. So a link that climbs out of it stops the fetch even if it comes back in, as `web/a -> ../web/b` does. The fetch names the link, exits with 3 and makes no finished tree.
- `--only` takes a folder's own path, and not one by way of a link. One that's over a path's 4,096 bytes is a bad option, and in `FETCH` it's `malformed`.
- Two folders with the same last name get the same name as trees, so the second needs another `--into`. A last name that's too long for the disk once `@`, the usual name and `.partial` are added can only be fetched as part of a larger tree.
- `fetch --only` fails if a server sends an entry that isn't inside the folder, even the folder's own row, and leaves its `.partial` folder.
