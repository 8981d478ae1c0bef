# Notes

## Rules that always hold
1. Every byte that I listed is in exactly one active parcel.
2. One file that's bad or doesn't fit is named, and never keeps my other files from being stored. They aren't blamed for it.
3. My submission is marked complete only when every entry that I listed has been verified, so never with a file set aside. A parcel counts as stored only if my own team has sent verified bytes for all of its pieces.
4. Organizers get exactly the tree that was listed, with its empty files and folders, its links and its executable bits, or else a precise list of what's missing. A finished tree of one folder has every entry that was listed in that folder, and no other.
5. What the server said it stored stays stored, through a crash, a later submission or an upgrade. Damage to a pack that's saved later doesn't spoil my complete submission, unless that pack is a repair.
6. No other team can see or change my submission.
7. A repair puts back only verified bytes, and changes no tree and nothing of another team's.
8. No link in a fetched tree leads out of it, even by way of other links, and a fetch never writes through a link.
9. Nothing that I skip reaches the server, neither its name nor its bytes, except as a link's target.
10. A file that I move once during the listing, to a new path in my folder that isn't skipped, is sent or named.
11. A team goes over its quota by one description and 4 KiB at most, and never by a file's bytes.

## Other rules
A block is up to 256 KiB of a file, and a pack is a file in data/packs in which the server keeps blocks.

### Listing a folder
- A link is sent without being followed, even if its target is missing or skipped. No permission travels but the owner's executable bit, and nor do times.
- A changed target or executable bit makes a different listing, even if the link is unsafe or the file is set aside. One that changes after it's listed arrives as it was listed.
- A path may have 4,096 bytes, a link's target 4,095, and a file 16 GiB. In a path or a target, a byte that isn't UTF-8 counts as four. An entry that's over a limit, or is a pipe or a device, is named as `unsupported`, and the client doesn't look inside it.
- A listing may take 32 MiB, counting its path and 64 bytes for each piece, and the target of each link, safe or not. That's also the size of its description.
- What's skipped isn't opened, listed or repaired. Skipping takes nothing out of an earlier submission.
- A file whose size or modification time changes while it's being listed is reported whole as `changed`. A write that leaves both as they were, as one through a memory map may, is noticed only in the parcels that have to be sent.
- An entry that appears in a folder after that folder was listed is named as `changed`, and so is one that has become another kind of entry. A new folder is listed, and each file or link in it is named. A folder that can't be read again is named in place of its contents.

### Sending
- Every submission is kept, with the time at which it became complete, and the organizers choose among them.
- Sending the same folder again begins a new submission only if that one would have fewer files set aside. Otherwise each parcel whose pieces the team has all sent counts as stored, even one that was blocked, and if that completes the submission, its time is that of this listing.
- A parcel is never divided inside a file. So if one block of a large file has changed, all of that file's bytes in the same parcel, up to about 4 MiB, are reported as `changed`.
- A token that's listed for both a team and an organizer has only the team's rights.
- A team's or an organizer's `SUBMIT`, `LIST`, `PLAN`, `STATUS`, `CHECK` and `REPAIR` requests take turns, and one that has waited 90 s is refused as `busy`.
- A request has to arrive within 10 minutes, and not pause for a minute on the way. The client sends four parcels at once. A listing is one request, and nothing of it is kept if it's cut off, so it needs its size divided by 600 s. It takes about 75 bytes and the path for each file, and 65 for each block after the first. A byte that's percent-encoded takes three, so the longest possible listing needs about 170 KB/s.
- The client gives up on a silent server after about 12 minutes if it's sending a listing, a parcel, a check or a repair, or waiting for the reply to begin. That's the request's 10 minutes and 2 more, counted from the last byte that it could send. Otherwise it gives up after 2 minutes.

### The quota
- A listing needs room for its description and 4 KiB, and for its blocks that the team hasn't stored yet, as often as they're listed.
- The allowance: if the team's newest submission has files set aside, a listing that's taken whole needs no room for its description or the 4 KiB. The same listing again may get it, and so may one that can't complete. A team that it takes over its quota can still finish that submission.
- If a listing doesn't fit, files are set aside in three steps, and none is put back. The description of one that's set aside counts as one piece, and on a tie the later one in the sorted listing goes first.
  1. Each file that's larger than the whole quota goes.
  2. Until the listing fits, the file with the most unstored bytes goes. If it doesn't fit without any of those, it's refused as `over_quota`.
  3. Until the files that remain total no more than the whole quota, the largest goes.
- A team may have 10,000 submissions. Whatever would begin one more is refused as `over_quota`.

### Damage and repairs
- A block is lost if its pack is missing or too short, has other bytes there, or gives a read error. If the server may not open the pack, or is short of files, the reply is `down`. A fetch names only the first file that has a lost block, and the log names the pack.
- `send --repair` repairs before it submits. So it restores the blocks of files that are set aside too, and even if the listing is then refused.
- If a file changes or can't be read when its block is to be restored, the client names it, restores and sends the rest, and exits with 3.
- A repair leaves the damaged pack where it is, since its other blocks may still be in use. A crash while a parcel or a repair is being saved may leave an unused pack, which isn't counted or removed.

### Fetching
- `fetch` never overwrites a tree. Two folders with the same last name get the same name as trees, so the second needs another `--into`.
- `fetch` fails, and leaves a folder that ends in `.partial`, if the organizer's disk can't hold one of the tree's names, links or executable bits, or takes two names for one. So it does if a server sends an unsafe link, an entry below a link, or with `--only` an entry that isn't inside the folder, even the folder's own row.
- With `--only`, the rule for unsafe links is applied with that folder as the top. So a link that climbs out of it stops the fetch even if it comes back in, as `web/a -> ../web/b` does.
- `--only` takes a folder's own path, and not one by way of a link. One that's over a path's 4,096 bytes is a bad option, and in `FETCH` it's `malformed`. A last name that's too long for the disk once `@`, the usual name and `.partial` are added can only be fetched as part of a larger tree.
