# Thousands of Tiny Files

A TCP server that takes folders from hackathon teams, and a client for it. From a folder's listing, the server plans parcels of about 4 MiB. Tiny files travel with their neighbors, up to about a thousand at a time, and huge files are split. A parcel that fails its check twice is halved, until the file that is changing or unreadable is alone. Organizers get the complete tree, or a list of what's missing.

## Running it
Build the two programs:

    stet build -o tmp/server
    stet build src/client/main.stet -o tmp/client

Give each team and organizer a token, and start the server:

    RED=$(openssl rand -hex 16) ANN=$(openssl rand -hex 16)
    TEAMS=red:$RED ORGANIZERS=ann:$ANN tmp/server --listen 127.0.0.1:7411 --data data &

Once it says that it's listening, a team sends a folder, and an organizer collects it:

    TOKEN=$RED tmp/client --server 127.0.0.1:7411 send src
    TOKEN=$ANN tmp/client --server 127.0.0.1:7411 list
    TOKEN=$ANN tmp/client --server 127.0.0.1:7411 status red/1
    TOKEN=$ANN tmp/client --server 127.0.0.1:7411 fetch red/1 --into tmp/inbox

If a submission is incomplete, the client says why, and exits with 1. The counts are of pieces: a folder, a link, a small file, or 256 KiB of a large one.

    red/1 incomplete 5264/5267
      unreadable: secrets/key.pem
      no_room: demo.mp4
      changed: logs/dev.log (bytes 0 to 811)

Run `send` again after an interruption, or after fixing a file. Parcels whose bytes the server already has aren't sent again.

`send` begins by reading every file, to list it, and then looks through the folders once more. So an entry that has appeared by the time the last file has been read, and is still there, is sent or named as `changed`, unless it's skipped. That's the limit of what's noticed. An entry that appears later, or keeps moving, may be left out of a complete submission. So may a file or a link that's moved over another which has been read already, since that one may arrive as it was listed.

Symbolic links arrive with their exact targets, and a file that its owner may run arrives with mode 755, less the umask. A link that might lead out of the folder is named as an `unsafe_link`, and keeps the submission incomplete. That's one whose target begins with `/`, contains `/./`, has `..` after an ordinary name, or climbs above the top. A Python virtual environment's link to its interpreter usually is one. So skip your environment, with `--skip .venv`, or make it with copies, by `python3 -m venv --copies .venv`.

To leave something out, with all that's inside it, give `--skip` as often as you need:

    TOKEN=$RED tmp/client --server 127.0.0.1:7411 send . --skip .env --skip '*.log' --skip ./data

A `*` matches any run of characters within one name, even a leading dot, and every other character stands for itself. A `/` at the end is dropped. Then a pattern with no `/` matches a name at any depth, and one with a `/` matches a whole path from the top, and may begin with `./`. The top is inside the folder that you send, so write `send proj --skip ./.env`, and not `--skip proj/.env`. A pattern that matches nothing gives no warning, and what's sent can't be taken back. A pattern that otherwise has an empty name, `.` or `..` is a bad option. So is one that has `**`: to skip .env everywhere, write just `--skip .env`. After the status, `send` prints a `skipped` line for each outermost entry that it left out.

To fetch just one folder of a complete submission, give its whole path from the top:

    TOKEN=$ANN tmp/client --server 127.0.0.1:7411 fetch red/1 --only apps/web --into tmp/inbox

What's inside it is saved as a tree of its own, tmp/inbox/web@red-1. No other file is read or sent, so damage elsewhere doesn't stop it. The path isn't a pattern. It may begin with `./` and end with `/`, and one that otherwise has an empty name, `.` or `..` is a bad option. If it isn't listed as a folder, `fetch` names it, saves nothing, and exits with 3. If a link in the folder climbs out of it, as `apps/web/logo -> ../art/logo.png` does, `fetch` names the link, makes no finished tree, and exits with 3. Then fetch a folder that's further up, or the whole submission.

A plain `send` trusts the server's disk, and doesn't read back what's stored. If a fetch says that a file is damaged or missing on the server, its team can put the bytes back from any folder that has them:

    TOKEN=$RED tmp/client --server 127.0.0.1:7411 send src --repair

That does what `send` does, and also restores each of the folder's blocks that the server has lost, for every submission of the team that has it. It takes none of the quota, and ids and completion times stay as they were. But the folder is sent too, so `send --repair` from an old copy makes that copy the team's newest submission. Send your current folder again afterward.

For more teams, put commas between the pairs. Each may store 32 GiB, which `--quota-mib` changes. A block counts once, however often it's sent, but no one tree may be larger than the quota. Files that don't fit are set aside as `no_room`, and the rest are stored. To finish without them, skip or remove them and send again. If all of that folder's new bytes fit, it's taken whole, even if its description takes the team over its quota. A team that's over can begin no other submission until the quota is raised. So mend the other entries that were named before you send again. Connections aren't encrypted, so use a network that you trust, or a tunnel. A send needs about 30 KB/s, and more if its listing is long: 240,000 files need about 55, and fail at 40. To make a backup, stop the server and copy the whole data folder. The store's own backup tool, which the log mentions, doesn't know about data/packs, where the files' bytes are.

PROTOCOL.md describes the protocol, and NOTES.md has the limits.

## What's proved
The proofs take the store, the disk and SHA-256 at their word. They're about calls that return, so they don't rule out a panic.

They cover a data folder that this version began. For one that an earlier version wrote, the rules under "Saved data" aren't proved, and nor are those that rest on them: that any active parcel is taken, which parcels a listing finds to be stored, what's named as missing, the two rules about a listing's unstored bytes, which pieces a folder has, and that what a team reads depends on no other team.

**Listings and plans**
- Sorting a listing keeps every entry. An accepted one has no path twice, and each entry comes after its folder. That every proper tree is accepted is only tested.
- A file's pieces run from its first byte to its last, with no gap or overlap. Each folder, safe link and empty file gets a piece too.
- Each planned parcel is within 260 KiB of the average, counting 4 KiB extra for each piece. That a new submission is saved with the planner's parcels is only tested.
- A new submission is saved with each entry of its listing: whole, or else as a file that's named `no_room` or a link that's named `unsafe_link`. That only the same listing resumes a submission, and when it begins a new one instead, are only tested.
- Once a listing is accepted, whether it begins a submission or resumes one, each parcel whose pieces the team has all sent is stored. That the client sends no stored parcel is only tested.

**Links, executable files and skipping**
- A link counts as unsafe exactly when its target breaks the rule above. Each unsafe link in a listing is named `unsafe_link` and gets no piece, so its submission is never complete.
- A listed link's piece has exactly its target, and a file's pieces are `executable` exactly when it was listed so. Reading those from the team's disk, and making them on the organizer's, are only tested.
- Whatever a server sends, each link that `fetch` makes is safe at the path that it's given. That this path starts at the top of the saved tree, which with `--only` is that folder, is only tested.
- No path down from the top leads out of a tree of safe links, however many of them it meets. That's proved of a model of how a file system looks up a path, in share/proofs/links.stet. That `fetch` puts nothing below a link, and never writes through one, is only tested.
- The client lists no entry that a pattern matches, and opens only listed files for a parcel or a repair, whatever the server asks for. Which paths a pattern matches, that what's inside a skipped folder is left out too, and that the rest is listed, are only tested.

**The quota**
- If the quota has room for a listing and all of its bytes, a new submission has nothing set aside.
- A listing isn't refused as `over_quota` if there's room for its description, unless the team has 10,000 submissions. But one whose description is over 32 MiB is refused whole as `too_large`, whatever the quota, and about 100 GiB of files can be enough for that.
- No new submission's tree is larger than the quota, and none is numbered above 10,000.
- If a team's newest submission has files set aside, a listing whose unstored bytes all fit and whose tree is no larger than the quota isn't refused as `over_quota`, unless the team has 10,000 submissions. If it begins a new submission, that has nothing set aside.
- A new submission's unstored bytes fit in what its team has left of the quota. So do its description and 4 KiB, unless the team's newest submission had files set aside.
- Which files are set aside, and that the others are kept, are only tested. So is the count of what a team has used, and with it that a team goes over by one description and 4 KiB at most.

**Saved data.** These hold of an empty store, and every change keeps them so, including any that's added later. They're defined in src/proofs/state.stet. A block is up to 256 KiB of a file, and a pack is a file in which the server keeps blocks.
- Every listed piece is in exactly one active parcel.
- A listing's pieces are sorted so that each folder is followed by all that's inside it.
- A submission is complete exactly when all of its parcels are stored, and it has no entry that couldn't be listed, is an unsafe link or was set aside.
- Each piece of a stored parcel has a record of where its team's bytes with that digest and length are.
- No listing, stored parcel or complete submission is changed or removed, and no such record is removed.
- Such a record is changed only by a repair, which is a change that adds no record and alters no other table. So a repair changes no tree, id or time, and takes none of the quota.

**Verified bytes**
- A parcel passes its check exactly when its length is right and each piece matches its digest.
- An upload is recorded only once its bytes have passed the check against that parcel's own pieces, and its pack has been saved. Each record that it writes points to that piece's bytes in the pack. `SUBMIT` and a failure write no such records.
- A repair's records, too, point to bytes in a saved pack that match their digests. It changes the records of just the blocks that it found to be lost. Finding them is only tested.
- A request removes only a pack that it has just saved, and only once the store has said that it didn't use it. That packs' random names never collide is assumed.

**Bad files**
- A parcel's second failure divides it, unless it holds just one entry. Only such a parcel becomes blocked. A failure never stores anything, takes back what's stored or changes another parcel, and bytes that pass never count as one.
- The store takes any active parcel of a team's newest submission, whatever has become of the others. It has to be offered just the blocks that the team hasn't stored yet. That an upload offers those, and that repeated division ends with just the bad files blocked, are only tested.
- The list of what's missing names exactly the entries that couldn't be listed, are unsafe links or were set aside, and the entries and bytes in parcels that aren't stored, each with its reason. It's empty exactly when the submission is complete. Its order, and that no byte is named twice, are only tested.

**Fetching**
- The store finds exactly the pieces that were asked for: all that were listed, or those inside the folder. Each batch of them that the server reads is as listed, and in order.
- It refuses with `no_submission`, then `incomplete`, then `no_folder`, each exactly when that's so.
- When the client takes the folder off the front of a path, it refuses one that isn't inside the folder, and changes nothing else about the piece.
- That the saved tree has every one of those entries and no other is only tested. So are its name, and that no other file's bytes are read. The client trusts the server to leave nothing out.

**Access**
- Each request reads a submission only for its team or an organizer, and changes it only for its team. Only a team itself can check or repair its blocks. `LIST` finds all that the caller may see, and no others. Who is calling is whoever the connection's token was found to belong to, and finding that is only tested.
- What the store gives a team for `LIST`, `PLAN`, `PARCEL`, `STATUS`, `FETCH` and `CHECK`, refusals included, depends only on that team's own rows, and no other team's request changes those. That the same goes for the replies as they're sent, and for those to `SUBMIT`, `PUT`, `FAIL` and `REPAIR`, is only tested. Teams share the server, so they can notice that it's slow, busy or out of disk.
- `LIST`, `PLAN`, `STATUS` and `CHECK` wait for their caller's turn before their rows are read or sent, and so does a repair before it's recorded. That each caller gets one turn at a time, and at most 64 connections, is only tested.

## What's checked as it runs
- A change to the store isn't saved if it would leave a gap or an overlap between parcels, alter a listing, undo a stored parcel or a complete submission, or mark a submission complete while it has an unstored parcel or an entry that couldn't be listed. That these checks never refuse a fair change is only tested.
- Bytes that are read back from a pack are checked against their digest on every call, by the server and again by the client.

## What's only tested
Everything else. That includes reading requests and writing replies, the rest of the client, that the packs hold each block once, and that confirmed parcels and repairs survive races, crashes and power failures.

- src/state.tests sends drawn trees, with folders and with tiny, empty and large files that are good or bad, and compares the plan and the status with a plain model. It compares the files that are set aside with another, in src/quota_model.tests. It checks how far drawn listings take a team over its quota. It also searches drawn trees, whose names begin alike, for each of their folders.
- src/main.tests plays drawn requests from two teams, and checks that one is told the same as if it were alone.
- src/client/source.tests lists drawn trees that have bad entries, and adds and changes files while and after they're listed.
- src/client/main.tests plays drawn sends, damage and repairs. It also opens two data folders that earlier versions wrote, fetches from them, and finishes their interrupted submissions. It moves a file before each of a send's file operations, and sends through a simulated tunnel at 30 KB/s. A stand-in server sends it drawn links and entries below them, or falls silent.
- src/client/skipping.tests compares each short pattern with a plain model.
- test/run.py runs the built programs on a real tree, with many teams at once, with the largest listings, and with a caller who tries to take every connection. test/quota.py takes them to the most submissions, the most files set aside, the most parcels in a resume, and the largest description over a quota. test/working_project.py runs a fetched project, follows every short target on a real disk, and sends the most of the longest links. test/one_folder.py fetches single folders, from a real tree and from the largest listings.
- slow/tunnel.py sends through a slow tunnel and to a silent server, in real time. It takes 18 minutes, so the gate doesn't run it.
