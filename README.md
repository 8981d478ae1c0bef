# Thousands of Tiny Files

This is a server that collects project folders from hackathon teams, and a client that sends them and fetches them. It's made for folders that have thousands of tiny files and a few huge ones.

The client first sends a *listing*, which has an *entry* for each file, link and folder. That begins a *submission*. The server then plans *parcels* of about 4 MiB, in which tiny files travel with their neighbors and huge files are split. A parcel that fails its check twice is halved, until the file that is changing or unreadable is alone. Organizers get the complete folder, or a list of what's missing.

## Collecting a folder
Run these commands from the top of this project. Build the two programs:

    stet build -o tmp/server
    stet build src/client/main.stet -o tmp/client

Give each team and organizer a token, and start the server. For more teams or organizers, put commas between the pairs.

    RED=$(openssl rand -hex 16) ANN=$(openssl rand -hex 16)
    TEAMS=red:$RED ORGANIZERS=ann:$ANN tmp/server --listen 127.0.0.1:7411 --data data &

Once it says that it's listening, the team red sends the folder src, and the organizer ann saves it as tmp/inbox/red-1:

    TOKEN=$RED tmp/client --server 127.0.0.1:7411 send src
    TOKEN=$ANN tmp/client --server 127.0.0.1:7411 list
    TOKEN=$ANN tmp/client --server 127.0.0.1:7411 status red/1
    TOKEN=$ANN tmp/client --server 127.0.0.1:7411 fetch red/1 --into tmp/inbox

The client exits with 1 if the submission is incomplete, 2 for a bad option, and 3 for any other failure. An incomplete submission is reported like this:

    red/1 incomplete 5264/5267
      no_room: demo.mp4
      unreadable: secrets/key.pem
      changed: logs/dev.log (bytes 0 to 811)

The counts are of *pieces*. A piece is a folder, a link, a small file, or 256 KiB of a large one. Run `send` again after an interruption, or after mending what was named. Parcels whose bytes the server already has aren't sent again.

## For teams
### Leaving things out
To leave something out, with all that's inside it, give `--skip` as often as you need. `send` prints a `skipped` line for each outermost entry that it left out.

    TOKEN=$RED tmp/client --server 127.0.0.1:7411 send . --skip .env --skip '*.log' --skip ./data

**What's sent can't be taken back, and a pattern that matches nothing gives no warning.**
- A `*` matches any run of characters within one name, even a leading dot. Every other character stands for itself, and a `/` at the end is dropped.
- A pattern with no `/` matches a name at any depth. So `--skip .env` skips .env everywhere, and `**` is a bad option.
- A pattern with a `/` matches a whole path from inside the folder that you send, and may begin with `./`. So write `send proj --skip ./.env`, and not `--skip proj/.env`. Any other empty name, `.` or `..` is a bad option.

### Links and executable files
A symbolic link arrives with its exact target. A file that its owner may run arrives with mode 755, less the umask.

A link that might lead out of the folder is named as an `unsafe_link`, and keeps the submission incomplete. That's one whose target begins with `/`, contains `/./`, has `..` after an ordinary name, or climbs above the top. A Python virtual environment usually has one, so skip it with `--skip .venv`, or make it with `python3 -m venv --copies .venv`.

### Folders that are still changing
Leave the folder alone while it's being sent. `send` reads every file to list it, and then looks through the folders once more. An entry that has appeared by the time the last file has been read, and is still there, is sent or named as `changed`, unless it's skipped.

An entry that appears later, or keeps moving, **may be left out of a complete submission.** So may a file or a link that's moved over one which has been read already, since that one may arrive as it was listed.

### Running out of room
Each team has a quota. Bytes that it sends again count only once, but no one submission may be larger than the quota. Each submission's *description*, which is the server's record of the listing, takes some room too.

Files that don't fit are set aside as `no_room`, and the rest are stored. To finish without them, skip or remove them and send again. If the new bytes of that folder all fit, it's taken whole, even if its description takes the team over its quota.

**Mend the other entries that were named before you send again.** A team that's over its quota can begin no other submission until the quota is raised, even if its last one can't complete.

### Repairing the server's copy
A plain `send` trusts the server's disk, and doesn't read back what's stored. If a fetch says that a file is damaged or missing on the server, its team can put the bytes back from any folder that has them:

    TOKEN=$RED tmp/client --server 127.0.0.1:7411 send src --repair

That mends every submission of the team that has those bytes. It takes none of the quota, and changes no id or time of completion. But the folder is sent too, so **repairing from an old copy makes that copy the team's newest submission.** Send your current folder again afterward.

## For organizers
### Fetching one folder
To fetch just one folder of a complete submission, give its whole path from the top. This saves what's inside red/1's folder named client as tmp/inbox/client@red-1:

    TOKEN=$ANN tmp/client --server 127.0.0.1:7411 fetch red/1 --only client --into tmp/inbox

No other file is read, so damage elsewhere doesn't stop it. The path isn't a pattern. It may begin with `./` and end with `/`, and any other empty name, `.` or `..` is a bad option.

If the path isn't a folder of the submission, `fetch` says so and saves nothing. If a link climbs out of the folder, as `web/logo -> ../art/logo.png` does, `fetch` names the link and doesn't finish. Then fetch a folder that's further up, or the whole submission.

### Running the server
Each team may store 32 GiB, which `--quota-mib` changes. Nothing is ever deleted, so old submissions count. To raise the quota, restart the server.

**Connections aren't encrypted,** so use a network that you trust, or a tunnel.

A send needs about 30 KB/s, and more if its listing is long. One of 240,000 files needs about 55 KB/s, and fails at 40. A listing of over about 250,000 files with typical paths is refused whole as `too_large`, whatever the quota, and about 100 GiB of files can be enough for that too.

To make a backup, stop the server and copy the whole data folder. **Don't rely on the backup tool that the log mentions,** since it leaves out data/packs, where the files' bytes are.

NOTES.md has the exact limits and the other rules, and PROTOCOL.md describes the protocol.

## What's proved and what's only tested
`stet prove --thorough` checks the proofs, and `stet test --thorough --scripts` runs the tests.

The proofs trust the storage library, the disk and SHA-256, and they don't rule out a crash. Those that depend on what was saved earlier cover a data folder that this version began. Data folders from older versions are only tested.

| Subject | What's proved | What's only tested |
|-|-|-|
| Parcels | Every byte that the server takes from a listing is in exactly one parcel at a time, and so is each empty file and folder. Each planned parcel is within 260 KiB of the average, counting 4 KiB extra for each piece. | A new submission is saved with the planned parcels. Every proper listing is accepted. |
| Completion | A parcel counts as stored only if its own team has sent bytes that match the listing. A submission is complete exactly when all its parcels are stored, and no entry was faulty, unsafe or set aside. | What the server has confirmed survives races, crashes and power failures. |
| Bad files | A parcel's second failure divides it, unless it holds just one entry, and changes no other parcel. The server finds exactly the entries and bytes that are missing, each with its reason. | Repeated division ends with just the bad files named. |
| Sending again | No listing, stored parcel or complete submission is ever changed or removed. Once a listing is accepted, each parcel whose bytes the team has all sent is stored. | Only the same listing resumes a submission. The client sends no stored parcel. |
| The quota | A listing isn't refused for want of room if its description fits, unless the team has 10,000 submissions. A new submission has nothing set aside if all its bytes fit too. Its new bytes always fit in what the team has left, and so does its description, unless the last submission had files set aside. | The right files are set aside. What a team has used is counted correctly, so it goes over by one description at most. |
| Repairs | A repair puts back only bytes that match their checksums. It changes no listing, id or time, and takes none of the quota. | The lost bytes are found. |
| Links | Whatever a server sends, `fetch` makes no link that's unsafe at the path that it's given. In a model of a file system, safe links never lead out of their folder, even by way of one another. | That path starts at the top of the saved folder. `fetch` never writes through a link. Targets and executable bits arrive as they were. |
| Skipping | The client lists no entry that a pattern matches, and opens only listed files when the server asks for bytes. | Patterns match the right paths, and what's inside a skipped folder is left out too. |
| Fetching | The server finds exactly the listed pieces of the submission, or of the one folder. | The saved folder has those entries and no others. The client trusts the server to leave nothing out. |
| Access | A submission is read only for its team or an organizer, and changed only for its team. What the server looks up for a team's list, status or fetch doesn't depend on any other team. | A token is matched to the right caller. The replies themselves don't depend on other teams, though a team can notice that the server is slow or full. No caller can take all the connections. |

Two things are checked on every call. The server refuses to save a change that would leave a gap between parcels, alter a listing, undo what's stored or complete a submission early. And both programs check a file's bytes against their checksums as it's fetched.

Everything else is only tested, including reading requests, writing replies and the rest of the client. The tests run both programs on simulated machines, with random folders and faults. The scripts in test/ run the built programs at the largest sizes. slow/tunnel.py tries slow lines in real time, and has to be run by hand, since it takes 18 minutes.
