# Thousands of Tiny Files

A TCP server that takes folders from hackathon teams, and a client for it. From a folder's listing, the server plans parcels of about 4 MiB. Tiny files travel with their neighbors, up to about a thousand at a time, and huge files are split. A parcel that fails its check twice is halved, until the file that is changing or unreadable is alone. Organizers get the complete tree, or a list of what's missing.

## Running it
Build the two programs:

    stet build -o tmp/server
    stet build src/client/main.stet -o tmp/client

Give each team and organizer a token, and start the server:

    RED=$(openssl rand -hex 16) ANN=$(openssl rand -hex 16)
    TEAMS=red:$RED ORGANIZERS=ann:$ANN tmp/server --listen 127.0.0.1:7411 --data data &

Once it says that it's listening, a team sends a folder, and an organizer collects it:

    TOKEN=$RED tmp/client --server 127.0.0.1:7411 send src
    TOKEN=$ANN tmp/client --server 127.0.0.1:7411 list
    TOKEN=$ANN tmp/client --server 127.0.0.1:7411 status red/1
    TOKEN=$ANN tmp/client --server 127.0.0.1:7411 fetch red/1 --into tmp/inbox

If a submission is incomplete, the client says why, and exits with 1. The counts are of pieces: a folder, a small file, or 256 KiB of a large one.

    red/1 incomplete 5264/5266
      unreadable: secrets/key.pem
      changed: logs/dev.log (bytes 0 to 811)

Run `send` again after an interruption, or after fixing a file. Parcels whose bytes the server already has aren't sent again.

For more teams, put commas between the pairs. Each may store 32 GiB, which `--quota-mib` changes. Connections aren't encrypted, so use a network that you trust, or a tunnel. To make a backup, stop the server and copy the whole data folder. The store's own backup tool, which the log mentions, doesn't know about data/packs, where the files' bytes are.

PROTOCOL.md describes the protocol, and NOTES.md has the limits and the open questions.

## What's proved
- A file's pieces run from its first byte to its last, with no gap or overlap. Each folder and empty file gets a piece too.
- The planner puts every piece that it's given in exactly one parcel, and dividing a parcel keeps that so.
- Each planned parcel is within 260 KiB of the average, counting 4 KiB extra for each piece.
- A parcel's second failure divides it, unless it holds just one entry. Only such a parcel becomes blocked. A failure never stores anything, or takes back what's stored.
- A parcel passes its check exactly when its length is right and each piece matches its digest. An upload saves only bytes that have passed, and bytes that are read back from a pack are checked again on every call.
- The access checks let a team see and change just its own submissions, and let an organizer see all and change none.

These are about single functions. That each request calls them with the right pieces and the right caller is only tested.

## What's checked as it runs
A change to the store isn't saved if it would leave a gap or an overlap between parcels, alter a listing, undo a stored parcel or a complete submission, or mark a submission complete while it has an unstored parcel or an entry that couldn't be listed.

## What's only tested
Everything else. That includes sorting a listing, the protocol, the client, the list of what's missing, reusing stored bytes, the quota, that repeated division ends with just the bad files blocked, and that confirmed parcels survive races, crashes and power failures. test/run.py runs the built programs on a real tree, with many teams at once, and with the largest listings.
