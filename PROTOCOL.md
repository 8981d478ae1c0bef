# The protocol

A request is one line of words, with one space between them. Some are followed by more lines or by bytes. A reply begins with `OK` or `ERR`. Where it has *rows*, each follows on its own line, and then `END`.

## Terms
- A **path** is UTF-8, relative to the submitted folder, and has no empty name, `.`, `..` or NUL. Paths and team names are percent-encoded, as in `my%20notes/100%25.txt`.
- A link's **target** is encoded as a path is, and has 1 to 4,095 bytes and no NUL.
- A **block** is 256 KiB of a file, or what's left at its end. A **digest** is a block's SHA-256, in hex.
- A **piece** is a block, an empty file, a link or a folder. The server sorts a listing so that each folder is followed by its contents, and numbers the pieces from 0.
- A **parcel** is a run of pieces, and is named by its **span**: `600-1200` is pieces 600 to 1199.
- A submission's **id** is its team and its number, as in `red/1`.

## Signing in
`HELLO token` has to come first. The reply is `OK team name` or `OK organizer name`. A team can read and change only its own submissions. An organizer can read all of them, and change none. Each team or organizer may have 64 connections open, and one more gets `ERR busy`.

## Listing a folder
`SUBMIT count` is followed by that many entries, in any order, and the reply is `OK id`. Every entry's parent has to be listed as a folder. A folder's, a file's or a link's path may have 4,096 bytes, and that of an entry which couldn't be listed 8,193.

    folder path
    file path size digest…          a digest for each block, so none for an empty file
    executable path size digest…    a file that its owner may run
    link path target                a symbolic link
    unreadable path                 it's there, but couldn't be listed. So too: changed, unsupported

A link is unsafe if its target begins with `/`, contains `/./`, has `..` after an ordinary name, or climbs above the top of the submitted folder. Such a link has no piece, and counts as an entry that couldn't be listed, with the reason `unsafe_link`. A client can't give that reason.

If the listing doesn't fit in the team's quota, the server sets files aside, as NOTES.md describes. Such a file has no pieces, and counts as an entry that couldn't be listed, with the reason `no_room`. A client can't give that reason. If the team's newest submission has such files, a listing whose unstored bytes all fit needs no room for its description.

A listing that's the same as the team's newest gets the same id, which is how to resume, unless fewer files would now be set aside. Any other begins a new submission, and the older ones take no more parcels. Either way, each parcel becomes `stored` if the team has sent all of its pieces before, in whichever parcels.

## Sending parcels
`PUT id span length` is followed by that many bytes, which are those of the parcel's pieces, one after another. Parcels may be sent in any order, on any number of connections. A client that can't read a parcel's bytes sends `FAIL id span unreadable`, and one that sees that a file has gone, or that its size has changed, sends `FAIL id span changed`. `FAIL` also takes `unsupported`. Each counts as a failed check. A lost connection doesn't count.

| Reply | Meaning |
|-|-|
| `OK stored` | The parcel has passed its check, and is on disk. |
| `OK retry` | It failed its check. Read it again, and send it again. |
| `OK divided span span` | It has failed twice, and these two parcels have taken its place. |
| `OK blocked` | It has failed twice or more, and holds only one entry, which is to blame. It's still stored if it ever passes. |

## Reading
| Request | Rows |
|-|-|
| `LIST` | `id complete time`, or `id incomplete verified/total`, which counts pieces |
| `PLAN id` | `span progress`, for each active parcel. The progress is `waiting`, `retry`, `blocked` or `stored` |
| `PARCEL id span` | `kind path offset length digest`, for each piece. The kind is `file`, `executable` or `folder`. A link's row is `link path target` |
| `STATUS id` | `reason path offset length`, for each stretch of an entry that isn't stored. The reason is `waiting`, `changed`, `unreadable`, `unsupported`, `unsafe_link` or `no_room`. The `OK` line ends as a row of `LIST` does |
| `FETCH id` | Every piece of a complete submission, as for `PARCEL`, with its bytes right after its line. If the server can't read one, the reply ends with `ERR lost` or `ERR down`. Rows are sent in batches, so that may come before earlier rows, which are then never sent, and even in place of `OK` |
| `FETCH id path` | The same, for just the pieces inside that folder, with their paths as listed and without the folder's own row. No other file's bytes are read |

## Repairing
These two requests are a team's, and are about its blocks, in whichever submissions have them. Each is followed by `count` pieces, in lines like the rows of `PARCEL`. They may be as many as a parcel holds: 4 MiB and 260 KiB, counting 4 KiB extra for each.

`CHECK count` has the server read those blocks back. Its rows are a piece for each one whose stored copy is damaged or gone.

`REPAIR count` has the pieces' bytes after its last line, as `PUT` does. The server restores the blocks that `CHECK` would name, and ignores any that's sound or was never stored. The reply is `OK n`, where n is how many it restored.

## Errors
A refused request changes nothing. The server closes the connection after those marked *, and after a `HELLO` that fails.

| `ERR` | Meaning |
|-|-|
| `malformed` * | The line isn't a request, or the path in a `FETCH` isn't a proper one of at most 4,096 bytes. |
| `bad_entry n` * | Line n of the listing isn't an entry, or that of a check or a repair isn't a piece. |
| `too_large` * | A line, a listing, a parcel, a check or a repair is over its limit. |
| `busy` * | Try again later. |
| `down` * | The server can't use its disk. Unlike with the others, a change may have been saved. |
| `denied` | The token is wrong, or its owner may not do this. |
| `duplicate path`, `orphan path` | The path is listed twice, or its parent isn't a listed folder. |
| `no_submission`, `no_parcel` | There's no such submission, or no active parcel with that span. |
| `incomplete` | The submission can't be fetched yet. `STATUS` says why. |
| `no_folder` | The submission is complete, but doesn't list that path as a folder. |
| `lost path` | A block of this file is damaged or missing on the server's disk. Its team can repair it. |
| `mismatch` | A repair's bytes aren't those of its pieces. |
| `superseded` | The team has sent a newer listing. |
| `over_quota` | The listing wouldn't fit in the team's quota, even with every file that has unstored bytes set aside. Or the team has 10,000 submissions already. |
