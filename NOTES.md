# Notes

## Open questions
- **Should links arrive?** The spec speaks only of files and folders. A link, a pipe or a device is reported as `unsupported`, and keeps the submission incomplete until the team removes it. Dropping it silently would call a partial tree complete, and recreating it would let a team plant links on an organizer's machine.
- **Which submission counts?** The spec has no deadline. Every submission is kept, with the time at which it became complete, and the organizers choose.

## Rules that always hold
1. Every byte that I listed is in exactly one active parcel.
2. My empty files and folders arrive too.
3. One bad file never keeps my other files from being stored, and they aren't blamed for it.
4. My submission is marked complete only when every entry that I listed has been verified.
5. Organizers get exactly the tree that was listed, or a precise list of what's missing.
6. What the server said it stored stays stored, through a crash or a later submission.
7. No other team can see or change my submission.
