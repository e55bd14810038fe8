# Notes

## Open questions
- **Should rot in a damaged file's block mark a drive when a whole file shares its row?** The ticket says that such blocks mark none. But the whole file couldn't then survive a lost location, so here rules 2 and 4 win: that block's drive is marked, or the parity's if `check` can't tell which has changed.
- **Is a block that can't be read a bad block?** Here it is, so a ready drive that gives a read error during `check` becomes faulty, even if a loose cable caused it.

## Rules that must always hold
1. No parity group has two members at one location.
2. If I lose any one location, I get every protected file back, byte for byte, even if the power failed during an earlier command.
3. No drive is filled beyond its capacity, counting the program's own records.
4. Space and files that can't survive the loss of a location are reported, and never counted as safe.
5. Adding a drive keeps the groups that I have, and copies only what its plan lists.
6. I'm never handed a damaged photo as if it were whole.
7. A file whose blocks or parity `check` has found rotten isn't called protected again until the pool is rebuilt.
8. Running `check`, even one that's stopped part way, never costs me a file that I could have restored before it.
9. If `put` exits with 0 without `--allow-unprotected`, every file that I gave it is listed as protected.

## Other rules
- Names of locations and drives use a to z, digits, - and _, so that one place can't be spelled as two. For the same reason, a drive that's reached through a link isn't ready, and can't be added or rebuilt.
- A capacity is from 100 kB to 1 PB. Units are decimal, as on a drive's box, unless written as GiB and the like.
- A drive sets aside two 64ths of itself for the catalog and two 128ths for the journal, up to about 2 GiB in all. Drives of under 1 MB give more. So the smallest drive limits the number of files, at about 50 bytes and a name each.
- `add`, `put`, `remove` and `protect` need every drive to be ready. Otherwise `rebuild` has to come first, as it does after a crash while the drives' records were being saved, or during a `rebuild`.
- `status` and `list` read no blocks. Only `check` and `rebuild` look for rot.
- A ready drive on which `check` finds a bad block, of a file or of parity, is faulty until a `rebuild` finishes. It counts as any drive that isn't ready, but its good blocks are still read, and `rebuild` mends it in place. It's shown as missing while it's away. Only a later `check` says "home/a is faulty."
- `check` marks only ready drives, so one that's stale just for a while, as when its record can't be read, needs another `check` afterward. It blames parity only where it knows the rest of the row, so not beside a free block on a drive that's away or stale. A free block that has rotted counts against its row's parity.
- Being away or half written marks no drive, though a file's own block that has rotted in a half-written row does. The blocks of a file that's listed as damaged mark none, unless they endanger a whole file.
- `check` records its marks when it has read everything, and before it reports. Each goes on every drive that's up to date, so a copy that takes a faulty drive's place is faulty too. If a drive won't take a mark, `check` says so, carries on and exits with 1. With nothing new to mark, it writes nothing.
- `check` and the commands that only read do without a drive that gives errors, and don't count one that fails to open as ready. The others stop, so remove its folder to have `rebuild` replace it.
- A lost drive is replaced by one of the same name, location and capacity. None can be retired, resized or moved.
- A file that `rebuild` can't recover is listed as damaged. If a lost drive is put back before anything more is stored, another `rebuild` can still recover it.
- A drive that turns up after `rebuild` has replaced it is stale if it's put back, even if no file has changed, so `rebuild` has to be run again.
- A copy of a drive that was made between commands may take its place. It's stale if an `add`, `put` or `rebuild` has begun its work since, or any other command has changed a block or the catalog.
- A drive whose folder has been renamed is ignored. One in another drive's folder, from another pool, or with a change that the others went on without, stops every command until it's moved. Such a change is noticed as far back as the drives remember, which takes 9 bytes a change of the room that the catalog leaves.
- `put` stores all of its files or none, under the last name in each argument's real path. It passes over files that the pool already has, though it still names any that are unprotected, and replaces changed ones only with `--replace`, which needs room for both versions.
- Without `--allow-unprotected`, `put` stores nothing if any new file, even an empty one, would be unprotected. If some were there already, unprotected, it stores the others, suggests `protect` or another drive on standard error, and exits with 1.
- Only names and contents are stored: no times, permissions or empty folders. A link or a pipe inside a folder is reported and skipped, with exit code 1.
- `get` leaves alone a file that's already there. If that differs from the pool's, it says so, restores the rest and exits with 1. So it does for a file that it can't write, or that would be inside the pool's folder.
- If `add` is stopped after the drive has joined, `protect` finishes its copying.
