# Notes

## Open questions
- **May a file go in space that can't be protected?** The spec speaks of "protected" files, so there seem to be others. Here a file goes there only if the user asks, and it's then listed as unprotected.
- **What is a simulated drive?** Here it's a folder, POOL/LOCATION/NAME, with a declared capacity. Deleting the folder loses the drive.
- **What replaces a lost drive?** Here it's a drive with the same name, location and capacity. The spec only adds drives, so none can be retired, resized or moved.
- **Should `list` and `status` know what `check` has found?** Here `check` changes nothing, so a file that it reports as lost to rot is still listed as protected, and `status` exits with 0, until `rebuild` marks it. The alternative is for `check` to write that in the catalog.
- **Should `put` fail if a file is there already, but unprotected?** Here it names the file and exits with 0, even without `--allow-unprotected`. The alternative is to exit with 1.
- **May a drive be copied while a command is changing the pool?** Here such a copy can pass for ready if that command is then stopped, so run `check` after swapping one in. The alternative is to renew every drive's record for each 4 MiB that's written.
- **Can two halves of a pool that each went on alone be merged?** Here they're refused. The user has to `get` the files from one and `put` them in the other.

## Rules that must always hold
1. No parity group has two members at one location.
2. If I lose any one location, I get every protected file back, byte for byte, even if the power failed during an earlier command.
3. No drive is filled beyond its capacity, counting the program's own records.
4. Space and files that can't survive the loss of a location are reported, and never counted as safe.
5. Adding a drive keeps the groups that I have, and copies only what its plan lists.
6. I'm never handed a damaged photo as if it were whole.

## Other rules
- Names of locations and drives use a to z, digits, - and _, so that one place can't be spelled as two. For the same reason, a drive that's reached through a link isn't ready, and can't be added or rebuilt.
- A capacity is from 100 kB to 1 PB. Units are decimal, as on a drive's box, unless written as GiB and the like.
- A drive sets aside two 64ths of itself for the catalog and two 128ths for the journal, up to about 2 GiB in all. Drives of under 1 MB give more. So the smallest drive limits the number of files, at about 50 bytes and a name each.
- `add`, `put`, `remove` and `protect` need every drive to be ready. Otherwise `rebuild` has to come first, as it does after a crash while the drives' records were being saved, or during a `rebuild`.
- `status` and `list` read no blocks. Only `check` and `rebuild` look for rot.
- Commands that only read do without a drive that gives errors, and don't count one that fails to open as ready. The others stop, so remove its folder to have `rebuild` replace it.
- A file that `rebuild` can't recover is listed as damaged. If a lost drive is put back before anything more is stored, another `rebuild` can still recover it.
- A drive that turns up after `rebuild` has replaced it is stale if it's put back, even if no file has changed, so `rebuild` has to be run again.
- A copy of a drive that was made between commands may take its place. It's stale if an `add`, `put` or `rebuild` has begun its work since, or any other command has changed a block or the catalog.
- A drive whose folder has been renamed is ignored. One in another drive's folder, from another pool, or with a change that the others went on without, stops every command until it's moved. Such a change is noticed as far back as the drives remember, which takes 9 bytes a change of the room that the catalog leaves.
- `put` stores all of its files or none, under the last name in each argument's real path. It passes over files that the pool already has, though it still names any that are unprotected, and replaces changed ones only with `--replace`, which needs room for both versions.
- Only names and contents are stored: no times, permissions or empty folders. A link or a pipe inside a folder is reported and skipped, with exit code 1.
- `get` leaves alone a file that's already there. If that differs from the pool's, it says so, restores the rest and exits with 1. So it does for a file that it can't write, or that would be inside the pool's folder.
- If `add` is stopped after the drive has joined, `protect` finishes its copying.
