# Notes

## Open questions
- **What should repair a pool that has a bad sector, and missing or stale drives at two other locations?** The ticket has those drives stop `replace`, and lets the sector stop `rebuild`. So only `get` works, until the drives are back or the files are in a new pool. A command that's killed between two drives' records can leave the others stale.
- **Should a retired drive that has gone on by itself always be refused?** The pool can't tell one that was used elsewhere from one that it was rebuilt on, while the drives that recorded a `replace` were away. So it's refused only in the cases under "Other rules", which cover the return of one location after a `rebuild`. If two return, and the `replace` had finished, the retired drive is ignored, along with what was stored meanwhile.

## Rules that must always hold
1. No parity group has two members at one location.
2. If I lose any one location, I get every protected file back, byte for byte, even if the power failed during an earlier command.
3. No drive is filled beyond its capacity, counting the program's own records.
4. Space and files that can't survive the loss of a location are reported, and never counted as safe.
5. Adding a drive keeps the groups that I have, and copies only what its plan lists.
6. I'm never handed a damaged photo as if it were whole.
7. A file whose blocks or parity `check` has found rotten isn't called protected again until `rebuild` or `replace` has mended it, or the faulty drive is replaced.
8. Running `check`, even one that's stopped part way, never costs me a file that I could have restored before it, or makes `replace` refuse.
9. If `put` exits with 0 without `--allow-unprotected`, every file that I gave it is listed as protected.
10. A `replace`, whether it's finished, refused or stopped part way, never costs me a file that I could have restored before it.
11. Once `replace` has replaced drives and exited with 0, every file that was protected or at risk survives the loss of any one location, without the old drives.
12. Every file that `put --into` stores is under FOLDER, and `get` and `remove` find it by that name.
13. `put` never passes over a photo in which it has met a bad block.
14. Putting back one location's old drives never costs me a protected file.

## Other rules
- Names of locations and drives use a to z, digits, - and _, so that one place can't be spelled as two. For the same reason, a drive that's reached through a link isn't ready, and can't be added or rebuilt.
- A capacity is from 100 kB to 1 PB. Units are decimal, as on a drive's box, unless written as GiB and the like.
- A drive sets aside two 64ths of itself for the catalog and two 128ths for the journal, up to about 2 GiB in all. Drives of under 1 MB give more. So the smallest drive limits the number of files, at about 50 bytes and a name each.
- Pools that earlier builds made still open, but those builds can't read a drive's record once this one has saved it.
- `add`, `put`, `remove` and `protect` need every drive to be ready. Otherwise `rebuild` has to come first, as it does after a crash while the drives' records were being saved, or during a `rebuild`.
- `status` and `list` read no blocks. Only `check`, `rebuild` and `replace` look for rot.
- A ready drive on which `check` finds a bad block, of a file or of parity, is faulty until a `rebuild` finishes, or `replace` mends or retires it. A block that gives a read error is a bad one, and the blocks around it are still read. A faulty drive counts as any drive that isn't ready, but its good blocks are still read, and `rebuild` mends it in place. It's shown as missing while it's away. Only a later `check` says "home/a is faulty."
- `check` marks only ready drives, so one that's stale just for a while, as when its record can't be read, needs another `check` afterward. It blames parity only where it knows the rest of the row, so not beside a free block on a drive that's away or stale. A free block that has rotted counts against its row's parity.
- Being away or half written marks no drive, though a file's own block that has rotted in a half-written row does. The blocks of a file that's listed as damaged mark none, unless they endanger a whole file.
- `check` records its marks when it has read everything, and before it reports. Each goes on every drive that's up to date, so a copy that takes a faulty drive's place is faulty too. If a drive won't take a mark, `check` says so, carries on and exits with 1. With nothing new to mark, it writes nothing.
- `check` and the commands that only read do without a drive that gives errors, and don't count one that fails to open as ready. The others, except `replace`, stop if they need what it can't read, and name the drives to `replace`, in order. If a drive won't open at all, `replace` it, or remove its folder to have `rebuild` remake it.
- `rebuild` remakes a lost drive with the same name, location and capacity. Only `replace` retires, resizes or moves one.
- Without `--allow-loss`, `rebuild` changes nothing if the missing drives alone would cost a file that isn't listed as damaged, and names just those files. It doesn't ask before it gives up one that's lost only with the help of rot, or of a drive that's stale or half rebuilt.
- A file that `rebuild` can't recover is listed as damaged. If a lost drive is put back before anything more is stored, another `rebuild` can still recover it.
- A drive that the pool was rebuilt without is stale if it's put back, even if no file has changed, so `rebuild` has to be run again. If it has a change that the pool went on without, as after a killed command, it's refused instead. Every `rebuild` counts as a change, and so does the mending in a `replace`.
- A copy of a drive that was made between commands may take its place. It's stale if an `add`, `put` or `rebuild` has begun its work since, or any other command has changed a block or the catalog.
- A drive whose folder has been renamed is ignored. One in another drive's folder, from another pool, or with a change that the others went on without, stops every command until it's moved. Such a change is noticed as far back as the drives remember, which takes 9 bytes a change of the room that the catalog leaves. They always remember their last `rebuild`.
- `put` stores all of its files or none. Without `--into`, they go under the last name in each argument's real path, and no name may come up twice. It passes over files that the pool already has, though it still names any that are unprotected, and replaces changed ones only with `--replace`, which needs room for both versions.
- If a photo that `put` would pass over has a bad block, it names the first such photo, suggests `rebuild` and stores nothing, even with `--replace`. If the pool's copy can't be recovered, or is listed as damaged, it says so and treats it as a changed one. It doesn't read a good block's parity, so rot there goes unseen.
- `get` suggests `check` for each ready drive on which it meets a bad block that `check` would mark it for. That doesn't change its exit code. Neither `put` nor `get` marks a drive.
- With `--into`, files that get one name are one photo only if they're the same, byte for byte, whatever their times. So every copy is read, even if the pool has the photo already, and one that can't be read stops the `put`.
- `put --into` stores nothing if two different photos would get one name, even with `--replace`. It also refuses, with exit code 1, if a part of FOLDER is over 255 bytes, or a file's whole name is over 4,091, which is all that a path has room for.
- Without `--allow-unprotected`, `put` stores nothing if any new file, even an empty one, would be unprotected. If some were there already, unprotected, it stores the others, suggests `protect` or another drive on standard error, and exits with 1.
- Only names and contents are stored: no times, permissions or empty folders. A link or a pipe inside a folder is reported and skipped, with exit code 1.
- `get` leaves alone a file that's already there. If that differs from the pool's, it says so, restores the rest and exits with 1. So it does for a file that it can't write, or that would be inside the pool's folder.
- If `add` is stopped after the drive has joined, `protect` finishes its copying.
- `replace` needs every drive but OLD to be ready, or only faulty. The new drives are all at OLD's location or, if OLD is all that's there, at one where the pool now has no drive. Their names have to be new to the pool.
- The new drives take OLD's place in its groups from the bottom up, and groups are cut but never merged. They may have less room only if no file, even a damaged one, reaches above the last one's end. `status` lists them last.
- The catalog remembers retired drives, so it grows with each `replace`, which is refused if any drive that stays or joins would lack room for it.
- Until it switches to the new drives, `replace` writes to no others, so a missing drive that turns up after a refusal is still ready. It never writes to OLD. It does without the blocks that it can't read, but stops at any other error on a drive that stays or joins.
- `replace` reads every file but those that stay wholly unprotected on other drives. It stops for any that it can't recover and that isn't listed as damaged, unless it's given `--allow-loss`, and then removes the new drives that it had begun. Files that were damaged already don't affect its exit code, and one that it finds whole is no longer listed as damaged.
- Rot and half-written rows on the drives that stay are mended, without a word, after the switch, and those drives are faulty until then. That reads every file, and lists as damaged any other that can't be recovered, with exit code 1.
- A drive that stays and gives `replace` a read error, even once, can't be mended. Its unreadable blocks aren't written, it's faulty afterward, no file is moved, and the exit code is 1. An unprotected file on it isn't listed as damaged until its own `replace`.
- If `replace` is stopped before the switch, run it again. After the switch that's refused, and `rebuild` and `protect` finish the job, or the `replace` that `rebuild` suggests.
- A retired drive's folder is ignored, and its name can't be used again. Only the other drives know that it's retired, so if all of those are lost, it passes for the pool as it was.
- But a retired drive stops every command, until it or the others are moved, if it has had a `rebuild` that they haven't, and only one location calls it retired. So it does if it has any change that they haven't, while a new drive is still without its record.
