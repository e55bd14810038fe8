# Notes

## Rules that must always hold
1. No parity group has two members at one location.
2. If I lose any one location, I get every protected file back, byte for byte, even if the power failed during an earlier command.
3. No drive is filled beyond its capacity, counting the program's own records.
4. Space and files that can't survive the loss of a location are reported, and never counted as safe.
5. Adding a drive keeps the groups that I have, and copies only what its plan lists.
6. I'm never handed a damaged photo as if it were whole.
7. A file whose blocks or parity `check` has found rotten isn't called protected again until `rebuild` or `replace` has mended it, or the faulty drive is replaced.
8. Running `check`, even one that's stopped part way, never costs me a file that I could have restored before it, or makes `replace` refuse.
9. If `put` exits with 0 without `--allow-unprotected`, every file that I gave it is listed as protected.
10. A `replace`, whether it's finished, refused or stopped part way, never costs me a file that I could have restored before it.
11. Once `replace` has replaced drives and exited with 0, every file that was protected or at risk survives the loss of any one location, without the old drives.
12. Every file that `put --into` stores is under FOLDER, and `get` and `remove` find it by that name.
13. `put` never passes over a photo in which it has met a bad block.
14. Putting back one location's old drives never costs me a protected file.

Rule 14 is known to fall short in one case. Kill a `replace` of home when only studio/b has recorded it, swap in an earlier copy of studio/b, delete the half-made new drive, and `put bob`. Put the original studio/b back and `rebuild`: it exits with 0, and bob is gone. It's still on home's drive, which is now ignored, so `get` can restore it if that drive is moved to a pool folder of its own.

## Other rules

### Drives
- Names of locations and drives use a to z, digits, - and _, so that one place can't be spelled as two. For the same reason, a drive that's reached through a link isn't ready, and can't be added or rebuilt.
- A capacity is from 100 kB to 1 PB. Units are decimal, as on a drive's box, unless written as GiB and the like.
- A drive sets aside two 64ths of itself for the catalog and two 128ths for the journal, up to about 2 GiB in all. Drives of under 1 MB give more. So the smallest drive limits the number of files, at about 50 bytes and a name each.
- `add`, `put`, `remove` and `protect` need every drive to be ready. A crash during a `rebuild`, or while the drives' records are being saved, can leave one that isn't. If `add` is stopped after the drive has joined, `protect` finishes its copying.
- Commands that run at the same time take turns, except that `check` and those that only read can run side by side.

### Drives that return
- A drive, or a copy of one that was made between commands, is stale if an `add`, `put` or `rebuild` has begun its work without it, or any other command has changed a block or the catalog. Every `rebuild` counts as a change, and so does the mending in a `replace`.
- A drive in another drive's folder, from another pool, or with a change that the others went on without, stops every command until it's moved. One whose folder has been renamed is ignored.
- A retired drive's name can't be used again. Its folder is ignored, except in two cases, where it stops every command until it or the others are moved: if it has had a `rebuild` that they haven't, and only one location calls it retired; or if it has any change that they haven't, while a new drive is still without its record.

### Rot and read errors
- `check`, `rebuild` and `replace` look for rot. `status` and `list` read no blocks, and neither `put` nor `get` marks a drive. `get` suggests `check` for each ready drive on which it meets a bad block that `check` would mark it for, which doesn't change its exit code.
- A block that gives a read error is a bad one. A faulty drive's good blocks are still read, and `rebuild` mends it in place. It's shown as missing while it's away. Only a later `check` says "home/a is faulty."
- `check` marks only ready drives, so one that's stale just for a while, as when its record can't be read, needs another `check` afterward. It blames parity only where it knows the rest of the row, so not beside a free block on a drive that's away or stale. Rot in a free block or a damaged file's can count against its row's parity.
- Being away or half written marks no drive, though a file's own block that has rotted in a half-written row does. The blocks of a file that's listed as damaged mark none, unless they endanger a whole file.
- `check` records its marks when it has read everything, and before it reports. Each goes on every drive that's up to date, so a copy that takes a faulty drive's place is faulty too. If a drive won't take a mark, `check` says so, carries on and exits with 1. With nothing new to mark, it writes nothing.
- `check` and the commands that only read do without a drive that gives errors, and don't count one that fails to open as ready. The others, except `replace`, stop if they need what it can't read, and name the drives to `replace`, in order. If a drive won't open at all, `replace` it, or remove its folder to have `rebuild` remake it.

### put and get
- `put` stores all of its files or none. Without `--into`, they go under the last name in each argument's real path, and no name may come up twice. It passes over files that the pool already has, though it still names any that are unprotected, and replaces changed ones only with `--replace`, which needs room for both versions.
- If a photo that `put` would pass over has a bad block, it names the first such photo, suggests `rebuild` and stores nothing, even with `--replace`. If the pool's copy can't be recovered, or is listed as damaged, it says so and treats it as a changed one. It doesn't read a good block's parity, so rot there goes unseen.
- With `--into`, files that get one name are one photo only if they're the same, byte for byte, whatever their times, and even with `--replace`. So every copy is read, even if the pool has the photo already, and one that can't be read stops the `put`.
- `put --into` refuses, with exit code 1, if a part of FOLDER is over 255 bytes, or a file's whole name is over 4,091.
- Without `--allow-unprotected`, `put` stores nothing if any new file, even an empty one, would be unprotected. If some were there already, unprotected, it stores the others, suggests `protect` or another drive on standard error, and exits with 1.
- Only names and contents are stored: no times, permissions or empty folders. A link or a pipe inside a folder is reported and skipped, with exit code 1.
- `get` leaves alone a file that's already there. If that differs from the pool's, it says so, restores the rest and exits with 1. So it does for a file that it can't write, or that would be inside the pool's folder.

### rebuild and replace
- `rebuild` remakes a lost drive with the same name, location and capacity. It refuses only for the files that the missing drives alone would cost, and that aren't listed as damaged. It doesn't ask before it gives up one that's lost only with the help of rot, or of a drive that's stale or half rebuilt.
- A file that `rebuild` can't recover is listed as damaged. If a lost drive is put back before anything more is stored, and before it's been retired, another `rebuild` can still recover the file.
- The new drives in a `replace` are all at one location, and have names that are new to the pool. They take OLD's place in its groups from the bottom up, and groups are cut but never merged. Even a damaged file keeps them from having less room, if it reaches above them. `status` lists them last.
- Until it switches to the new drives, `replace` writes to no others, so a missing drive that turns up after a refusal is still ready. It never writes to OLD. It does without the blocks that it can't read, but stops at any other error on a drive that stays or joins.
- `replace` reads every file but those that stay wholly unprotected on other drives. If it refuses for one that it can't recover, it removes the new drives that it had begun. Files that were damaged already affect neither that nor its exit code, and one that it finds whole is no longer listed as damaged.
- Rot and half-written rows on the drives that stay are mended, without a word, after the switch, and those drives are faulty until then. That reads every file, and lists as damaged any other that can't be recovered, with exit code 1.
- A drive that stays and gives `replace` a read error, even once, is left faulty. Its unreadable blocks aren't written, and no file is moved. An unprotected file on it isn't listed as damaged until its own `replace`.
- A `replace` that was stopped after the switch is refused if it's run again. If `rebuild` can't finish its job, it suggests another `replace`.

### Limits that few users meet
- With a bad sector, and missing or stale drives at two other locations, nothing can repair the pool: the sector stops `rebuild`, and those drives stop `replace`. `get` still works, so put the drives back, or restore the files and put them in a new pool. A command that's killed between two drives' records can leave the others stale.
- The pool can't tell a retired drive that was used elsewhere from one that it was rebuilt on while the others were away. If the `replace` had finished and two other locations return together, the retired drive is ignored, and so is what was stored meanwhile, though it isn't erased.
- A retired drive that has gone on in another folder can stop even `get` once a location is lost, with a message that doesn't say which drive is retired. Move it out of the pool.
- Drives notice a change that the others went on without only as far back as they remember, which takes 9 bytes a change of the room that the catalog leaves. They always remember their last `rebuild`. So if a whole pool is copied, both go on and one fills its catalog, the other's drive can pass as stale, and `rebuild` then drops what it had stored.
- The catalog remembers retired drives, so `replace` is refused if it would no longer fit on a drive that stays or joins, even after a fire. Run `rebuild`, and `remove` some files first.
- If files are stored after `rebuild --allow-loss`, putting the lost drives of two locations back in place of the blank ones can cost those files. `get` them first.
- A path holds 4,095 bytes, so a name of nearly 4,091 is restored only to a short folder, as with `--to o`. Without `--into`, `put` even stores a longer name, which `get` can't restore.
- If its folder holds another user's private file, `get` restores the photos, but then says "access is denied" and exits with 1.
- `get` overwrites a file that appears under a photo's name while it's writing that photo.
- A stopped `get` leaves a hidden `.NAME.….saving~` file. If the pool holds a file of that name beside NAME, `get` counts both as restored, but leaves only NAME.
- Pools that earlier builds made still open, but builds from before rebuilds were recorded can't read a drive's record once this one has saved it.
