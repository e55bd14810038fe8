# parity

Lays XOR parity over drives of any sizes, kept at different addresses, so that a photographer can lose a whole location and still rebuild every wedding. The drives are simulated: each is a folder, POOL/LOCATION/NAME, with a capacity that you give it.

## Try it

Build it with `stet build`, which writes tmp/main, and put that on your PATH as `parity`. Then, in an empty folder:

```sh
parity pool add home/red 40MB
parity pool add home/blue 20MB
parity pool add studio/tower 30MB
parity pool add aunt/pocket 15MB
parity pool status                    # 42.8 MB is protected, and 28.5 MB can't be

mkdir ann bob
head -c 35000000 /dev/urandom > ann/vows.cr3
head -c 20000000 /dev/urandom > bob/cake.cr3
parity pool put ann
parity pool put bob --allow-unprotected   # without the option, it's refused
parity pool list

parity pool plan aunt/new 35MB        # the new groups, and what has to be copied
parity pool add aunt/new 35MB         # now Bob is protected too

rm -r pool/home                       # the house burns down
parity pool get --to restored         # this works even before a rebuild
cmp bob/cake.cr3 restored/bob/cake.cr3
parity pool rebuild                   # makes home's drives again
parity pool check

rm -r pool/home                       # it burns down again, and you move
parity pool replace home flat/big 80MB --plan
parity pool replace home flat/big 80MB
```

There's also `remove NAME...`, and `protect`, which moves unprotected files into protected space that has become free. `--help` lists the commands. The exit code is 2 for a wrong command line, and 1 if a command failed or found something that needs your attention.

Before you wipe a card, go by `put`'s exit code. Unless you pass `--allow-unprotected`, it uses no unprotected space, and exits with 0 only if every file that you gave it is listed as protected. If the pool has a photo already, `put` reads that copy, and fails if it has a bad block.

Run `check` now and then, and whenever `get` suggests it, to look for rot. A drive on which it finds a bad block is *faulty* until `rebuild` or `replace` mends it, or you replace it. Meanwhile its groups' files are at risk, `status` exits with 1, and nothing can be added or removed. `get` still works. A bad sector costs only its own block, but can't be mended: `rebuild` stops there, and its drive has to be replaced.

If the drives that are missing would cost a file, even an unprotected one, `rebuild` names it, changes nothing and exits with 1. If they're only unplugged, put them back. If they're gone for good, `rebuild --allow-loss` makes blank ones, and lists that file as damaged.

## Putting cards into a folder

    parity POOL put PATH... --into FOLDER

What's inside each folder that you give goes under FOLDER, without that folder's own name. So `put card/DCIM --into 2027/ann` stores card/DCIM/100/IMG_1.CR3 as `2027/ann/100/IMG_1.CR3`. A file that you give by itself goes directly under FOLDER. FOLDER may be new, or hold files already. It's one or more names with single slashes between them, none of them `.` or `..`, and one slash at its end is ignored.

Cards may overlap: a photo that comes up more than once under one name is stored and counted once. But if two *different* photos would get one name, as from two cameras, `put` names both and stores nothing. Give each camera its own folder, such as `2027/ann/second`.

## Replacing drives

    parity POOL replace OLD NEW CAPACITY [NEW CAPACITY]... [--plan] [--allow-loss]

OLD is a drive, or all of a location's, in any state. Every other drive has to be ready, or only faulty. The new drives are at OLD's location or, if OLD is all that's there, may be at a new one. Any extra room is used as an added drive's would be. Less room will do only if no file, on any drive, reaches above the new drives' end. `--plan` just shows the new groups, and what has to be copied.

If a file can't be recovered, `replace` names it and keeps the old drives. With `--allow-loss` it goes ahead, and lists that file as damaged. Afterward the old drives' folders are ignored, and you may delete them.

Rot on the drives that stay is mended. If one of them has a bad sector, `replace` still goes ahead, but leaves that drive faulty and exits with 1. Replace it next.

If it's stopped, look at `status`. If that has the old drives, run it again. If it has the new ones, run `rebuild` if any isn't ready, and then `protect`.

## Limits

- **One changed byte in the last surviving catalog loses every photo.** Each drive has one copy of the catalog, which says where the photos are, and no command works without a good one. After a loss, run `rebuild` or `replace` at once, so that there are several copies again. If that has to wait, copy the surviving drive's folder somewhere safe.
- **A retired drive passes for the pool while the others are away.** Only the other drives know that it was replaced, so without them `get` restores just the older weddings, and exits with 0. Once `replace` has succeeded, move the old drives' folders out of the pool, or delete them.
- **`replace` gives up a damaged file for good, though its lost drive may turn up.** It doesn't ask, and a drive that has been replaced is ignored when it returns. If you still hope to find the drive, store and replace nothing until you've put it back and run `rebuild`. If it's too late for that, put the drive in a pool folder of its own, and `get` what's whole on it.
- **Piping a long `list` into `remove` hangs,** because `remove` waits for `list` to end. Save the list in a file first, and take the names from that.
- **Only `check` remembers the rot that it finds.** Even after `get` has said that a photo can't be recovered, `list` calls it protected until you run `check`.
- **Don't copy a drive while a command is changing the pool.** Such a copy can pass for ready when it isn't. Wait for the command to end, and then copy it. If you've already put such a copy in the pool, run `rebuild` before you trust `list` or `status`.
- **A drive that returns may be refused.** If you rebuild without a drive and then put it back, it's usually just stale. But if it has a change that the others don't, as after a killed command, every command says that they "have different histories". Move the drives that you put back out of the pool again, and return the ones that they displaced, or `rebuild`.
- **Two halves of a pool that each went on alone can't be merged.** Don't put them together: they're usually refused, but with a full catalog one half can overwrite the other. Keep one half's drives in a pool folder of their own, `get` its files from there, and `put` them in the other half, after a `rebuild` has replaced the drives that it lacks.
- **A second camera's card can overwrite the first's photos.** If they have the same names in one FOLDER, `put` tells you to pass `--replace`. Don't, and give that card a folder of its own.
- **`put` is slow after many small files have been removed,** since it fills each gap with a write and a sync of its own. Once 50,000 sidecar files had been removed, storing 200 MB took 24 s, where it had taken 0.9 s.

NOTES.md has the exact rules, and the limits that few users meet.

## How it works

Each location's drives are stacked end to end, and the stacks are cut wherever a drive ends. The bands between two cuts are a parity group, with at most one from each location. One band holds parity, and the rest hold files. So the protected space is the total less the largest location, which is the most that any scheme could offer. Where only one stack is left, the space is unprotected.

A new drive goes on top of its location's stack, and joins the groups at that height, so protected files never move. Only unprotected files are copied: to the new drive if it becomes their parity, or else into the protected space that it opens up.

A drive that replaces others takes their places in the stack, as data or as parity, and the rest of it goes on top. So no file changes rows, and the other drives needn't be written. `replace` fills the new drives first, and then switches to all of them in one change of the catalog.

Every 4 KiB block has a checksum, and every drive has the whole catalog. Passes work on at most 4 MiB of each drive at a time, so memory grows only with the catalog. With the files cached, rebuilding a location for 3 GB of photos took 1.2 s and 13 MB, and storing 300,000 small files took 3 s and 250 MB. Replacing that location took 3.5 s and 13 MB. Storing large files runs at the disk's speed. `get` syncs each file, so restoring 100,000 small ones took about 40 s.

To read the code, start with src/layout.stet, src/stripe.stet and src/journal.stet. `stet doc FILE --code` prints one without its proofs.

## How sure it is

**Proved**

The proofs are about the layout, the catalog, blocks in memory and the order of each command's steps. That the right bytes get to the disk and back, that the steps add up to surviving a power cut, and what the commands print are only tested. A *row* is the blocks at one height in the stacks.

- *Groups.* No parity group has two members at one location, going by the locations' names. Each band lies inside its drive, and every row of every drive is in exactly one group. A drive that joins is given as many rows as it has blocks, and keeps that many until it's replaced, when it has none.
- *Parity.* If a row has parity and holds part of a file, none of its blocks is written until the row XORs to zero. Working out parity leaves the files' good blocks alone. Finding which blocks belong to files, and which have changed and so have to be written, is only tested.
- *Recovery.* If a row XORed to zero, and just one block has since changed and fails its checksum, that block comes back byte for byte. Recovery never changes a block that passes its checksum, and it reports each file that still has a bad one. That a block also comes back beside one that was already damaged is only tested. So is that recovery is given every block that can be read, even beside a bad sector.
- *The journal.* A journal holds the XOR of the blocks that are already stored in a row. When new files go into a row that's found to hold others, its parity is overwritten only after a journal has been saved, and that's only if reading the row reported no error. Undoing a stopped write makes that XOR the row's parity, blanks its free blocks and leaves the stored ones alone, so recovery then works as in any other row. Outside a rebuild or a replace, no file is stored, moved or removed until every drive has been found ready and the step that undoes a stopped write has run.
- *Protected files.* A file is judged protected exactly when it isn't marked as damaged, and each row that it's in has two or more drives, all ready. Losing any one location then takes at most one block of each such row, and leaves at least one. An empty file is judged by the bottom row. No blocks are read for this, so a protected file may have rot that `check` hasn't found yet.
- *Ready drives.* A drive is judged ready only if it's there, its record says that it's whole and is as new as any that was found, its blocks aren't cut short, its journal isn't damaged, and no mark was found that calls it faulty. No block is written to a drive in the pool until the step that renews every drive's record has succeeded. Finding and reading the records and marks is only tested. It's also only tested that a healthy drive is ready, and that one isn't if it's an earlier copy, fails to open or is reached through a link.
- *Faulty drives.* `check` never blames a drive that's away or behind. Take any file that isn't listed as damaged. If `check` sees a bad block of it on a drive that's up to date and readable, it blames that drive. If it sees that one of the file's rows doesn't match its parity, and all of the row's drives are up to date and readable, it blames at least one of them. It writes nothing but the marks that call a drive faulty, and they're cleared only after a rebuild's repairs and its new catalog have succeeded. The step in which `replace` looks at the other drives' states goes by no mark. Seeing what's in a row, that healthy parity isn't blamed, that blame becomes a saved mark, and that a drive that can't be mended keeps its mark are only tested.
- *Put.* Without `--allow-unprotected`, `put` reports success only if, for each file that it found, the pool has a protected file of that name. That the name is there is checked on every call. It passes over a file only after a comparison with the pool's copy in which every block was read without an error, and passed its checksum the first time. It's only tested that the comparison covers all of the bytes, that the pool's file has your file's, and that a different one isn't replaced without `--replace`. Finding the files, and that `put` succeeds when it should, are only tested too.
- *Put into a folder.* With `--into`, `put` adds, changes and drops nothing in the catalog outside FOLDER. The step that weeds out spare copies keeps each name that it's given exactly once. The rest is only tested: that FOLDER keeps the files that it had, what each new one is called there, that `get` and `remove` find it, which FOLDERs are refused, and that two files count as one photo only if their bytes are the same.
- *Rebuilding.* Without `--allow-loss`, `rebuild` writes nothing unless its search for the files that the missing drives would cost has found none. That it finds just those is only tested.
- *Space.* Each block that can hold a file is counted once, as protected, at risk or unprotected, by the same rule as for a file in its row. Splitting those totals into used and free is only tested.
- *Adding a drive.* Each row keeps its drives in their order, so data stays data and parity stays parity. Neither `add` nor `protect` moves a file that had parity for all of its blocks, and a planned move copies only blocks that have none. `add` starts no copy that isn't in its plan. That the printed list matches the plan, and that a copy writes nothing outside its own rows, are only tested.
- *Replacing drives.* Until it switches to the new drives, `replace` writes blocks to no others, and changes no journal. It saves no record until the pass that fills them has succeeded. Without `--allow-loss`, it doesn't switch if that pass reported a lost file that wasn't listed as damaged. If the pass reported rot or a half-written row, it moves no file until the step that mends them has succeeded, and reported no drive that it couldn't mend. Working out a new drive's block changes no other block, and never changes a file's good one. That the new drives get the old ones' places, and that the pass reads, copies and reports all that it should, are only tested.
- *Capacity.* A drive's blocks, and the room set aside for its catalog and journal, add up to no more than its capacity.
- *Damage.* A read of stored blocks succeeds only if each has just passed the checksum for the file and the position that were asked for, and it hands over the bytes that were checked. That a checksum notices damage, and putting the blocks together into a file, are only tested.

**Checked at run time**
- Every write of blocks, a catalog or a journal fits the room set aside for it.
- In every catalog that's loaded or saved, no two files share a block, and none lies on parity or past a drive's end. In one that's loaded, no location's drives overlap or leave a gap.

**Only tested**
- Every protected file comes back, byte for byte, without any one location: in examples, in random histories and on a real disk.
- That stays true if `put`, `add`, `replace`, `protect` or `remove` is stopped, and each can then be finished, as can a stopped `rebuild`. On a small pool, src/stops.tests stops each of them at every step, by a failing call, a kill and two kinds of power cut. The simulations add other faults, such as a full disk. The gate has time for only a sample of those, and slow/faults.sh tries each one.
- The random histories have rot, stopped commands, power cuts, lost drives and locations, drives that turn up again, and replacements. A model works out for itself what fits, what's protected, what `status` adds up and what a plan has to list. It takes from the program only where each file was put, which rows are half written, and which files moved in a `replace` that lost others.
- After a `check` with every drive there, a file that's still listed as protected survives any one location, whichever one or two blocks of its row have rotted. Being away or half written marks no drive. Rot in a free block or a damaged file's can be blamed on the row's parity.
- A `check` that's stopped at any step costs no file, and a stopped `rebuild` leaves a drive faulty until it's mended.
- A half-written row is as safe as any other, even beside a damaged file or through a stopped `rebuild`.
- A `replace` that's finished, refused or stopped costs no file. After one that exits with 0, what was protected or at risk survives any one location without the old drives, even if there was rot that nobody had seen.
- With any mix of rot and bad sectors, `get` restores every file whose blocks can each be read or worked out, and `check` calls just the others lost. Running `check` first changes neither what `replace` saves nor whether it goes ahead. `put` and `get` speak of the bad blocks that they meet.
- A location's old drives are stale or refused if they're put back after a `rebuild`, and cost no file. src/returns.tests tries that after killing `put`, `remove`, `add`, `replace` and `rebuild` at each state of the drives' records.
- A retired drive's folder is never changed. Nor is it believed, as long as one of the pool's other drives is there.
- Drives that each stored files while they were apart are refused, and not overwritten.
- `get` writes nothing in the pool's folder, and a power cut leaves no half-written file under a photo's name.
- The protected space is the total less the largest location.
- Files that killed commands leave behind don't overfill a drive.
- Commands that run at the same time take turns, except that `check` and those that only read can run side by side.
