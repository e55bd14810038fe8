# parity

`parity` keeps a photographer's weddings safe on drives of any sizes that are kept at different addresses. It lays XOR parity over the drives, so that if everything at one address is lost, every protected photo can be rebuilt from the rest. It tells you which space and which files it can't protect.

The drives are simulated. A *pool* is a folder, and each drive is a folder inside it, POOL/LOCATION/NAME, with a capacity that you give it.

## Try it

Run this from the top of the project. It builds the program, stores two weddings, loses a location and gets the photos back.

```sh
stet build -o tmp/parity
export PATH="$PWD/tmp:$PATH"
cd "$(mktemp -d)"

parity pool add home/red 40MB
parity pool add home/blue 20MB
parity pool add studio/tower 30MB
parity pool add aunt/pocket 15MB
parity pool status                        # 42.8 MB is protected, and 28.5 MB can't be.

mkdir ann bob
head -c 35000000 /dev/urandom > ann/vows.cr3
head -c 20000000 /dev/urandom > bob/cake.cr3
parity pool put ann
parity pool put bob --allow-unprotected   # Without the option, it's refused.
parity pool list                          # Ann is protected, and Bob isn't.

parity pool plan aunt/new 35MB            # This shows the new groups, and what has to be copied.
parity pool add aunt/new 35MB             # Now Bob is protected too.

rm -r pool/home                           # The house burns down.
parity pool get --to restored             # This works even before a rebuild.
cmp ann/vows.cr3 restored/ann/vows.cr3
cmp bob/cake.cr3 restored/bob/cake.cr3
parity pool rebuild                       # This makes home's drives again.
parity pool check

rm -r pool/home                           # It burns down again, and you move.
parity pool replace home flat/big 80MB
```

## Looking after a pool

`remove NAME...` takes files or folders out of the pool, and `protect` moves unprotected files into protected space that has become free. `--help` lists the commands. The exit code is 2 for a wrong command line, and 1 if a command failed or found something that needs your attention.

Before you wipe a card, go by `put`'s exit code. Unless you pass `--allow-unprotected`, it uses no unprotected space, and exits with 0 only if every file that you gave it is listed as protected. If the pool has a photo already, `put` reads that copy, and fails if it has a bad block.

`status` shows each drive's state. A *ready* drive is there and up to date, and a *stale* one has missed a change or has a damaged record. While a drive isn't ready, the files that depend on it are *at risk*, and `rebuild` makes it ready again.

Run `check` now and then, and whenever `get` suggests it, to look for rot. A drive on which it finds a bad block is *faulty* until `rebuild` or `replace` mends it, or you replace it. Meanwhile its groups' files are at risk, `status` exits with 1, and nothing can be added or removed. `get` still works. A bad sector costs only its own block, but can't be mended: `rebuild` stops there, and its drive has to be replaced.

If the drives that are missing would cost a file, even an unprotected one, `rebuild` names it, changes nothing and exits with 1. If they're only unplugged, put them back. If they're gone for good, `rebuild --allow-loss` makes blank ones, and lists that file as damaged.

## Putting cards into a folder

    parity POOL put PATH... --into FOLDER

What's inside each folder that you give goes under FOLDER, without that folder's own name. So `put card/DCIM --into 2027/ann` stores card/DCIM/100/IMG_1.CR3 as `2027/ann/100/IMG_1.CR3`. A file that you give by itself goes directly under FOLDER. FOLDER may be new, or hold files already. It's one or more names with single slashes between them, none of them `.` or `..`, and one slash at its end is ignored.

Cards may overlap: a photo that comes up more than once under one name is stored and counted once. But if two *different* photos would get one name, as from two cameras, `put` names both and stores nothing. Give each camera its own folder, such as `2027/ann/second`.

## Replacing drives

    parity POOL replace OLD NEW CAPACITY [NEW CAPACITY]... [--plan] [--allow-loss]

OLD is a drive, or all of a location's, in any state. Every other drive has to be ready, or only faulty. The new drives are at OLD's location or, if OLD is all that's there, may be at a new one. Any extra room is used as an added drive's would be. Less room will do only if no file, on any drive, reaches above the new drives' end. `--plan` just shows the new groups, and what has to be copied.

If a file can't be recovered, `replace` names it and keeps the old drives. With `--allow-loss` it goes ahead, and lists that file as damaged. Afterward the old drives' folders are ignored, and you may delete them.

Rot on the drives that stay is mended. If one of them has a bad sector, `replace` still goes ahead, but leaves that drive faulty and exits with 1. Replace it next.

If it's stopped, look at `status`. If that has the old drives, run it again. If it has the new ones, run `rebuild` if any isn't ready, and then `protect`.

## Limits

- **One changed byte in the last surviving catalog loses every photo.** Each drive has one copy of the catalog, which says where the photos are, and no command works without a good one. After a loss, run `rebuild` or `replace` at once, so that there are several copies again. If that has to wait, copy the surviving drive's folder somewhere safe.
- **A retired drive passes for the pool while the others are away.** Only the other drives know that it was replaced, so without them `get` restores just the older weddings, and exits with 0. Once `replace` has succeeded, move the old drives' folders out of the pool, or delete them.
- **`replace` gives up a damaged file for good, though its lost drive may turn up.** It doesn't ask, and a drive that has been replaced is ignored when it returns. If you still hope to find the drive, store and replace nothing until you've put it back and run `rebuild`. If it's too late for that, put the drive in a pool folder of its own, and `get` what's whole on it.
- **Piping a long `list` into `remove` hangs,** because `remove` waits for `list` to end. Save the list in a file first, and take the names from that.
- **Only `check` remembers the rot that it finds.** Even after `get` has said that a photo can't be recovered, `list` calls it protected until you run `check`.
- **Don't copy a drive while a command is changing the pool.** Such a copy can pass for ready when it isn't. Wait for the command to end, and then copy it. If you've already put such a copy in the pool, run `rebuild` before you trust `list` or `status`.
- **A drive that returns may be refused.** If you rebuild without a drive and then put it back, it's usually just stale. But if it has a change that the others don't, as after a killed command, every command says that they "have different histories". Move the drives that you put back out of the pool again, and return the ones that they displaced, or `rebuild`.
- **Two halves of a pool that each went on alone can't be merged.** Don't put them together: they're usually refused, but with a full catalog one half can overwrite the other. Keep one half's drives in a pool folder of their own, `get` its files from there, and `put` them in the other half, after a `rebuild` has replaced the drives that it lacks.
- **A second camera's card can overwrite the first's photos.** If they have the same names in one FOLDER, `put` tells you to pass `--replace`. Don't, and give that card a folder of its own.
- **`put` is slow after many small files have been removed,** since it fills each gap with a write and a sync of its own. Once 50,000 sidecar files had been removed, storing 200 MB took 24 s, where it had taken 0.9 s.

NOTES.md has the exact rules, and the limits that few users meet.

## How it works

Each location's drives are stacked end to end, and the stacks are cut wherever a drive ends. The bands between two cuts are a parity group, with at most one from each location. One band holds parity, and the rest hold files. So the protected space is the total less the largest location, which is the most that any scheme could offer. Where only one stack is left, the space is unprotected.

A new drive goes on top of its location's stack, and joins the groups at that height, so protected files never move. Only unprotected files are copied: to the new drive if it becomes their parity, or else into the protected space that it opens up.

A drive that replaces others takes their places in the stack, as data or as parity, and the rest of it goes on top. So no file changes rows, and the other drives needn't be written. `replace` fills the new drives first, and then switches to all of them in one change of the catalog.

Every 4 KiB block has a checksum, and every drive has the whole catalog. Passes work on at most 4 MiB of each drive at a time, so memory grows only with the catalog. With the files cached, rebuilding a location for 3 GB of photos took 1.2 s and 13 MB, and storing 300,000 small files took 3 s and 250 MB. Replacing that location took 3.5 s and 13 MB. Storing large files runs at the disk's speed. `get` syncs each file, so restoring 100,000 small ones took about 40 s.

To read the code, start with src/layout.stet, src/stripe.stet and src/journal.stet. `stet doc FILE --code` prints one without its proofs. The rules for a drive that returns are in src/survey.stet. Each command's tests are beside its module, and their helpers are in src/helpers.

## How sure it is

`stet prove --thorough` checks the proofs, and `stet test --thorough --scripts` runs the tests.

### Proved

The proofs are about the layout, the catalog, blocks in memory and the order of each command's steps. A *row* is the blocks at one height in the stacks.

- No parity group has two members at one location, going by the locations' names.
- A drive's blocks, and the room that's set aside for its records, add up to no more than its capacity.
- A file is judged protected exactly when it isn't listed as damaged, and each of its rows has two or more drives, all judged ready. Losing one location takes at most one block of each such row. Space is counted by the same rule.
- If a row XORed to zero, and just one block has since changed and fails its checksum, recovery brings that block back byte for byte. It never changes a block that passes.
- A stored block is handed over only if it has just passed the checksum for its own file and position.
- When new files go into a row that's found to hold others, its parity is overwritten only after a journal has been saved.
- Without `--allow-unprotected`, `put` reports success only if the pool has a protected file by the name of each one that it found. With `--into`, it changes no file in the catalog outside FOLDER.
- Neither `add` nor `protect` moves a file that had parity for all of its blocks, and `add` starts no copy that isn't in its plan.
- `check` writes nothing but the marks that call a drive faulty.
- Without `--allow-loss`, `rebuild` writes nothing, and `replace` doesn't switch drives, if its search has found a file that would be newly lost. Until it switches, `replace` writes blocks only to the new drives.

### Checked at run time

Every write to a drive fits the room that's set aside for it. In every catalog that's loaded or saved, no two files share a block, and none lies on parity. Before `put` reports success, it makes sure that each file it found is in the catalog.

### Only tested

Everything else is only tested, on a simulated disk, in random histories beside a model, and on a real disk. That includes these things:

- **The main promise, from end to end.** Every protected file comes back, byte for byte, without any one location. No proof says that the right bytes reach the disk and come back, or that a checksum notices damage.
- **Stopped commands.** The promise holds after a failing call, a kill or a power cut at each step of a command on a small pool, and the job can then be finished. slow/faults.sh tries the other faults, such as a full disk, of which the usual tests try only a sample.
- **What the proved rules are given.** The program finds your files, reads the drives' records, sees rot and bad sectors, and works out which files a loss would cost.
- **Drives that return.** They're stale, ignored or refused, and cost no file, except as the Limits here and in NOTES.md say.
- **What you see.** The reports and plans are right, and commands that run at the same time take turns where they have to.
