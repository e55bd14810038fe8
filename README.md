# parity

Lays XOR parity over drives of any sizes, kept at different addresses, so that a photographer can lose a whole location and still rebuild every wedding. The drives are simulated: each is a folder, POOL/LOCATION/NAME, with a capacity that you give it.

## Try it

Build it with `stet build`, which writes tmp/main, and put that on your PATH as `parity`. Then, in an empty folder:

```sh
parity pool add home/red 40MB
parity pool add home/blue 20MB
parity pool add studio/tower 30MB
parity pool add aunt/pocket 15MB
parity pool status                    # 42.8 MB is protected, and 28.5 MB can't be

mkdir ann bob
head -c 35000000 /dev/urandom > ann/vows.cr3
head -c 20000000 /dev/urandom > bob/cake.cr3
parity pool put ann
parity pool put bob --allow-unprotected   # without the option, it's refused
parity pool list

parity pool plan aunt/new 35MB        # the new groups, and what has to be copied
parity pool add aunt/new 35MB         # now Bob is protected too

rm -r pool/home                       # the house burns down
parity pool get --to restored         # this works even before a rebuild
cmp bob/cake.cr3 restored/bob/cake.cr3
parity pool rebuild                   # makes home's drives again
parity pool check
```

There's also `remove NAME...`, and `protect`, which moves unprotected files into protected space that has become free. `--help` lists the commands. The exit code is 2 for a wrong command line, and 1 if a command failed or found something that needs your attention.

## How it works

Each location's drives are stacked end to end, and the stacks are cut wherever a drive ends. The bands between two cuts are a parity group, with at most one from each location. One band holds parity, and the rest hold files. So the protected space is the total less the largest location, which is the most that any scheme could offer. Where only one stack is left, the space is unprotected.

A new drive goes on top of its location's stack, and joins the groups at that height, so protected files never move. Only unprotected files are copied: to the new drive if it becomes their parity, or else into the protected space that it opens up.

Every 4 KiB block has a checksum, and every drive has the whole catalog. Passes work on at most 4 MiB of each drive at a time, so memory grows only with the catalog. With the files cached, rebuilding a location for 3 GB of photos took 1.2 s and 13 MB, and storing 300,000 small files took 3 s and 250 MB. Storing large ones runs at the disk's speed.

To read the code, start with src/layout.stet, src/stripe.stet and src/journal.stet.

## How sure it is

**Proved**
- No parity group has two members at one location, and each band lies inside its drive. That the groups cover all of the drives is only tested.
- Adding a drive leaves the other drives' rows where they were.
- A drive's blocks, and the room set aside for its catalog and journal, add up to no more than its capacity.
- A group is judged protected exactly when it has two or more members, all ready, and a file exactly when all of its groups are and it isn't marked as damaged. Finding which drives are ready, and adding up and printing the report, are only tested.
- A read of stored blocks succeeds only if their checksum test has just passed. That test itself is only tested.
- When new files go into rows that are found to hold others, the parity is overwritten only after the step that saves the journal has succeeded. What that step saves, and that it's enough to recover from, are only tested.

**Checked at run time**
- Every write of blocks, a catalog or a journal fits the room set aside for it.
- In every catalog that's loaded or saved, no two files share a block, and none lies on parity or past a drive's end.

**Only tested**
- Every protected file comes back, byte for byte, without any one location: in examples, in random histories beside a model, and on a real disk.
- That stays true if `put` or `add` is stopped by a kill, a power cut or a failing disk, and a `rebuild` that's stopped can be run again.
- The protected space is the total less the largest location, and a plan lists what `add` copies.
- Commands that run at the same time take turns.
