# Reviews

## 2027-01-08, at f6e2331

### What was tried
I read all of the code, and ran the built program on a real disk. These found nothing wrong:
- About 540 random histories of 40 steps, with overlapping cards, replacements, lost locations, rot, drives cut short, kills and failing calls. After each step, every file was restored and compared, and each drive's size was checked. Unless there was rot to mend, the protected files were also restored without each location in turn.
- Odd names and FOLDERs (control characters, bytes that aren't UTF-8, a leading dash, the longest allowed), and a `rebuild` with a full catalog.

I also tried bad sectors, halves of a pool that meet again, 100,000 files, and piping the program into itself. I didn't try power cuts.

### Bugs, worst first
Bugs 1 and 2 start from this pool, where w holds eight random files of 500,000 bytes, named 1 to 8:

    parity pool add home/a 1GB
    parity pool add studio/b 1GB
    parity pool put w

Then home/a gets one bad sector, in w/1: a read of pool/home/a/blocks stops short at byte 4,096, and one that starts there gives EIO. I did that with a small ptrace wrapper around `pread`.

**1. Running `check` can cost a photo.**
- *Input:* Also change four bytes of pool/studio/b/blocks at byte 409,600. That's another row of w/1, so each of its blocks still has a good copy. Run `check`, then `replace home/a home/n 1GB`, then `get --to out`.
- *Right:* There's still a way to restore all eight files, by rule 8. Without the `check`, the same `replace` and `get` do restore all eight, byte for byte.
- *Seen:* `check` marks both drives as faulty, and then no command gets w/1 back. Replacing either drive is refused, since the other "is faulty: rebuild the pool first". `rebuild` stops at the bad sector, and `get` says that w/1 can't be recovered. Removing home/a's folder and rebuilding, as NOTES.md advises, gives `Lost: w/1`. I could only save it by deleting the marks by hand.

**2. One bad sector makes `get` and `check` give up on photos whose blocks can be read.**
- *Input A:* The drives of bug 1, and `get --to out` before any other command.
- *Right:* All eight files. No row has more than one bad block, and NOTES.md counts only the block that gives a read error as bad, and says that a faulty drive's good blocks are still read.
- *Seen:* "w/1 can't be recovered", and seven files. It's the same after `check`.
- *Input B:* Just the bad sector, then `rm -r pool/studio` and `check`.
- *Right:* Only w/1 is lost.
- *Seen:* `Lost:` for all eight, and "0 files (0 B) can be restored, and 8 can't." Yet `get` then restores seven. An owner who believed `check` would throw the drive away.

**3. Piping `list` into `remove` hangs.**
- *Input:* A pool with one wedding of 6,000 files, such as 2027/ann/100CANON/IMG_0001.CR3, and `parity pool list | awk '{print $NF}' | xargs -n 100 parity pool remove`. A `while read` loop that removes just five of them does it too.
- *Right:* The files are removed, since README.md says that commands take turns. With the list saved in a file first, that takes 0.3 s.
- *Seen:* "waiting for the lock on pool/" after 10 s, and no file is removed. Neither command had ended when I stopped them, after 20 s and 30 s.

**4. A retired drive's folder can stop `get` after a location is lost.**
- *Input:* Add home/a and studio/b at 1MB, put a file, and run `replace home flat/x 1MB`. Move pool/home to an empty folder, other, run `parity other replace studio aunt/c 1MB`, and move it back. Put a second file in the pool. Then `rm -r pool/flat`, and `get --to out`.
- *Right:* Both files, from studio/b. NOTES.md says that a retired drive's folder is ignored, whatever it holds, unless all of the other drives are lost.
- *Seen:* "studio/b and home/a have different histories: move one out of the pool", exit code 1, and no files. It doesn't say which of them is retired.

### For the owner to decide
README.md or NOTES.md names each of these gaps, and I saw each one happen.
- **With a full catalog, two halves of a pool aren't refused, and one half's photos are overwritten.** I split home/a and studio/b, of 1MB each, into two pools and rebuilt both. I stored w/bob in studio's half, and filled the catalog of home's. Moved into home's half, studio/b was only "stale". `rebuild` exited with 0, and w/bob was gone without a word. NOTES.md allows this, but README.md's Limits say that the halves are refused. Should a drive be refused if its history can't be checked?
- **After a fire, one bad sector on a surviving drive stops every repair.** With input B above, `rebuild` stops, and `replace studio flat/x 1GB --allow-loss` and `remove w/1` are refused. Only `get` works. NOTES.md's advice, to remove the failing drive's folder, would discard the last copy of all eight files. Should a repair be able to give up just the one photo?
- **What `put` and `get` find out about rot is forgotten.** If a stored photo's block has rotted, putting the card again says that it "was there already" and exits with 0. So the card gets wiped, though losing the other location now loses the photo. And after `get` has said that a photo can't be recovered, `list` calls it protected and `status` exits with 0. Should they mark drives, as `check` does?
- **A full catalog stops `replace`,** even after a fire, when `remove` can't make room until there has been a `rebuild`.
- **A second camera's card, put later into the same FOLDER, is told to "pass --replace".** Doing so overwrites the first camera's photo.
- **A name of 4,091 bytes is restored by `--to o`, but not by `--to restored`.**

### Also noticed
`put` is slow after many small files have been removed. I stored 50,000 photos with a 3 kB sidecar each on five drives, and removed the sidecars. The next 200 MB took 24 s and about 340,000 syncs, where it had taken 0.9 s. A disk that syncs slowly would take much longer.

## 2027-01-08, at 3dbf462

The code is the same as in the review above, so its findings stand and aren't repeated.

### What was tried
I read the code again, and ran the built program where that review hadn't. These found nothing wrong:
- Power cuts, in about 1,500 random histories with 18,000 stopped commands. I killed each at a random call, and then kept a random part of the sectors that it hadn't synced. Locations were also lost, and put back later. After each command, every file was compared, and the protected ones were restored without each location in turn.
- A 4.5 GB film, with Ctrl-C during `put`, `get`, `check`, `replace` and `rebuild`. Also 60 drives at seven locations, a drive of 1 PB, and 1,400 changes on the smallest drives.
- 120 commands at once, and several `check`s marking one drive at once.
- Read-only drives, a pool reached through a link, closed output, odd capacities, far-off file times, and every byte in a name.

### Bugs, worst first
Bugs 1 and 2 need a command that's stopped after it has saved its catalog on one drive, and before the next. Below, `kill_at N` is `strace -f -e inject=renameat:signal=KILL:when=N`.

**1. Putting back a drive that was lost can destroy a protected photo.**
- *Input:* Add home/a, studio/b and aunt/c at 1GB. `film`, `photo` and `card` are random files of 70 MB, 1 MB and 500 MB.

      parity pool put film photo
      head -c 1000000 /dev/urandom > photo
      kill_at 6 parity pool put photo --replace     # only home/a has the new catalog
      mv pool/home away
      parity pool rebuild
      timeout -s INT 0.2 parity pool put card       # Ctrl-C, part way through
      parity pool list                              # photo is protected, and get restores it
      rm -r pool/home; mv away pool/home            # the drive turns up
      parity pool rebuild

- *Right:* The photo comes back, by rule 2, since only one location was ever lost. NOTES.md says that a drive that turns up after `rebuild` has replaced it is stale, and that one with a change that the others went on without stops every command. Either would have kept the photo.
- *Seen:* `status` calls the returned drive ready, and the two that never left stale. `rebuild` says `Lost: photo`, and `get` can't restore either version, even with home/a taken out again.
- *A shorter case:* Add home/a and studio/b at 1MB, `put w`, and `kill_at 2 parity pool remove w`. Move home away and rebuild: w's file is listed as protected. Put home back and rebuild: the pool is empty, and the exit code is 0.

**2. After a stopped `replace`, a drive that turns up drops the photos that were stored meanwhile, without a word.**
- *Input:* Add home/a and studio/b at 1MB. `ann` and `bob` are small files.

      parity pool put ann
      kill_at 3 parity pool replace home flat/x 1MB   # only studio/b has the new catalog
      mv pool/studio away
      parity pool rebuild                             # status has home/a, and no flat/x
      parity pool put bob                             # exits with 0, and bob is protected
      rm -r pool/studio; mv away pool/studio
      parity pool rebuild

- *Right:* studio/b is stale or refused, by the same two lines of NOTES.md, and bob stays. To this owner home/a wasn't retired: `status` called it ready, and the pool stored bob on it.
- *Seen:* `rebuild` exits with 0, and `check` finds nothing wrong, but "the pool has nothing called bob". Its only copy is in home/a's folder, which is now ignored, and which README.md says may be deleted.

**3. `get` reports a failure if its folder holds someone else's private file.**
- *Input:* `get --to out`, where out has just one unrelated file, which belongs to another user and has mode 600. I ran it without root's power to override modes.
- *Right:* "Restored 1 file", and exit code 0.
- *Seen:* "out: access is denied", no "Restored" line, and exit code 1, though the photo was restored. Running it again gives the same.

**4. Without `--into`, `put` stores a name that `get` can't restore.** Few users will have such a path.
- *Input:* In a folder whose name has 200 bytes, make 20 nested folders of 199 bytes each, with a file at the bottom. Run `put .` there, and then `get --to o`.
- *Right:* It's refused, as with `--into`, or it's restored, by rule 2.
- *Seen:* `put` exits with 0, and the name, of 4,202 bytes, is listed as protected. `get` says that "the path or the operation is invalid".

### For the owner to decide
NOTES.md names or implies each of these gaps, and I saw each one happen.
- **With two locations unplugged, following the program's advice can cost a wedding.** With three drives, I stored ann and moved home and studio away. `rebuild`, which `put` asks for when a drive is missing, made blank drives and listed ann as damaged. `put bob` then exited with 0. Putting the real drives back in place of those brought ann back, and lost bob. Should `rebuild` need `--allow-loss`, as `replace` does, or `put` warn while files are damaged?
- **`replace` gives up a damaged file for good, without `--allow-loss`.** I lost home and studio, rebuilt, and ran `replace home flat/x 1MB`, which exited with 0. When home/a turned up it was ignored, and `rebuild` said `Lost: ann`. Without the `replace`, it recovered ann. NOTES.md promises that recovery until "anything more is stored", and nothing had been.
- **A retired drive passes for the pool while the others are unplugged.** After `replace home flat/x 1MB` and a new wedding, I moved flat and studio away. `get` restored only the older wedding and exited with 0. `rebuild` and `put` worked too, so the pool was split in two. Should `replace` leave a mark on OLD when it can?
- **After a fire, one changed byte in the last drive's catalog loses every photo.** With two drives, `get` says "no drive in the pool has a usable catalog", though all of the blocks are whole. Should a drive keep a second copy?

### Also noticed
- A file that appears under a photo's name while `get` is writing that photo is overwritten.
- A stopped `get` leaves a hidden `.NAME.….saving~` file. If the pool holds a file of that name beside NAME, `get` counts both as restored, but leaves only NAME.
