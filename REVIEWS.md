# Reviews

## 2027-01-08, at f6e2331

### What was tried
I read all of the code, and ran the built program on a real disk. These found nothing wrong:
- About 540 random histories of 40 steps, with overlapping cards, replacements, lost locations, rot, drives cut short, kills and failing calls. After each step, every file was restored and compared, and each drive's size was checked. Unless there was rot to mend, the protected files were also restored without each location in turn.
- Odd names and FOLDERs (control characters, bytes that aren't UTF-8, a leading dash, the longest allowed), and a `rebuild` with a full catalog.

I also tried bad sectors, halves of a pool that meet again, 100,000 files, and piping the program into itself. I didn't try power cuts.

### Bugs, worst first
Bugs 1 and 2 start from this pool, where w holds eight random files of 500,000 bytes, named 1 to 8:

    parity pool add home/a 1GB
    parity pool add studio/b 1GB
    parity pool put w

Then home/a gets one bad sector, in w/1: a read of pool/home/a/blocks stops short at byte 4,096, and one that starts there gives EIO. I did that with a small ptrace wrapper around `pread`.

**1. Running `check` can cost a photo.**
- *Input:* Also change four bytes of pool/studio/b/blocks at byte 409,600. That's another row of w/1, so each of its blocks still has a good copy. Run `check`, then `replace home/a home/n 1GB`, then `get --to out`.
- *Right:* There's still a way to restore all eight files, by rule 8. Without the `check`, the same `replace` and `get` do restore all eight, byte for byte.
- *Seen:* `check` marks both drives as faulty, and then no command gets w/1 back. Replacing either drive is refused, since the other "is faulty: rebuild the pool first". `rebuild` stops at the bad sector, and `get` says that w/1 can't be recovered. Removing home/a's folder and rebuilding, as NOTES.md advises, gives `Lost: w/1`. I could only save it by deleting the marks by hand.

**2. One bad sector makes `get` and `check` give up on photos whose blocks can be read.**
- *Input A:* The drives of bug 1, and `get --to out` before any other command.
- *Right:* All eight files. No row has more than one bad block, and NOTES.md counts only the block that gives a read error as bad, and says that a faulty drive's good blocks are still read.
- *Seen:* "w/1 can't be recovered", and seven files. It's the same after `check`.
- *Input B:* Just the bad sector, then `rm -r pool/studio` and `check`.
- *Right:* Only w/1 is lost.
- *Seen:* `Lost:` for all eight, and "0 files (0 B) can be restored, and 8 can't." Yet `get` then restores seven. An owner who believed `check` would throw the drive away.

**3. Piping `list` into `remove` hangs.**
- *Input:* A pool with one wedding of 6,000 files, such as 2027/ann/100CANON/IMG_0001.CR3, and `parity pool list | awk '{print $NF}' | xargs -n 100 parity pool remove`. A `while read` loop that removes just five of them does it too.
- *Right:* The files are removed, since README.md says that commands take turns. With the list saved in a file first, that takes 0.3 s.
- *Seen:* "waiting for the lock on pool/" after 10 s, and no file is removed. Neither command had ended when I stopped them, after 20 s and 30 s.

**4. A retired drive's folder can stop `get` after a location is lost.**
- *Input:* Add home/a and studio/b at 1MB, put a file, and run `replace home flat/x 1MB`. Move pool/home to an empty folder, other, run `parity other replace studio aunt/c 1MB`, and move it back. Put a second file in the pool. Then `rm -r pool/flat`, and `get --to out`.
- *Right:* Both files, from studio/b. NOTES.md says that a retired drive's folder is ignored, whatever it holds, unless all of the other drives are lost.
- *Seen:* "studio/b and home/a have different histories: move one out of the pool", exit code 1, and no files. It doesn't say which of them is retired.

### For the owner to decide
README.md or NOTES.md names each of these gaps, and I saw each one happen.
- **With a full catalog, two halves of a pool aren't refused, and one half's photos are overwritten.** I split home/a and studio/b, of 1MB each, into two pools and rebuilt both. I stored w/bob in studio's half, and filled the catalog of home's. Moved into home's half, studio/b was only "stale". `rebuild` exited with 0, and w/bob was gone without a word. NOTES.md allows this, but README.md's Limits say that the halves are refused. Should a drive be refused if its history can't be checked?
- **After a fire, one bad sector on a surviving drive stops every repair.** With input B above, `rebuild` stops, and `replace studio flat/x 1GB --allow-loss` and `remove w/1` are refused. Only `get` works. NOTES.md's advice, to remove the failing drive's folder, would discard the last copy of all eight files. Should a repair be able to give up just the one photo?
- **What `put` and `get` find out about rot is forgotten.** If a stored photo's block has rotted, putting the card again says that it "was there already" and exits with 0. So the card gets wiped, though losing the other location now loses the photo. And after `get` has said that a photo can't be recovered, `list` calls it protected and `status` exits with 0. Should they mark drives, as `check` does?
- **A full catalog stops `replace`,** even after a fire, when `remove` can't make room until there has been a `rebuild`.
- **A second camera's card, put later into the same FOLDER, is told to "pass --replace".** Doing so overwrites the first camera's photo.
- **A name of 4,091 bytes is restored by `--to o`, but not by `--to restored`.**

### Also noticed
`put` is slow after many small files have been removed. I stored 50,000 photos with a 3 kB sidecar each on five drives, and removed the sidecars. The next 200 MB took 24 s and about 340,000 syncs, where it had taken 0.9 s. A disk that syncs slowly would take much longer.
