# Reviews

## 2027-01-07, of cee5de6

I ran the built program as root, on ext4 and tmpfs. Disk errors and the limit on watches were
injected with strace. I didn't try mounts, FAT, other users or a real power cut.

These all went right:
- Odd names as files, folders and links, odd slot names, devices, extreme times and a 5 GB file.
- A slot of 1,100,000 files through a seal, a restart, a switch and a clear. The switch took 44 s,
  and the watcher peaked at 1.1 GB.
- 400 random runs of moving, swapping and removing folders. Each later touch voided the right seal
  and named the right path.
- 300 runs of `attempt` at once against a limit of 99, and 150 clears while a folder was being
  swapped with a link to another slot.
- Commands during staging by `tar`, `cp` and `dd`, a sync that took 400 s, a full or closed log, a
  seal that was cut short before a start, and a socket that was already taken.

I never saw an entry half-written, a switch to a slot that differed from its seal, a `clear` that
reached outside its slot, or a panic.

Below, slots a and b each hold `kernel` and are sealed, c is empty, the entry is `next=a`, and the
watcher is running.

### Bugs, worst first

1. **One seal that can't be read keeps the appliance from starting, even a spare slot's.**
   - Input: stop the watcher, and have reads of `boot/seals/b` fail with EIO, or just run
     `mkdir boot/seals/old`. Start the watcher, and run `attempt`.
   - Right: `a`, which is good. NOTES.md says that a damaged seal is ignored, with an error in the
     log, and nobody is there at power-on to move it away.
   - Seen: the watcher exits with 1, with `"boot/seals/b": the system reported an error` or
     `"boot/seals/old": it's a folder`. `attempt` exits with 2, and `clear` can't be used either.
     A test in src/boot_folder.tests expects the loading to fail.

2. **An entry that's changed during a switch is overwritten without a word, even a damaged one.**
   - Input: add a 1 GB file to b, and seal it. 0.3 s into `switch b`, which takes 2 s, write `junk`
     to `boot/entry`. Try it again with `next=c`.
   - Right: with `junk`, a refusal, since NOTES.md says that a damaged entry is never overwritten.
     With `next=c`, a refusal or `fallback=c`, since SPEC.md keeps the slot that the entry named.
   - Seen: both times it exits with 0 and no warning, and the entry is `next=b`, `fallback=a`.

3. **A `seal` that fails can still give changed files a good seal.**
   - Input: overwrite b's kernel through a hard link outside the boot folder. Run `seal b`, and have
     the sync of `boot/seals` fail with EIO. It exits with 1. Restart the watcher.
   - Right: b is void and `switch b` is refused, as happens without that `seal`. NOTES.md says that
     if a seal can't be saved, the slot gains no good seal by it.
   - Seen: `slot b: sealed`, and `switch b` exits with 0.

4. **`status` exits with 0 when it finds a void seal.**
   - Input: `echo x >> boot/slots/b/kernel`, and then `status`.
   - Right: README.md says that a command exits with 1 if it "found a void seal", so a script may
     rely on `status && reboot`. If that's only meant for `check`, README.md should say so.
   - Seen: it prints `slot b: void`, and exits with 0.

5. **`clear` takes minutes on a very deep tree, and the watcher serves nobody meanwhile.** Only a
   broken or hostile update would have one.
   - Input: put `d/d/…/d/k` in b, 2,600 folders deep, and run `clear b`.
   - Right: seconds. `seal b` takes 3 s, and `rm -rf` 0.2 s.
   - Seen: 131 s. It's 1.5 s at 2,000 levels, 13 s at 2,100 and 51 s at 2,300.

6. **Starting the watcher deletes any file in slots/ whose name starts with `.marker-`.**
   - Input: `echo x > boot/slots/.marker-notes`, and start the watcher.
   - Right: it stays. NOTES.md says that all but slots and the watcher's own `.marker-N` is ignored.
   - Seen: it's gone, with no message. A folder of such a name that holds a file stops the start.

### For the owner to decide

I saw each of these. They may be meant, but each could hurt.

These leave `attempt` with nothing to print, so the appliance doesn't start:
- **A full disk.** If the new entry can't be written, `attempt` fails every time instead of going
  back to a good fallback. If slots/ can't be written, it fails even with no entry to write.
- **Running out of inotify watches,** even for folders in a slot that isn't sealed. The watcher
  exits with "too many files are open" and can't start again, so `clear` can't remove them.
- **A seal's file that's damaged or removed while the watcher runs.** After
  `truncate -s 10 boot/seals/b`, `switch b` and `booted b` both exit with 0 and no warning. The next
  start has no seal for b, and no fallback.
- **A `booted` that fails after its rename.** It has released the fallback, so with b void,
  `rollback` and `attempt` are both refused, though a is still good.
- **A void seal on the only slot that the entry names.** A bare `touch` of a's kernel is enough. So
  is one start of the watcher while slots/ is empty, as before its disk is mounted: that voids every
  seal, and they stay void once the files are back.
- **Staging by `cp -al` from a, and then writing in place.** That changes a too, and `status` goes
  on calling it sealed until the next scan.

These lose something or mislead:
- **A try can be used up with no start.** With `--tries 1` and a 1 GB slot b, I made 20,000 files in
  c during `attempt`. It failed with "so try again". Doing so voided b as out of tries, though b had
  never been named.
- **`clear` can empty a slot that's still needed.** It clears b after `switch b`, `attempt` and
  `rollback`, when b would be the running system. It does too if the entry says `next=cur` and
  `slots/cur` is a link to b. And if a's kernel is a link into b, `attempt` names a afterwards, with
  no kernel there.
- **A flood of tiny writes holds up every command.** With three `dd bs=16` writing in c, `status`
  and `switch` took 11 to 33 s each, and mostly failed, often with "changes in the slots aren't
  being reported". One or two writers did no harm.
- **A void that couldn't be saved** is forgotten at a restart, if the slot still matches.
- **A file capability, or mode 777 on the slot's own folder,** passes `check` and `switch` if it was
  set while the watcher was down. `cap_setuid` on a program is as strong as the setuid bit.
- **A relative `--boot` of 95 bytes** exits with 2, since the socket's path is too long, though
  README.md says "by any path". A longer absolute one works.

A change that's put back unseen, a second `seal` after a failed sync, and a write through a mapping
or over 4,096 bytes deep all behave as README.md says. I'd keep NOTES.md's answer to its open
question, that `clear` is refused for the fallback.

## 2027-01-07, of a8119a0, a second review

The code is the same as above, so those findings stand, and I looked elsewhere. I ran the built
program as root, on ext4 and tmpfs. Disk errors, other kinds of disk and a missing /proc were faked
with strace, and an old kernel with `setarch`. I didn't try mounts, other users or a real power cut.

These all went right:
- 1,711 runs that failed one file call with EIO, or killed the watcher at one, during `seal`,
  `check`, `switch`, `attempt` or `clear`, and then restarted it. Each did as README.md says.
- SIGTERM, SIGHUP and SIGUSR1 during a scan, closed standard streams, and a file under a lease.
- An entry that's a link, a pipe or empty, or has a byte-order mark or no last newline. Odd command
  lines, a `--boot` with `..` after a link, and a `--socket` that names the entry or a seal.
- A slot of 80,000 folders, which took 10 s to seal and 19 s to clear, a `check` with 300,001
  differences, and paths on each side of 4,096 bytes.
- 200 updates in a row, which leaked no watch, open file or memory, and 4,152 commands while files,
  folders and links came and went in slots/.

The setup below is the same as above.

### Bugs, worst first

1. **One folder that can't be read keeps the appliance from starting, in any slot or in none.** This
   is like bug 1 above, but no seal's file is involved.
   - Input: add `lib/m` to b, seal it, and run `switch b --tries 2`. Start the watcher again under
     `strace -f -P $PWD/boot/slots/b/lib -e inject=getdents64:error=EIO`, and run `attempt`.
   - Right: `a`, with a warning. README.md says that a slot that can't be read isn't good, and that
     `attempt` voids it and goes on. That's what happens if the error is in the file `lib/m`.
   - Seen: the watcher exits with 1 and `"boot/slots": the system reported an error`, which doesn't
     name the folder. `attempt` exits with 2. With the entry at `next=a`, it's the same for a folder
     in the spare b, in the unsealed c, and for `slots/lost+found`, which NOTES.md says is ignored.
     A running watcher exits too, if such a folder appears in c.

2. **On Linux before 5.17, or on UBIFS, JFFS2, FUSE or an overlay, some of a slot is never synced.**
   It's each file and folder whose mode doesn't let its owner read it, though root can.
   - Input: give b a file `shadow` of mode 000, a file `init` of mode 4111 and a folder `priv` of
     mode 311. Start the watcher under `setarch x86_64 --uname-2.6 strace -f -y`, and run `seal b`
     and `switch b`. For the disks, I changed the type that `fstatfs` returns instead.
   - Right: all three are synced before the entry is replaced, or the command fails. README.md
     says that the slot has been synced by then, and that its files survive a power cut.
   - Seen: both commands exit with 0 and no warning. The trace has an `fsync` of b and of `kernel`,
     none of those three, and no `syncfs`. So a power cut could leave the entry naming a slot with
     an empty `init`. I saw the missing calls, and not that loss. On ext4 with this kernel, there's
     a `syncfs`.

3. **A relative `--boot` or `--socket` that starts with `@` doesn't work.** It's a usual name for a
   btrfs subvolume.
   - Input: move the boot folder to `@v/boot`, and run `bootslots --boot @v/boot watch`.
   - Right: it watches, as it does by the absolute path. README.md says "by any path".
   - Seen: it exits with `Limits: denied listening on "./@v/boot/control.sock" port 0`, and advice
     to change package.stet. Other commands exit with 2 and a like message.

### For the owner to decide

I saw each of these. They may be meant, but each could hurt.

These leave `attempt` with nothing to print, so the appliance doesn't start:
- **A next slot that reads well but can't be synced, or has a file open for writing.** With
  `--tries 2` and a good fallback, three runs of `attempt` all failed, and the entry stayed at
  `tries=0/2`. So it never goes back. README.md says that this fails, but not that it's for good.
- **Running `attempt` straight after starting the watcher,** as README.md tells the first stage to.
  It exited with 2 in 19 of 20 runs. Only the log says when the watcher is ready, which took 2.2 s
  with 80,000 folders, so the example's `sleep 1` isn't always enough.
- **No /proc,** as in an early first stage. The watcher exits with `"boot/slots": no such file or
  folder`, though that's there. README.md doesn't say that /proc is needed.
- **A disk that refuses `fsync`** with EINVAL or EROFS, as a read-only image may. `attempt` fails
  for a slot that matches its seal, and says to stage the files again. So does `seal`, with EINVAL.
- **Opening a sealed file to read and write, and writing nothing.** That voids the seal, and
  `status` says `changed kernel`. If it's the only slot that the entry names, none is left.
- **Any lock on the boot folder.** While `flock -s boot sleep 2` runs, the watcher exits with
  "another watcher is using boot". Taking that lock only needs the right to read the folder.

These lose something or mislead:
- **One failed read withdraws an update for good.** After `switch b --tries 3`, a single EIO in b
  made `attempt` go back with no try used. `status` then has `slot b: sealed`, and no sign of why.
- **`check` can say that a slot matches after it has changed.** I overwrote b's kernel 0.3 s into a
  `check b` of 2.8 s. It printed `b matches its seal` and exited with 0, and the next `status` had b
  as void.
- **A plain `kill` forgets a touch that came during a command.** I touched b's kernel during a long
  `seal c`, and stopped the watcher. After a restart b was `sealed`, against rule 3 in NOTES.md.
  Other contents would still be found by the rescan.
- **`clear` stops after each 1,000 paths if no file can be made in slots/,** as on a full disk where
  its removals free nothing. It exits with 1 and names `.marker-1`. 2,502 paths took three runs.
- **`status` shows no slot at all while the entry is damaged,** which is when one has to be chosen
  by hand.
- **Removing `control.sock` or seals/ isn't mended until a restart.** Without the first, every
  command exits with 2, while the watcher runs on and keeps a new one out. Without the second, every
  `seal` fails.
