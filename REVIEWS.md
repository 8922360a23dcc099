# Reviews

## 2027-01-07, of cee5de6

I ran the built program as root, on ext4 and tmpfs. Disk errors and the limit on watches were
injected with strace. I didn't try mounts, FAT, other users or a real power cut.

These all went right:
- Odd names as files, folders and links, odd slot names, devices, extreme times and a 5 GB file.
- A slot of 1,100,000 files through a seal, a restart, a switch and a clear. The switch took 44 s,
  and the watcher peaked at 1.1 GB.
- 400 random runs of moving, swapping and removing folders. Each later touch voided the right seal
  and named the right path.
- 300 runs of `attempt` at once against a limit of 99, and 150 clears while a folder was being
  swapped with a link to another slot.
- Commands during staging by `tar`, `cp` and `dd`, a sync that took 400 s, a full or closed log, a
  seal that was cut short before a start, and a socket that was already taken.

I never saw an entry half-written, a switch to a slot that differed from its seal, a `clear` that
reached outside its slot, or a panic.

Below, slots a and b each hold `kernel` and are sealed, c is empty, the entry is `next=a`, and the
watcher is running.

### Bugs, worst first

1. **One seal that can't be read keeps the appliance from starting, even a spare slot's.**
   - Input: stop the watcher, and have reads of `boot/seals/b` fail with EIO, or just run
     `mkdir boot/seals/old`. Start the watcher, and run `attempt`.
   - Right: `a`, which is good. NOTES.md says that a damaged seal is ignored, with an error in the
     log, and nobody is there at power-on to move it away.
   - Seen: the watcher exits with 1, with `"boot/seals/b": the system reported an error` or
     `"boot/seals/old": it's a folder`. `attempt` exits with 2, and `clear` can't be used either.
     A test in src/boot_folder.tests expects the loading to fail.

2. **An entry that's changed during a switch is overwritten without a word, even a damaged one.**
   - Input: add a 1 GB file to b, and seal it. 0.3 s into `switch b`, which takes 2 s, write `junk`
     to `boot/entry`. Try it again with `next=c`.
   - Right: with `junk`, a refusal, since NOTES.md says that a damaged entry is never overwritten.
     With `next=c`, a refusal or `fallback=c`, since SPEC.md keeps the slot that the entry named.
   - Seen: both times it exits with 0 and no warning, and the entry is `next=b`, `fallback=a`.

3. **A `seal` that fails can still give changed files a good seal.**
   - Input: overwrite b's kernel through a hard link outside the boot folder. Run `seal b`, and have
     the sync of `boot/seals` fail with EIO. It exits with 1. Restart the watcher.
   - Right: b is void and `switch b` is refused, as happens without that `seal`. NOTES.md says that
     if a seal can't be saved, the slot gains no good seal by it.
   - Seen: `slot b: sealed`, and `switch b` exits with 0.

4. **`status` exits with 0 when it finds a void seal.**
   - Input: `echo x >> boot/slots/b/kernel`, and then `status`.
   - Right: README.md says that a command exits with 1 if it "found a void seal", so a script may
     rely on `status && reboot`. If that's only meant for `check`, README.md should say so.
   - Seen: it prints `slot b: void`, and exits with 0.

5. **`clear` takes minutes on a very deep tree, and the watcher serves nobody meanwhile.** Only a
   broken or hostile update would have one.
   - Input: put `d/d/…/d/k` in b, 2,600 folders deep, and run `clear b`.
   - Right: seconds. `seal b` takes 3 s, and `rm -rf` 0.2 s.
   - Seen: 131 s. It's 1.5 s at 2,000 levels, 13 s at 2,100 and 51 s at 2,300.

6. **Starting the watcher deletes any file in slots/ whose name starts with `.marker-`.**
   - Input: `echo x > boot/slots/.marker-notes`, and start the watcher.
   - Right: it stays. NOTES.md says that all but slots and the watcher's own `.marker-N` is ignored.
   - Seen: it's gone, with no message. A folder of such a name that holds a file stops the start.

### For the owner to decide

I saw each of these. They may be meant, but each could hurt.

These leave `attempt` with nothing to print, so the appliance doesn't start:
- **A full disk.** If the new entry can't be written, `attempt` fails every time instead of going
  back to a good fallback. If slots/ can't be written, it fails even with no entry to write.
- **Running out of inotify watches,** even for folders in a slot that isn't sealed. The watcher
  exits with "too many files are open" and can't start again, so `clear` can't remove them.
- **A seal's file that's damaged or removed while the watcher runs.** After
  `truncate -s 10 boot/seals/b`, `switch b` and `booted b` both exit with 0 and no warning. The next
  start has no seal for b, and no fallback.
- **A `booted` that fails after its rename.** It has released the fallback, so with b void,
  `rollback` and `attempt` are both refused, though a is still good.
- **A void seal on the only slot that the entry names.** A bare `touch` of a's kernel is enough. So
  is one start of the watcher while slots/ is empty, as before its disk is mounted: that voids every
  seal, and they stay void once the files are back.
- **Staging by `cp -al` from a, and then writing in place.** That changes a too, and `status` goes
  on calling it sealed until the next scan.

These lose something or mislead:
- **A try can be used up with no start.** With `--tries 1` and a 1 GB slot b, I made 20,000 files in
  c during `attempt`. It failed with "so try again". Doing so voided b as out of tries, though b had
  never been named.
- **`clear` can empty a slot that's still needed.** It clears b after `switch b`, `attempt` and
  `rollback`, when b would be the running system. It does too if the entry says `next=cur` and
  `slots/cur` is a link to b. And if a's kernel is a link into b, `attempt` names a afterwards, with
  no kernel there.
- **A flood of tiny writes holds up every command.** With three `dd bs=16` writing in c, `status`
  and `switch` took 11 to 33 s each, and mostly failed, often with "changes in the slots aren't
  being reported". One or two writers did no harm.
- **A void that couldn't be saved** is forgotten at a restart, if the slot still matches.
- **A file capability, or mode 777 on the slot's own folder,** passes `check` and `switch` if it was
  set while the watcher was down. `cap_setuid` on a program is as strong as the setuid bit.
- **A relative `--boot` of 95 bytes** exits with 2, since the socket's path is too long, though
  README.md says "by any path". A longer absolute one works.

A change that's put back unseen, a second `seal` after a failed sync, and a write through a mapping
or over 4,096 bytes deep all behave as README.md says. I'd keep NOTES.md's answer to its open
question, that `clear` is refused for the fallback.
