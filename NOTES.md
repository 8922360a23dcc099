# Notes

## Open questions about the spec
- Should going back from a slot that's out of tries void a seal that couldn't be read? The ticket
  says that such a seal counts again unless its slot was touched, so it isn't voided. After a later
  start, that slot can be switched to without being sealed again.
- Should `attempt` choose again if its chosen slot only becomes unreadable part way through? Rule 13
  could mean that, but a slot that can't be synced has to fail the command. So that run fails, as
  after any late change, and the next one goes back.

## Rules that must always hold
1. Comparing a seal with a scan reports every path that differs in anything that the seal recorded,
   and no other.
2. If a switch, a `booted` or a rollback exits with 0, its slot matched its seal when the entry was
   replaced. One that finds a difference before then leaves the entry alone.
3. Touching a sealed slot voids its seal until it's sealed again or cleared, and doesn't move the
   entry.
4. The entry is never seen half-written, even after a power cut.
5. The slot that I switch away from stays my fallback until the new one has booted.
6. After change events are lost, nothing is switched until every sealed slot has been scanned again,
   or its seal is void.
7. A command acts only on the boot folder that I named.
8. While its fallback is good, a slot that hasn't booted is named no more often than its limit, even
   across power cuts or on a full disk.
9. `attempt` never names a slot whose seal is void, or that differs from its seal.
10. Once `clear` has exited with 0, neither the slot's old files nor its seal comes back, even after
    a power cut.
11. Clearing a slot removes no file that's outside it, but for its seal.
12. If a switch exits with 0, every file and folder of its slot is on the disk.
13. An unreadable seal, or an unreadable folder inside slots/, never keeps `attempt` from naming
    another good slot that's in the entry.

## Other rules
- A slot is a folder in slots/ whose name is letters, digits, `.`, `_` and `-`, and starts with a
  letter or a digit. Anything else there is ignored, a link too. The watcher briefly creates
  `.marker-N` files there. A slot's name that can't be looked up is a slot that can't be read.
- Any change that's reported is a touch, even one that leaves the same bytes or only sets a time.
  `check` then lists nothing, and still exits with 1.
- A seal also records folders, links' targets and devices' numbers. Links aren't followed.
- A seal has no times or extended attributes, and no mode, owner or group for the slot's own folder.
- A seal that was saved without modes, owners and groups is compared without them, until its slot is
  sealed again. A release that doesn't record them ignores a newer seal as damaged.
- An empty slot can't be sealed. A slot that changes during the scan, or has a file open for
  writing, can't be sealed or switched to.
- Sealing a slot again accepts whatever it holds, even if the entry names it.
- `booted` and `rollback` check their slot as `switch` does, and are refused if its seal is void.
- A slot may have hard links from outside it. A write through one is found by a scan.
- A slot is checked again after the entry is replaced, and a change that's found then fails the
  command, even if it came just after the rename. So do lost events, a file that's open for writing
  and one that can't be read. The entry stays, and the message says that it was rewritten.
- The slot that a switch leaves becomes the fallback whatever its seal. A switch that has rewritten
  the entry warns of a bad fallback even if it then fails, and one that's refused doesn't.
- Repeating a `switch` or a `booted` checks the slot and writes the same entry again.
- Tries belong to the entry. A switch after a rollback or a going back starts again from none used.
- `attempt` checks the slot that it has chosen as a switch does, and once more just before it names
  it. If that finds a change, it fails and doesn't choose again, so run it again.
- `attempt` only voids a seal of its own accord once the chosen slot has been synced and looked at,
  and any new entry drafted or found to be unwritable. If it fails after that, the seal stays void.
- `attempt` doesn't go back from a slot that's out of tries until that slot's void is on the disk.
  If it can't be saved, the entry stays, and the seal is void all the same. A seal that was void
  already is marked as out of tries too.
- For `attempt`, the entry can't be written if making, syncing or renaming its new copy fails, for
  any reason. A failed sync after the rename still fails the command, since the entry has changed.
- A start for which the entry couldn't be written uses no try, so it doesn't let `booted` through.
- A slot that became unreadable after its rescan isn't good, but that doesn't void its seal.
- A release without `attempt` takes an entry with tries for damaged, and a slot that's void and out
  of tries for one that isn't sealed.
- `clear` voids the seal first, and drops it last. It stops at the first path that it can't remove,
  and changes no mode to get at one. A seal then stays void, and is still listed by `status`.
- `clear` doesn't enter a mount inside the slot, which is a path that can't be removed. A slot whose
  own folder is a mount point is emptied like any other.
- `clear` fails if the folder isn't empty at the end, as when the slot is being staged meanwhile.
- `clear` drops a damaged seal too. A link or a file in place of the slot's folder is left alone.
- `clear` syncs the entry before it changes anything, so that a power cut can't bring back an older
  entry that names the slot.
- If folders or thousands of files are changing in other slots, a switch waits up to 10 seconds for
  a lull just before its rename. Without one it's refused, and can be run again.
- Starting the watcher counts as lost events, and so does sealing a slot that is or has a mount
  point. If events are lost during a seal or a switch, that command fails and can be run again.
- A folder that couldn't be listed is tried again by each command that scans a slot. If it reads or
  is gone, that counts as lost events, which come before the command's own work.
- A sealed slot that can't be read keeps the rescan from completing, which holds up every switch and
  rollback, even if it's the fallback. Moving its folder away voids its seal and ends that, and so
  does an `attempt` that has another slot to name.
- The log and `status` name up to 1,000 changed paths for a void seal, and only those that this run
  of the watcher has found. `.` is the slot's own folder. `check` lists every difference.
- Control characters and bytes that aren't UTF-8 are printed as U+FFFD, so two paths can look alike.
- If a void can't be saved, the watcher logs an error, and tries again at each event and command.
  Should it stop before that works, the seal comes back if the slot still matches it.
- If a sync of a slot fails, in any command, the message says to stage the files again. Nothing
  checks that this was done, so the command can simply be run again.
- If a seal can't be saved, the slot gains no good seal by it, though a restart may show a void one.
- A seal that's damaged or can't be read, void or not, is ignored, with an error in the log. One
  that couldn't be read counts again at a later start that can read it. But it's voided, unread, if
  the watcher sees its slot touched or begins to clear it.
- If a folder of seals can't be listed, the watcher looks there for each slot that has a folder.
- A damaged entry is never overwritten, so mend it or remove it by hand.
- Only root and the watcher's own user can send commands. They run one at a time, and one that was
  sent is carried out even if its sender is interrupted.
- A command whose `--boot` isn't the watcher's folder, or doesn't exist, exits with 1. If no watcher
  answers at its socket, it exits with 2 whatever `--boot` is.
- A watcher is there as soon as it has the boot folder to itself. Any command that's sent while it
  sets up its watch and loads the seals is answered after that.
- One watcher can use a boot folder. It exits with 1 if slots/ is moved or can't be watched, and at
  the next command if the boot folder is moved or replaced.
