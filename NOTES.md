# Notes

## Rules that must always hold
1. Comparing a seal with a scan reports every path that differs in anything that the seal recorded,
   and no other.
2. If a switch, a `booted` or a rollback exits with 0, its slot matched its seal when the entry was
   replaced, and every file and folder of it is on the disk. One that finds a difference before then
   leaves the entry alone.
3. Touching a sealed slot voids its seal until it's sealed again or cleared, and doesn't move the
   entry. But a touch is forgotten if the watcher is stopped before it has saved the void, and the
   slot still matches. That can happen during a long command, or while the disk refuses the void.
4. The entry is never seen half-written, even after a power cut.
5. The slot that I switch away from stays my fallback until the new one has booted.
6. After change events are lost, nothing is switched until every sealed slot has been scanned again,
   or its seal is void.
7. A command acts only on the boot folder that I named.
8. While its fallback is good, a slot that hasn't booted is named no more often than its limit, even
   across power cuts or on a full disk.
9. `attempt` never names a slot whose seal is void, or that differs from its seal.
10. Once `clear` has exited with 0, neither the slot's old files nor its seal comes back, even after
    a power cut.
11. Clearing a slot removes no file that's outside it, but for its seal.
12. An unreadable seal, or an unreadable folder inside slots/, never keeps `attempt` from naming
    another good slot that's in the entry. If the chosen slot only becomes unreadable part way
    through, that run fails, and the next one chooses again.

## Other rules
### Slots
- A slot is a folder in slots/ whose name is up to 255 letters, digits, `.`, `_` and `-`, and starts
  with a letter or a digit. A slot's name that can't be looked up is a slot that can't be read.
- Anything else in slots/ is ignored, a link too, unless its name starts with `.marker-`. The
  watcher briefly creates such files. A start removes anything with such a name, and fails on such a
  folder that isn't empty.
- A slot that changes during the scan, or has a file open for writing, can't be sealed or switched
  to. An empty slot can't be sealed.

### Seals
- A seal also records folders, links' targets and devices' numbers.
- Sealing a slot again accepts whatever it holds, even if the entry names it.
- A `seal` that can't be saved gives the running watcher no good seal, though a restart may show a
  void one. If it only failed at its last sync, it can give a good seal after a restart.
- If a void can't be saved, the watcher logs an error, and tries again at each event and command.
- A seal that's damaged or can't be read, void or not, is ignored, with an error in the log. One
  that couldn't be read counts again at a later start that can read it. It's voided, unread, if the
  watcher sees its slot touched or begins to clear it, but not by going back from that slot.
- If a folder of seals can't be listed, the watcher looks there for each slot that has a folder.

### Lost events and rescans
- Starting the watcher counts as lost events, and so does sealing a slot that is or has a mount
  point. If events are lost during a seal or a switch, that command fails and can be run again.
- A folder that couldn't be listed is tried again by each command that scans a slot. If it reads or
  is gone, that counts as lost events, which come before the command's own work.
- A slot that became unreadable after its rescan isn't good, but that doesn't void its seal.

### The entry
- A command that finds the entry damaged doesn't overwrite it. But it only reads the entry once, so
  one that's damaged during a command is overwritten.
- Repeating a `switch` or a `booted` checks the slot and writes the same entry again.
- The check after the entry is replaced fails the command for a change that came just after the
  rename too, and for lost events, a file that's open for writing and one that can't be read.
- A switch that has rewritten the entry warns of a bad fallback even if it then fails, and one
  that's refused doesn't.
- If folders or thousands of files are changing in other slots, a switch waits up to 10 seconds for
  a lull just before its rename. Without one it's refused, and can be run again.

### Tries and `attempt`
- Tries belong to the entry. A switch after a rollback or a going back starts again from none used.
- `attempt` only voids a seal of its own accord once the chosen slot has been synced and looked at,
  and any new entry drafted or found to be unwritable. If it fails after that, the seal stays void.
- If the void of a slot that's out of tries can't be saved, the seal is void all the same. A seal
  that was void already is marked as out of tries too.
- For `attempt`, the entry can't be written if making, syncing or renaming its new copy fails, for
  any reason. Such a start uses no try, so it doesn't let `booted` through.

### `clear`
- `clear` voids the seal first, and drops it last, even a damaged one. If it fails in between,
  `status` still lists the void seal.
- `clear` changes no mode to get at a path, and a mount inside the slot is a path that it can't
  remove. It also fails if the folder isn't empty at the end, as when it's being staged meanwhile.
- A slot whose own folder is a mount point is emptied like any other. A link or a file in place of
  the slot's folder is left alone.

### Output
- The log and `status` name up to 1,000 changed paths for a void seal, and only those that this run
  of the watcher has found. `.` is the slot's own folder.
- `check` exits with 1 for a void seal even if it has no difference to list.
- Control characters and bytes that aren't UTF-8 are printed as U+FFFD, so two paths can look alike.

### The watcher
- Only root and the watcher's own user can send commands. They run one at a time, and one that was
  sent is carried out even if its sender is interrupted.
- A command whose `--boot` isn't the watcher's folder, or doesn't exist, exits with 1. If no watcher
  answers at its socket, it exits with 2 whatever `--boot` is.
- A watcher is there as soon as it has the boot folder to itself. Any command that's sent while it
  sets up its watch and loads the seals is answered after that.
- The watcher exits with 1 if slots/ is moved or can't be watched, and at the next command if the
  boot folder is moved or replaced.

### Other releases
- A seal that was saved without modes, owners and groups is compared without them, until its slot is
  sealed again. A release that doesn't record them ignores a newer seal as damaged.
- A release without `attempt` takes an entry with tries for damaged, and a slot that's void and out
  of tries for one that isn't sealed.
