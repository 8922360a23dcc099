# bootslots

bootslots is for a Linux appliance that boots from one of several folders, called *slots*. You stage
an update in a spare slot and *seal* it, which records what it holds. You then *switch* the boot
entry to it. The entry is replaced atomically, and never pointed at a slot whose files have changed
since it was sealed. The old slot stays as the *fallback* until the new one has booted.

## Installing an update

Build the program in this folder, and put it on your PATH:

    stet release -o out/bootslots
    export PATH="$PWD/out:$PATH"

A watcher has to be running, since it notices changes and carries out all the other commands. This
starts one in a new folder, and sets up the first system in slot a:

    cd "$(mktemp -d)"
    mkdir -p boot/slots/a boot/slots/b
    bootslots --boot boot watch 2> log &
    sleep 1

    echo one > boot/slots/a/kernel
    bootslots --boot boot seal a         # sealed a: 1 path
    bootslots --boot boot switch a       # next: a, fallback: (none)

Now stage an update in slot b, and switch to it. Any change to a sealed slot is a *touch*, even one
that leaves the same bytes or only sets a time. It makes the seal *void* until you seal the slot
again.

    echo two > boot/slots/b/kernel
    bootslots --boot boot seal b         # sealed b: 1 path
    echo oops >> boot/slots/b/kernel
    bootslots --boot boot switch b       # changed kernel, and the switch is refused
    bootslots --boot boot seal b         # sealed b: 1 path
    bootslots --boot boot switch b       # next: b, fallback: a
    cat boot/entry                       # next=b, fallback=a

The boot loader reads `boot/entry`. Once b has come up, say so, and a is free for the next update:

    bootslots --boot boot booted b       # next: b, fallback: (none)
    bootslots --boot boot clear a        # cleared a: 1 path

## Going back by itself

If you give a switch a limit on tries, the appliance goes back from an update that never comes up.
Have the first stage of the boot start the watcher, run `attempt`, and start the slot that it
prints. It needs no pause in between, since `attempt` waits up to 30 seconds for a watcher to be
there, and then for its answer as long as that takes. **If `attempt` fails, the first stage should
run it again.** [When `attempt` prints nothing](#when-attempt-prints-nothing) says why.

Here the update in a never comes up, so nothing runs `booted`:

    echo three > boot/slots/a/kernel
    bootslots --boot boot seal a               # sealed a: 1 path
    bootslots --boot boot switch a --tries 2   # next: a, fallback: b, tries: 0 of 2 used
    bootslots --boot boot attempt              # a
    bootslots --boot boot attempt              # a
    bootslots --boot boot attempt              # b, and a warning that a is out of tries
    bootslots --boot boot status               # slot a: void, out of tries
    kill $!                                    # This stops the watcher.

## Commands

| Command | What it does |
|-|-|
| `watch` | Watches `slots/`, carries out the other commands, and logs to standard error |
| `seal SLOT` | Syncs the slot, and records its paths, sizes, SHA-256 hashes, modes and owners |
| `check SLOT` | Lists each path that was added, removed or altered since the seal |
| `switch SLOT` | Makes the slot the next boot, and the one before it the fallback. Rescans both |
| `switch SLOT --tries N` | The same, but `attempt` goes back after N tries, from 1 to 99 |
| `attempt` | Prints the slot to start. Run it at each power-on |
| `booted SLOT` | Releases the fallback. Run it from the new slot, once that has come up |
| `rollback` | Withdraws a switch that hasn't booted, and points the entry at the fallback |
| `clear SLOT` | Removes all that's in the slot's folder, and its seal. The folder stays |
| `status` | Shows the entry, each slot's seal, and the paths that voided one |

A command exits with 0 if it's done, 1 if it was refused or failed, 2 for a bad command line or no
answer from the watcher, and 3 if its output was lost. `check` exits with 1 for a void seal, but
`status` exits with 0. With no watcher, every command but `attempt` gives up at once.

Commands reach the watcher by `boot/control.sock`. If the disk can't hold a socket, as FAT can't,
give every command the same `--socket PATH`. A command is refused unless its `--boot` leads to the
watcher's folder, though it needn't be by the same path. A relative path doesn't work for the socket
if it starts with `@` or is over 105 bytes, which is 92 for `--boot`. Use an absolute one then.

## What's proved

The proofs are about the watcher. They start at what the file watch and a scan of a slot report, and
end at the calls that write, sync, rename and remove a file, which they trust. All the rules below
share these limits:

- They say when a command may go ahead. It's only tested that a good one does, that it's given the
  folder, slot and limit that you typed, and that its output and exit code tell what happened.
- A seal means the running watcher's copy. Its file is only read at a start, so damage to that file
  isn't noticed until the next one.
- The entry means what its file held when the command began. An edit by hand during a command isn't
  noticed, and may be overwritten.

A *scan* reads every file of a slot. A *look* is a quicker pass, for a file that has changed since
the scan or is open for writing. The watch has *caught up* once it has read all that Linux reported
until then. The proofs say when each of these is done. That they miss nothing is only tested.

- **Comparing** a seal with a scan reports every path that differs in anything that the seal
  recorded, as added, removed or altered, and no other. Hashing a file covers all of its bytes, if
  it doesn't change meanwhile. That a scan records each path with its own hash, mode, owner and
  group is only tested.
- **Syncing** a slot only succeeds once each file and folder that a walk of it found has been
  synced, by itself or with a whole disk, or is gone. That the walk finds them all, and that it's
  the right disk, is only tested.
- **Sealing** saves and uses just what it has scanned. By then the slot has been synced, a look has
  found nothing, and the watch has caught up with no touch of the slot and no lost events. If the
  saving fails, the new seal may still be on the disk, and be used after a restart.
- **The entry is only replaced** if all of these hold. No other code writes, renames or removes it.
  - A scan made for that command matches the slot's seal, and that seal isn't void.
  - No seal is waiting for a rescan.
  - The slot and the new copy of the entry have been synced, and a look then found nothing.
  - Last of all, the watch has caught up with no touch of the slot and no lost events.
- **The new copy** is a new file that holds just the wanted entry, in the form shown above. That
  text reads back as the same entry, and no other text is read as one.
- **A switch, a `booted` or a rollback only succeeds** if its slot passes again after the rename.
  The watch has caught up to the rename with no touch or lost events, another look finds nothing,
  and a new scan matches the seal. That this finds every write from before the rename is only
  tested.
- **The fallback** is the slot from before a switch, until `booted` names the new one, or a rollback
  or an `attempt` returns to it. Until then, no switch changes the tries. It needn't be good: it's
  only proved that a switch tries to scan it, and the warning is only tested.
- **The rules for the entry** themselves refuse only a second switch or another limit while there's
  a fallback, a `booted` for another slot or with no try used, a rollback with no fallback, and an
  `attempt` with no good slot.
- **An `attempt` only succeeds** with the slot that the four cases above choose, unless a write has
  failed before the entry was replaced. It's then the fallback, if that's good. While the fallback
  is good, choosing a slot with a limit uses one of its remaining tries, and that's synced first.
  That this adds up to the limit across power cuts and full disks is only tested.
- **The slot that `attempt` chooses** matches its seal in a scan made for that command, and the seal
  isn't void. A look then found nothing, and the watch caught up with no touch of the slot and no
  lost events.
- **Before going back** from a sealed slot that's out of tries, its seal is voided and that's
  synced. Which unreadable slots are voided, and when, is only tested.
- **A `clear` never takes the next boot or the fallback,** and syncs the entry before it removes
  anything. It empties only the named slot, and every other slot keeps its seal. Once the emptying
  has begun, the slot has no good seal, whatever fails. That it follows no link and enters no mount
  is only tested.
- **A `clear` only succeeds** once the slot's folder, if it has one, has been found empty, each copy
  of its seal has been removed, and all of that is synced. That nothing comes back after a power cut
  is only tested.
- **A command is only carried out** if the watcher finds that the command's boot folder is its own.
  Telling two folders apart is only tested.
- **Each change** that the watch reports in a sealed slot voids that seal before the watcher waits
  again, switches to that slot, or exits because the watch has ended. The seal stays void until the
  slot is sealed again or cleared. The watcher tries to save each void, and it's only tested that it
  tries again after a failure. It also tries for a seal that it couldn't read at its start.
- **The watch only leaves out** a folder that's in no slot, or one that it failed to list, and never
  a file. That holds at its start and while it runs.
- **A slot is only scanned** for a seal or against one once the watch has said that it left out none
  of that slot's folders. That it knows of each one, and takes it up again, is only tested.
- **After a start, or a report of lost events,** no seal is trusted until its slot has been scanned
  or sealed again.

## What's only tested

- That a scan finds every path, and records folders, links and devices. The tests have hidden
  names, names that aren't UTF-8 and a deep tree. Devices are only tried by faked metadata.
- That a look finds a file that's open for writing, or that was written after the scan read it,
  even with its size and modified time put back.
- That no slow work comes between the last catch-up and the rename, whatever is staged elsewhere,
  and that a switch waits 10 seconds for a lull there.
- That disks mounted in a slot are synced and watched. Mounts are only tried on a fake disk.
- That commands fail once the boot folder has been moved or replaced.
- That the kernel reports each touch, and in order, which catching up relies on.
- That a seal from before modes and owners were recorded still loads.
- That seals and voids are loaded again after a restart, with whether a slot is out of tries, and
  that they, the entry and the slot's files survive a power cut.
- That the watcher starts, and `attempt` names a good slot, despite folders and seals that can't be
  read or an entry that can't be written, and that `attempt` waits 30 seconds for a watcher.
- Which names are slots, which users may send commands, the paths that are reported for a void seal,
  and the commands' output and the log.

The tests cut the power and fail the disk during a seal, a switch, an attempt and a clear. They
write to the slot before each file operation of the first three, for the first two also without an
event. They compare generated runs of changes, lost events, power cuts and commands with a plain
model. The scripts in test/ use the real kernel, with an overflowed event queue and a slot of 50,000
files, and compare a seal with Python's own walk and hashes. One fakes I/O errors, a full disk and
an old Linux, and is skipped without root, `strace` and `setarch`.

## The rules in detail

### The entry

The entry has up to three lines. The second is there until the new slot has booted, and the third if
the switch had a limit. It gives the tries used and the limit.

    next=b
    fallback=a
    tries=1/2

`switch`, `booted` and `rollback` are refused unless their slot matches a seal that isn't void. They
read it before they replace the entry, and again afterwards. If the second reading finds a change,
they name it and exit with 1, and say that the entry was rewritten. The new entry stays.

A touch after a switch leaves the entry where it is too. The watcher logs an error, and `booted`
won't release the fallback, but only `rollback` or the next `attempt` goes back.

A second switch is refused until the first has booted or been rolled back. If a switch leaves a
fallback that's void, isn't sealed or can't be read, it still goes ahead, and warns:

    bootslots: warning: fallback a can't be trusted

A limit only exists beside a fallback, so `booted` and `rollback` drop it, and `--tries` does
nothing if the switch leaves no fallback. Repeating the switch or sealing again gives no tries back,
and a repeat with another limit is refused. So is `booted`, until a try has been used.

### How `attempt` chooses

A slot is good if it can be read, and matches a seal that isn't void. `attempt` takes the first of
these that applies:

1. The next slot is good, and has a try left or no limit. It's named. With a limit, a try is used,
   and is on the disk first. Otherwise the entry isn't written.
2. The fallback is good. The entry goes back as by `rollback`, and the fallback is named, with one
   of these warnings. A slot that's out of tries first has its seal voided.

       bootslots: warning: slot a is out of tries, so going back to b
       bootslots: warning: slot a can't be trusted, so going back to b

3. The next slot is good, but out of tries. It's named, and the entry stays.
4. Otherwise, and with a missing or damaged entry, it exits with 1, and the entry stays.

In 1 and 3, it warns of a bad fallback as `switch` does. It checks the chosen slot as a switch
would, and once more just before it names it.

If `attempt` can't write its new entry, as on a full disk, or a void that has to come before that,
it leaves the entry as it is. It names the fallback if that's good, or else the next slot, and
checks that slot as it would any other. It exits with 0 and only this warning, and a later `attempt`
chooses afresh. Sealing and switching just fail on such a disk.

    bootslots: warning: the entry can't be written, so starting a

### Clearing a slot

`clear` is refused for the next boot, for the fallback (even one that's void or has no folder), for
a name with neither a folder nor a seal, and while the entry is damaged. It removes a link, and not
what that leads to. If the folder is gone already, it only drops the seal. It stops at the first
path that can't be removed, names that and exits with 1. The slot then has no good seal, and the
command can be run again.

**`clear` doesn't know which slot is running.** It only goes by the names in the entry. After
`switch b`, `attempt` and `rollback`, it empties b, though b may be the running system. It also
empties a slot that the entry only reaches by a link, or that another slot's links lead into.

### Bad disks

A command that syncs a slot covers every file and folder in it, whatever their modes, or else fails
and says to stage the files again. So a disk that refuses to sync, as a read-only image may, can't
hold a slot.

The watcher rescans every sealed slot when it starts, and when Linux has lost change events. One
that can't be read then holds up every switch, `booted` and rollback, even if it's the fallback.
Mend it, clear it, or move its folder away, which voids its seal. If such slots are all that keeps
`attempt` from naming one, it voids their seals and goes on.

A folder that can't be listed makes its slot unreadable, just as a file does, and the log names it.
One that's in no slot, such as `lost+found`, is ignored. Once the folder reads again, its slot can
be sealed and is watched, with no restart.

## What the watcher needs to start

Without any of these, the watcher exits with 1, and other commands with 2.

- /proc has to be mounted. Without it, the message wrongly says that `slots` isn't there.
- There have to be enough inotify watches, which is one for each folder of every slot, sealed or
  not. Otherwise it says that too many files are open, and a running watcher exits too. Raise
  `fs.inotify.max_user_watches`, or remove folders by hand, since `clear` needs the watcher.
- The boot folder has to exist, and the watcher has to be able to make `slots`, `seals` and `voided`
  in it, sync it, and list `slots`.
- Nothing else may hold a lock on the boot folder, as a second watcher or `flock` does. Anyone who
  can read the folder can take one.
- It has to be able to make its socket, at a path that works as described under Commands.
- No folder in `slots` whose name starts with `.marker-` may have anything in it. A start removes
  whatever has such a name.
- A folder that can't be listed has to fail steadily. If it passes the watcher's trial and then
  fails its watch ten times in a row, the watcher exits, even if it was already running.

Mount the slots' disk first. One start with an empty `slots` voids every seal.

## When `attempt` prints nothing

`attempt` can fail though a good slot exists. It then prints nothing on standard output, and says
why on standard error. It never chooses twice in one run, so have the first stage run it again a few
times before it gives up. A try that a failed run counted stays used, so a slot can run out of tries
without ever being started.

| What happened | What to do |
|-|-|
| The chosen slot changed or became unreadable part way through | Run it again, and it chooses afresh |
| Change events were lost, or other slots were too busy | Stop any staging, and run it again |
| The entry was rewritten, but the sync after that failed | Run it again |
| Its output was lost, or the watcher died before answering | Start the watcher if need be, and run it again |
| No watcher came within 30 seconds | See what the watcher needs, above |
| The chosen slot reads well, but can't be synced or has a file open for writing | It fails each time, and never goes back by itself. Close the file, mend the disk, or run `rollback` |
| Not even an empty file can be made in `slots` | Free some space, or make the disk writable |
| The entry is missing or damaged | Write it by hand, or remove it and `switch` to a good slot |
| The entry names no good slot, though another is good | Remove the entry, and `switch` to that slot. If there's no fallback, the `switch` alone will do |
| The files are right, but their seal is void, damaged or can't be read | Make sure of the files, and `seal` the slot again |

The last two are easy to come by once there's no fallback. A bare `touch` voids a seal, and so does
opening a file to write and writing nothing. And a `booted` that fails after it has rewritten the
entry has still released the fallback.

## Other limits

- An edit of the entry during a command isn't noticed, and is overwritten, even if it damages it.
- While the entry is damaged, `status` fails and shows no slot.
- A `seal` that fails at its last sync can still give a good seal after a restart.
- A touch is forgotten if the watcher is stopped before the void is saved, as during a long command
  or on a failing disk, and the slot still matches.
- If a seal's file is damaged or removed, the running watcher goes on trusting its own copy, and the
  next start has no seal for that slot.
- If `control.sock` or `seals` is removed, only a restart of the watcher brings it back.
- One failed read of the next slot makes `attempt` go back for good, with no try used. `status` may
  still call that slot sealed, and you can switch to it again.
- `check` can say that a slot matches though it changed during the check. The next command knows.
- A flood of tiny writes in any slot can hold up commands for half a minute, and make them fail.
- `clear` takes minutes on a tree that's over about 2,300 folders deep, and other commands wait.
- If no file can be made in `slots`, `clear` stops after each 1,000 paths. Run it until it's done.

## What it can't see

- A write in the few system calls between a switch's last catch-up and its rename doesn't keep the
  entry from being replaced. The command then fails, and the seal is void.
- A write after `attempt` has last caught up doesn't keep the slot from being named, and nor does an
  unreported one to a file that its last look has passed.
- Linux reports no write through a mapping or through a hard link outside the slot, no mount over a
  sealed slot, and nothing in a folder whose path is over 4,096 bytes. The next scan finds those
  changes, and every switch makes one on each side of its rename. So one that's made late in a
  switch may only be found once the entry has been replaced. It's missed if it's also put back in
  between, in a way that leaves the file's change time as it was.
- Slots that share files by hard links, as after `cp -al`, both change if one is written in place.
  `status` calls the other one sealed until its next scan.
- No scan finds a change of times or extended attributes, or of the mode or owner of the slot's own
  folder. That includes a file capability, which can be as strong as the setuid bit. An older seal
  has no modes or owners at all, until its slot is sealed again.
- Linux only tells whether a file is open for writing if it's on a local disk, and the watcher is
  root or owns it. Any other file is taken to be closed.
- A symbolic link is sealed as a link, wherever it leads. A file outside the slot that it leads to
  can change freely.
- A bind mount from the same disk isn't recognized. Restart the watcher after making one in a slot.
  `clear` relies on Linux refusing to remove one, which isn't tested. If the slot's own folder is
  one, what's in it counts as the slot's, and is removed.
- A slot that's changed and put back unseen keeps its seal, as when the watcher is down, events are
  lost, or the change is inside a folder that can't be listed.
- After a sync of a slot has failed, its files may read back well and yet not be on the disk. The
  message says to stage them again, but a second `seal` goes ahead whether you have or not.
- On a disk with no journal, such as FAT, a power cut during the rename can lose the entry.
