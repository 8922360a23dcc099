# bootslots

Watches a boot folder's slots while updates are staged, and switches the boot entry between them
atomically, never to a slot whose files have changed since it was sealed. It's for Linux.

Build it with `stet release -o out/bootslots`, and put `out` on your PATH.

## Using it

    mkdir -p boot/slots/a boot/slots/b
    bootslots --boot boot watch &        # keep this running; it logs to standard error
    sleep 1

    echo one > boot/slots/a/kernel
    bootslots --boot boot seal a
    bootslots --boot boot switch a

    echo two > boot/slots/b/kernel       # stage an update
    bootslots --boot boot seal b
    echo oops >> boot/slots/b/kernel     # this voids the seal
    bootslots --boot boot switch b       # refused: changed kernel
    bootslots --boot boot seal b
    bootslots --boot boot switch b       # next: b, fallback: a
    bootslots --boot boot booted b       # once b has come up

| Command | What it does |
|-|-|
| `watch` | Watches `slots/`, and carries out the other commands, which fail without it |
| `seal SLOT` | Syncs the slot, and records its paths, sizes and SHA-256 hashes |
| `check SLOT` | Lists each path that was added, removed or altered since the seal |
| `switch SLOT` | Rescans the slot and makes it the next boot. The slot before becomes the fallback |
| `booted SLOT` | Releases the fallback. Run it from the new slot, once that has come up |
| `rollback` | Withdraws a switch that hasn't booted, and points the entry at the fallback |
| `status` | Shows the entry, each slot's seal, and the paths that voided one |

A command exits with 0 if it's done, 1 if it was refused, failed or found a void seal, 2 for a bad
command line or no answer from the watcher, and 3 if its output was lost.

The boot loader reads `boot/entry`, whose second line is only there until the new slot has booted:

    next=b
    fallback=a

Commands reach the watcher by `boot/control.sock`. If the disk can't hold a socket, as FAT can't,
give every command the same `--socket PATH`.

## What's proved

- Comparing two manifests reports every added, removed or altered path as what it is, and no other.
- The entry is only replaced if a scan made for that request equals the slot's seal, that seal isn't
  void, and no seal is waiting for a rescan. The new copy has been synced by then.
- A void seal stays void until the slot is sealed again. Once it's been told of lost events, the
  table of seals trusts none until that slot is scanned or sealed again.
- The rules for the entry keep the slot before a switch as the fallback until `booted` names the new
  one, or a rollback returns to it. They refuse only a second switch before then, a `booted` for
  another slot, and a rollback with no fallback.

## What's only tested

Scanning a folder, turning the kernel's events into touches and losses, the text of the entry and
the seals, keeping them across a restart, and the commands and the log. The tests cut the power and
fail the disk during a seal and a switch, and write to the slot before each of their file
operations. The scripts in test/ use the real kernel, with an overflowed event queue and a slot of
20,000 files.

## What it can't see

- A write in the few system calls between a switch's last look and its rename doesn't stop the
  switch. It voids the seal just afterwards, like any later write.
- Linux reports no write through a mapping or through a hard link outside the slot, no mount over a
  sealed slot, and nothing in a folder whose path is over 4,096 bytes. The next scan finds those
  changes, and every switch makes one.
- A file that's changed and put back while the watcher is down, or while events are lost, leaves
  the seal intact.
