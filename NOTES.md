# Notes

## Open questions about the spec
- **A slot is touched after the entry was switched to it, and before it has booted.** The spec says
  that a touch "keeps the entry where it was", so the entry stays, and still names that slot. The
  watcher logs an error, and `booted` won't release the fallback. Should it roll back by itself?
- **The slot that a switch leaves has a void seal.** It becomes the fallback anyway, with a warning,
  since refusing would trap the appliance on a damaged slot. So "the slot that the entry names" is
  taken to be its `next` slot, and not its fallback.
- **A second switch comes before the first has booted.** It's refused, because the entry has room
  for one fallback and the spec would need two. `rollback` withdraws the first switch.
- **Modes, owners and times** aren't in a seal, since the spec lists only names, sizes and contents.
  A `chmod` is a touch if the watcher sees it, but no scan finds one. Should a seal record them?

## Rules that must always hold
1. Comparing a seal with a scan reports every added, removed or altered path, and nothing else.
2. The entry is never switched to a slot that differs from its seal at that moment.
3. Touching a sealed slot voids its seal until it's sealed again, and doesn't move the entry.
4. The entry is never seen half-written, even after a power cut.
5. The slot that I switch away from stays my fallback until the new one has booted.
6. After change events are lost, nothing is switched until every sealed slot has been scanned again.
