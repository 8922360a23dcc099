// The ways that a seal comes to be void.
part of keeper

// The seal is already void in memory, so a failing disk doesn't stop the watcher here.
fn Keeper.record_void(edit self, slot: Str) {
  log.voided(slot)
  @folder.void_seal(slot) catch e {
    log.void_unsaved(slot, "{e}")
    @unsaved_voids.add(slot)
  }

  current = @folder.read_entry() catch e {
    log.entry_unreadable("{e}")
    return
  }

  if current?.next == slot or current?.fallback == slot { log.entry_names_void(slot) }
}

fn Keeper.void_unread_seals(edit self, names: [Text]) {
  claim every slot in names {
    not (old @unread_seals).has(slot) or BootFolder.void_seal(_, slot) called
  }

  for at, slot in names {
    invariant every other in names[..at] { not @unread_seals.has(other) }
    invariant every other: Text {
      @unread_seals.has(other)
        or not (old @unread_seals).has(other)
        or BootFolder.void_seal(_, other) called
    }

    if @unread_seals.swap_remove(slot) { @record_void(slot) }
  }
}

fn Keeper.void_unreadable(edit self, names: [Text]) {
  // No seal is voided but those, and none whose slot has been rescanned.
  claim every slot: Text {
    @seals.state(slot) == (old @seals).state(slot)
      or (names.has(slot)
        and (old @seals).state(slot) == :unchecked
        and @seals.state(slot) == :void)
  }

  for slot in names {
    if @seals.state(slot) != :unchecked { continue }
    log.giving_up_on(slot)
    @seals.touch(slot)
    @record_void(slot)
  }
}

// Unlike other voids, this one has to be on the disk before the caller goes on.
fn Keeper.void_out_of_tries(edit self, slot: Slot) {
  claim if succeeds and (old @seals).state(slot) is not none {
    @seals.state(slot) == :void and BootFolder.void_out_of_tries(_, slot) returned _
  }

  was = @seals.state(slot) else return
  @seals.touch(slot)
  if was is not :void { log.voided(slot) }
  @folder.void_out_of_tries(slot) catch e {
    @unsaved_voids.add(slot)
    log.void_unsaved(slot, "{e}")
    fail Unwritten { cause: e }
  }

  @seals.mark_out_of_tries(slot)
}

// This runs at every event, so it doesn't log a failure again.
fn Keeper.retry_voids(edit self) {
  // A void is only crossed off once it has been saved.
  claim every slot: Text {
    @unsaved_voids.has(slot)
      or not (old @unsaved_voids).has(slot)
      or BootFolder.void_seal(_, slot) returned _
  }

  for slot in @unsaved_voids.keys() {
    @folder.void_seal(slot) catch _ { continue }
    @unsaved_voids.swap_remove(slot)
  }
}

spec fn saves_new_voids(was: Seals, now: Seals) -> Bool {
  every slot: Text {
    now.state(slot) != :void or was.state(slot) == :void or BootFolder.void_seal(_, slot) called
  }
}

// Staging into a slot that was sealed changes all of it, which mustn't flood the log or the memory.
const max_reported_paths = 1000

fn Keeper.report_changed(edit self, slot: Str, paths: [Text]) {
  edit reported = @changed.get_or_insert(slot, Set())
  for path in paths {
    if reported.size == max_reported_paths { return }
    if not reported.add(path) { continue }
    log.changed(slot, path)
    if reported.size == max_reported_paths { log.no_more_changes(slot) }
  }
}

fn Keeper.changed_paths(self, slot: Str) -> List<Text> {
  @changed.get(slot)?.keys().sorted() else []
}
