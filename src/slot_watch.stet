// Watches every slot's folder, and sorts what happens there by slot.
import error
import file_watch
import io
import system
import tasks
import unix
import ./markers
import ./slots { Slot }
import ./watch_gaps { WatchGaps }

// A marker normally comes back at once. This only ends the wait if the watch has gone deaf.
const marker_wait = 30s

// Steady writing raises far fewer changes than this during one catch-up. More are a backlog.
const max_quick_changes = 1000

// How long a switch waits for a lull in the other slots.
const lull_wait = 10s

// `touched` has each slot's paths, with "." for its own folder.
pub data Activity { touched: Map<Text, Set<Text>> = Map(), events_lost: Bool = false }

pub spec fn Activity.has_touch(self, slot: Str, path: Str) -> Bool {
  @touched.get(slot) is some(paths) and paths.has(path)
}

// Returns true if the slot was touched, or may have been.
pub fn Activity.concerns(self, slot: Str) -> Bool { @events_lost or @touched.has(slot) }

// A change counts as a touch, whatever its kind, if the first part of its path is a slot's name.
spec fn Activity.accounts_for(self, change: unix.Change) -> Bool {
  if change.kind is :watch_ended { return true }
  if change.kind is :events_lost { return @events_lost }
  name = system.escaped_name(change.name)
  every slot: Slot, path: Text {
    if name == slot.bytes + ['/'] + path or (name == slot and path == ".") {
      @has_touch(slot, path)
    }
  }
}

spec fn Activity.includes(self, earlier: Activity) -> Bool {
  (@events_lost or not earlier.events_lost)
    and every slot: Text, path: Text { @has_touch(slot, path) or not earlier.has_touch(slot, path) }
}

pub unique type SlotWatch {
  path: Path,
  tree: file_watch.TreeWatch,
  gaps: WatchGaps,
  pub readonly pending: Activity = Activity {},
  marker_count: Int = 0,
}
  // Nothing is forgotten until it's handed over.
  claim every method except [take_activity] { @pending.includes(old @pending) }

// `folder` is the slots folder, opened from `path`.
pub fn SlotWatch.start(path: Path, folder: io.Folder) -> SlotWatch {
  // Nothing is left out but by the filter, which has its own claim.
  claim before file_watch.watch_tree_filtered(_, excluded) { excluded.is_empty() }

  markers.remove_leftovers(folder)
  var gaps = WatchGaps.new(path)
  loop {
    tree = file_watch.watch_tree_filtered(path, [], (name, is_folder) => {
      claim result == gaps.may_leave_out(name, is_folder)

      gaps.leaves_out(name, is_folder)
    }) catch e {
      gaps.allow_retry(e)
      continue
    }

    gaps.finish_setup()
    return SlotWatch { path, tree, gaps }
  }
}

// Fails if a folder of the slot couldn't be read, and so isn't watched.
pub fn SlotWatch.require_watched(self, slot: Slot) { @gaps.require_none_in(slot) }

// If such a folder reads again, this sets the watch up afresh, which is reported as lost events.
pub fn SlotWatch.retry_gaps(edit self) {
  if @gaps.forget_mended() { @tree.rescan() }
}

// Linux doesn't report a mount, so the watch may still be on the folder that's under one. If the
// slot has a mount point, this sets the watch up afresh, which is reported as lost events.
pub fn SlotWatch.follow_mounts(edit self, folder: io.Folder, slot: Slot) {
  if not slots.mount_points(folder, slot).is_empty() { @tree.rescan() }
}

// Returns what has been collected since the last call.
pub fn SlotWatch.take_activity(edit self) -> Activity {
  claim identical(result, old @pending)
  claim @pending.touched.is_empty() and not @pending.events_lost

  replace(edit @pending, Activity {})
}

// Collects the next changes, unless the task is canceled first.
pub fn SlotWatch.wait(edit self) { _ = @read_changes() }

// Linux doesn't report that a folder above this one was moved, or a link on the way repointed.
pub fn SlotWatch.is_in_place(self, folder: io.Folder) -> Bool {
  io.stat(@path) is some(named) and folder.stat()?.is_same_file(named) == true
}

// Whether there was much to do between creating a marker and reading of it.
pub type Pace = quick | slow

// Collects every change that was made before this call, or else learns that some were lost.
//
// Waiting for a quiet moment couldn't promise that. But events arrive in order, so this creates a
// file of its own, and reads until that's reported.
pub fn SlotWatch.catch_up(edit self, folder: io.Folder) -> Pace {
  claim if succeeds {
    last SlotWatch.leave_marker returned marker
      and last SlotWatch.read_to_marker(_, marker) returned some(latest)
      and latest == result
  }

  is_in_place = @is_in_place(folder)
  pace = tasks.limit_waits(marker_wait, () => {
    loop {
      if @read_to_marker(@leave_marker(folder)) is some(found) { return found }
    }
  })

  // This comes last, so that the changes up to now aren't lost.
  if not is_in_place {
    @tree.close()
    fail error.other("the slots folder was moved or removed")
  }

  pace
}

// Catching up may miss what changes while it runs, so this repeats it until it has been quick.
pub fn SlotWatch.catch_up_closely(edit self, folder: io.Folder) {
  claim if succeeds { last SlotWatch.catch_up returned :quick }

  deadline = Clock.monotonic() + lull_wait
  while @catch_up(folder) is :slow {
    if Clock.monotonic() > deadline { fail error.other("the slots are too busy, so try again") }
  }
}

fn SlotWatch.leave_marker(edit self, folder: io.Folder) -> Text {
  claim before io.Folder.create_new(_, path) { path.starts_with(markers.prefix) }

  // Each marker has a new name, so an earlier one's events can't be taken for this one's.
  claim @marker_count > old @marker_count
  claim if succeeds {
    result == "{markers.prefix}{@marker_count}" and io.Folder.create_new(folder, result) returned _
  }

  @marker_count += 1
  marker = "{markers.prefix}{@marker_count}"
  markers.raise_event(folder, marker)
  marker
}

// Returns none if events were lost, since the marker's may have been among them.
fn SlotWatch.read_to_marker(edit self, marker: Str) -> Pace? {
  claim if succeeds and result is not none {
    last SlotWatch.read_changes returned some(changes)
      and changes.any(change => change.name == marker.bytes)
  }

  var count = 0, pace = Pace.quick
  loop {
    changes = @read_changes() else fail error.other("changes in the slots aren't being reported")

    // For one change to a folder, the watch may have had to go through a whole tree.
    count += changes.size
    if count > max_quick_changes or changes.any(change => change.is_folder) { pace = :slow }

    if changes.any(change => change.name == marker.bytes) { return pace }
    if changes.any(change => change.kind is :events_lost) { return none }
  }
}

// Waits for changes, and collects them. Returns none if the wait was cut short.
fn SlotWatch.read_changes(edit self) -> List<unix.Change>? {
  claim SlotWatch.next_changes.calls.size == 1
  claim if succeeds {
    last SlotWatch.next_changes returned reported and reported == result
  }

  claim if succeeds and result is some(changes) {
    changes.all(change => change.kind is not :watch_ended)
  }

  // None is dropped, even if the watch has ended.
  claim every SlotWatch.next_changes returned reported {
    changes = reported else []
    every change in changes { @pending.accounts_for(change) }
  }

  changes = try @next_changes()
  for at, change in changes {
    invariant every earlier in changes[..at] { @pending.accounts_for(earlier) }

    @collect(change)
  }

  if changes.any(change => change.kind is :watch_ended) {
    fail error.other("the slots folder was moved or removed")
  }

  changes
}

// Returns what the tree reports, and each gap that has changed. The list is empty if the tree has
// to be set up again, which the next call reports as lost events.
fn SlotWatch.next_changes(edit self) -> List<unix.Change>? {
  claim file_watch.TreeWatch.next_skipping.calls.size == 1
  claim every file_watch.TreeWatch.next_skipping returned reported {
    succeeds and (result else []).starts_with(reported else [])
  }

  claim if succeeds and result is some(changes) {
    every change in changes {
      change.kind is :unreadable
        or (last file_watch.TreeWatch.next_skipping returned some(reported)
          and reported.has(change))
    }
  }

  reported = @tree.next_skipping((name, is_folder) => {
    claim result == @gaps.may_leave_out(name, is_folder)

    @gaps.leaves_out(name, is_folder)
  }) catch e {
    @gaps.allow_retry(e)
    return []
  }

  @gaps.finish_read(reported)
}

fn SlotWatch.collect(edit self, change: unix.Change) {
  claim @pending.accounts_for(change)

  match change.kind {
    :watch_ended => {}
    :events_lost => @pending.events_lost = true
    :created | :removed | :written | :closed_after_write | :metadata_changed | :moved_away
        | :moved_here | :unreadable => {
      name = system.decode_file_name(change.name)
      (slot, path) = name.cut('/')
      if Slot.of(slot) is not none {
        @pending.touched.get_or_insert(slot, Set()).add(path else ".")
      }
    }
  }
}
