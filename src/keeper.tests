// The helpers that the parts' tests share, and then a plain model of the whole keeper.
import file_details
import io
import system { Disks, FakeDisk, FakeLog }
import unix { FakeWatch }

with Fs, Disk, Disks, FileInfo, FileControl = FakeDisk.new(),
  Watch = FakeWatch.new(),
  Log = FakeLog.new()

const on_a = "next=a\n"
const trying_b = "next=b\nfallback=a\n"

fn start_keeper() -> Keeper { Keeper.start(BootFolder.open("boot")) }

// Returns a keeper whose slots a and b are sealed.
fn two_sealed() -> Keeper {
  io.make_folders("boot")
  var keeper = start_keeper()
  names: List<Slot> = ["a", "b"]
  for slot in names {
    io.make_folders("boot/slots/{slot}/lib")
    io.save("boot/slots/{slot}/kernel", "kernel {slot}")
    expect keeper.seal(slot) == 2
  }

  keeper.tend()
  keeper
}

fn running_a() -> Keeper {
  var keeper = two_sealed()
  _ = keeper.move_entry(:switch("a"))
  keeper
}

fn entry_text() -> Text { io.read_text("boot/entry") }

fn Keeper.restart(take self) -> Keeper {
  _ = take self
  var keeper = start_keeper()
  keeper.tend()
  keeper
}

// Cuts the power, and returns the next keeper.
fn Keeper.power_cut(take self, seed: Int) -> Keeper {
  _ = take self
  Disk.restart(seed)
  var keeper = start_keeper()
  keeper.tend()
  keeper
}

fn Keeper.notice(edit self) {
  @wait()
  @tend()
}

fn overwrite(path: Path, text: Str) { io.open_to_write(path).write_at(0, text) }

// The watch doesn't report this.
fn change_unseen(slot: Str) {
  Fs.files["boot/slots/{slot}/kernel"] = copy "KERNEL {slot}".bytes
}

fn lose_events() { Watch.emit(-1, :events_lost, false, 0, []) }

table SlotName | slot: Slot {
  a            | "a"
  b            | "b"
  c            | "c"
}

type SmallLimit = Int where 1 <= it <= 3

type Mode = Int where 0 <= it <= 0o7777

// None of these keeps an empty file from being made in slots/.
type Blockage = full_disk | boot_folder | seals | voided | file_in_the_way

fn set_lasting_mode(path: Path, mode: Mode) {
  file_details.chmod(path, mode)
  io.sync(path)
}

fn set_blocked(blockage: Blockage, is_blocked: Bool) {
  mode = if is_blocked { 0o555 } else { 0o755 }
  match blockage {
    :full_disk => Fs.free_bytes = if is_blocked { 0 } else { 1_000_000 }
    :boot_folder => set_lasting_mode("boot", mode)
    :seals => set_lasting_mode("boot/seals", mode)
    :voided => set_lasting_mode("boot/voided", mode)
    :file_in_the_way => if is_blocked {
      Fs.write_file("boot/entry.new/file", "in the way")
    } else {
      io.remove_tree("boot/entry.new")
    }
  }
}

// The model

table FileName | path: Str {
  kernel       | "kernel"
  hidden       | ".hidden"
}

// With so few choices, a slot is often changed back to what its seal has.
type Step =
  | write(SlotName, FileName, is_original: Bool, is_reported: Bool)
  | remove(SlotName, FileName)
  | chmod_while_down(SlotName, FileName, is_private: Bool)
  | lose_events
  | power_cut
  | seal(SlotName)
  | check(SlotName)
  | switch(SlotName)
  | switch_with_limit(SlotName, SmallLimit)
  | booted(SlotName)
  | rollback
  | attempt
  | attempt_on_full_disk
  | clear(SlotName)

type Steps = List<Step> where it.size <= 24

// One slot, as NOTES.md describes it. Nothing here may call the real code.
data ModelSlot {
  files: ModelFiles,
  sealed: ModelFiles? = none,
  is_void: Bool = false,
  is_out_of_tries: Bool = false,
}

type ModelFiles = Map<Text, ModelFile>
data ModelFile { text: Text, is_private: Bool = false }

fn ModelSlot.touch(edit self) { @is_void = @sealed is not none }

// Returns true if the seal is still good.
fn ModelSlot.scan(edit self) -> Bool {
  if @sealed != @files { @touch() }
  @sealed is not none and not @is_void
}

fn ModelSlot.differences(self) -> Map<Text, Difference> {
  var found = Map<Text, Difference>()
  for name in FileName.all {
    match (@sealed?.get(name.path), @files.get(name.path)) {
      (none, some(_)) => found[name.path] = :added
      (some(_), none) => found[name.path] = :removed
      (was, now) => if was != now { found[name.path] = :altered }
    }
  }

  found
}

data Model {
  slots: Map<SlotName, ModelSlot>,
  next: SlotName,
  fallback: SlotName?,
  used: Int = 0,
  limit: Int? = none,
}

// Returns true if the entry may be pointed there.
fn Model.point(edit self, next: SlotName, fallback: SlotName?) -> Bool {
  if fallback is some(kept) { _ = @slots[kept].scan() }
  if not @slots[next].scan() { return false }
  (@next, @fallback) = (next, fallback)
  if fallback is none { (@used, @limit) = (0, none) }
  true
}

fn Model.switch_with_limit(edit self, name: SlotName, limit: Int) -> Bool {
  if @fallback is not none {
    return name == @next and @limit == limit and @point(name, @fallback)
  }

  if name == @next { return @point(name, none) }
  if not @point(name, @next) { return false }
  @limit = limit
  true
}

// These are the four cases of README.md, in order.
fn Model.attempt(edit self) -> Chosen? {
  next = @next
  is_next_good = @slots[next].scan()
  is_fallback_good = @fallback is some(kept) and @slots[kept].scan()
  has_try = @limit != @used
  untrusted_fallback = if is_fallback_good { none } else { @fallback?.slot }
  staying = Chosen { slot: next.slot, outcome: :stayed(untrusted_fallback) }
  if is_next_good and has_try {
    if @limit is not none { @used += 1 }
    return staying
  }

  if is_fallback_good and @fallback is some(kept) {
    if not has_try {
      @slots[next].touch()
      @slots[next].is_out_of_tries = true
    }

    expect @point(kept, none)
    return Chosen { slot: kept.slot, outcome: :went_back(next.slot, not has_try) }
  }

  if is_next_good { staying } else { none }
}

// An attempt that would change the entry leaves it, and names the fallback if that's good.
fn Model.attempt_on_full_disk(edit self) -> Chosen? {
  var with_room = copy self
  chosen = with_room.attempt()
  _ = @slots[@next].scan()
  good_fallback = if @fallback is some(kept) and @slots[kept].scan() { @fallback } else { none }
  if (with_room.next, with_room.used) == (@next, @used) { return chosen }
  slot = (good_fallback else @next).slot
  Chosen { slot, outcome: :entry_unwritten }
}

fn Keeper.accepts(edit self, move: Move) -> Bool {
  moved = @move_entry(move) catch e {
    expect e is Refusal(:void(_, _) | :not_sealed(_)) | entry.Refusal(_)
    return false
  }

  // The fallback is warned of unless it has an intact seal.
  is_doubted = moved.entry.fallback is some(kept) and @seals.state(kept) != :intact
  expect moved.untrusted_fallback == if is_doubted { moved.entry.fallback } else { none }

  // Each slot that the new entry names matches its seal, or is known not to.
  for slot in [some(moved.entry.next), moved.entry.fallback].filter_map(named => named) {
    seal = @seals.by_slot[slot]
    expect seal.state is :void or seal.manifest == slots.scan(@folder.slots, slot).manifest
  }

  true
}

fn take_step(take keeper: Keeper, edit model: Model, step: Step) -> Keeper {
  match step {
    :write(name, file, is_original, is_reported) => {
      path = "boot/slots/{name.slot}/{file.path}"
      text = "{if is_original { "kernel" } else { "KERNEL" }} {name.slot}"
      model.slots[name].files.get_or_insert(file.path, ModelFile { text }).text = text
      if is_reported {
        io.save("boot/slots/{name.slot}/{file.path}", text)
        model.slots[name].touch()
      } else {
        Fs.files[path] = copy text.bytes
      }
    }
    :remove(name, file) => if model.slots[name].files.swap_remove(file.path) is not none {
      io.remove("boot/slots/{name.slot}/{file.path}")
      model.slots[name].touch()
    }
    :chmod_while_down(name, file, is_private) => if model.slots[name].files.has(file.path) {
      _ = keeper.catch_up()
      _ = take keeper
      path: Path = "boot/slots/{name.slot}/{file.path}"
      file_details.chmod(path, if is_private { 0o600 } else { 0o644 })
      io.sync(path)
      model.slots[name].files[file.path].is_private = is_private
      keeper = start_keeper()
      keeper.tend()
      for _, edit slot in model.slots { _ = slot.scan() }
    }
    :lose_events | :power_cut => {
      if step is :lose_events { lose_events() }
      _ = keeper.catch_up()
      if step is :power_cut { keeper = keeper.power_cut(0) } else { keeper.tend() }
      for _, edit slot in model.slots { _ = slot.scan() }
    }
    :seal(name) => {
      files = model.slots[name].files
      expect keeper.seal(name.slot) == files.size + 1  // Each slot also has lib/.
      model.slots[name] = ModelSlot { files, sealed: files }
    }
    :check(name) => if model.slots[name].sealed is none {
      expect keeper.check(name.slot) fails Refusal.not_sealed(_)
    } else {
      is_void = not model.slots[name].scan()
      expect keeper.check(name.slot)
        == Comparison { differences: model.slots[name].differences(), is_void }
    }
    :switch(name) => expect keeper.accepts(:switch(name.slot))
      == if name == model.next {
        model.point(name, model.fallback)
      } else {
        model.fallback is none and model.point(name, model.next)
      }
    :switch_with_limit(name, limit) => expect keeper.accepts(:switch_with_limit(name.slot, limit))
      == model.switch_with_limit(name, limit)
    :booted(name) => expect keeper.accepts(:booted(name.slot))
      == (name == model.next
        and (model.limit is none or model.used > 0)
        and model.point(name, none))
    :attempt | :attempt_on_full_disk => {
      set_blocked(:full_disk, step is :attempt_on_full_disk)
      expected = if step is :attempt { model.attempt() } else { model.attempt_on_full_disk() }
      if expected is some(chosen) {
        expect keeper.attempt() == chosen
      } else {
        expect keeper.attempt() fails entry.Refusal.no_good_slot
      }

      set_blocked(:full_disk, false)
    }
    :clear(name) => if name == model.next or name == model.fallback {
      expect keeper.clear(name.slot) fails Refusal.is_next(_) | Refusal.is_fallback(_)
    } else {
      expect keeper.clear(name.slot) == model.slots[name].files.size + 1
      model.slots[name] = ModelSlot { files: Map() }
      io.make_folders("boot/slots/{name.slot}/lib")
    }
    :rollback => expect keeper.accepts(:rollback)
      == (model.fallback is some(fallback) and model.point(fallback, none))
  }

  keeper
}

test "any run of changes, losses, power cuts and commands agrees with a plain model" (
  is_trying_b: Bool,
  first_limit: SmallLimit?,
  steps: Steps,
) {
  set_time_limit(120s)
  var keeper = running_a(), model = Model { slots: Map(), next: :a, fallback: none }
  io.make_folders("boot/slots/c/lib")
  model.slots[:c] = ModelSlot { files: Map() }
  for name in [SlotName.a, :b] {
    files: ModelFiles = Map.of_pairs([("kernel", ModelFile { text: "kernel {name.slot}" })])
    model.slots[name] = ModelSlot { files, sealed: files }
  }

  first: List<Step> = match first_limit {
    _ if not is_trying_b => []
    some(limit) => [:switch_with_limit(:b, limit), :attempt]
    none => [:switch(:b)]
  }

  checks = SlotName.all.map(name => Step.check(name))
  for step in first + steps + checks + [Step.attempt, :power_cut] {
    keeper = take_step(keeper, edit model, step)
    second_line = if model.fallback is some(name) { "fallback={name.slot}\n" } else { "" }
    third_line = if model.limit is some(limit) { "tries={model.used}/{limit}\n" } else { "" }
    expect entry_text() == "next={model.next.slot}\n{second_line}{third_line}"
    expect keeper.status().slots.map(slot => slot.is_out_of_tries)
      == SlotName.all.map(name => model.slots[name].is_out_of_tries)
  }
}
