// bootslots --boot FOLDER [--socket PATH] COMMAND
//
// `watch` runs the watcher. Every other command is a request to it.
import cli
import file_watch
import io
import system
import unix
import ./boot_folder { BootFolder }
import ./control
import ./entry { Limit }
import ./keeper { Keeper }
import ./markers
import ./requests { Request }
import ./seals { Seals }
import ./slot_watch { SlotWatch }
import ./slots { Slot }

// The claims on `replace_entry` and its callers cover every way that the entry is changed. To begin
// with, only these calls may change a file.
claim never uses files except [
  files.read,
  io.Folder.open_to_edit,
  io.Folder.lock,
  io.sync,
  io.Folder.sync,
  Disk.sync,
  unix.FileControl.sync_filesystem,
  io.File.sync,
  io.File.close,
  io.Folder.make_folders,
  io.Folder.save,
  io.Folder.remove,
  io.Folder.create_new,
  io.File.add,
  io.Folder.rename,
]

// No sync uses a folder's own handle, which would go on failing after one failure.
claim before io.Folder.sync(_, path) { path != "" }

// These are never given the entry's name.
claim before io.Folder.make_folders(_, path) {
  path is "slots" | "seals" | "voided" | "out-of-tries"
}

claim before io.Folder.save(_, path) { path.starts_with("seals/") }

claim before io.Folder.remove(_, path) {
  path.starts_with("seals/")
    or path.starts_with("voided/")
    or path.starts_with("out-of-tries/")
    or path.starts_with("slots/")
    or path.starts_with(".marker-")
    or path == "entry.new"
}

// The rest have only these callers, whose own claims say which files they change.
claim never uses io.Folder.create_new except [BootFolder.draft_entry, markers.raise_event]
claim never uses io.File.add except [BootFolder.draft_entry]

claim never uses io.Folder.rename except [
  BootFolder.publish,
  BootFolder.void_seal,
  BootFolder.void_out_of_tries,
]

claim never uses BootFolder.publish except [Keeper.replace_entry]
claim never uses Keeper.replace_entry except [Keeper.move_entry, Keeper.attempt]

// What the watch reports has one way to go, and each step on it claims that it drops nothing.
claim never uses unix.Watch except [
  SlotWatch.start,
  SlotWatch.read_changes,
  file_watch.TreeWatch.close,
]

claim never uses SlotWatch.start except [Keeper.start]
claim never uses SlotWatch.take_activity except [Keeper.apply_activity]

// The claims on `Keeper.seal` and `Keeper.recheck` cover every way that a seal comes to be trusted.
claim never uses io.Folder.save except [BootFolder.save_seal]
claim never uses BootFolder.save_seal except [Keeper.seal]
claim never uses Seals.seal except [Keeper.seal]
claim never uses Seals.restored except [Keeper.start]
claim never uses Seals.recheck except [Keeper.recheck]
claim never uses slots.scan except [Keeper.seal, Keeper.recheck]

// Only `Keeper.clear` drops a seal, or removes anything from a slot.
claim never uses io.Folder.remove except [
  BootFolder.empty_slot,
  BootFolder.remove_seal,
  BootFolder.remove_void_seal,
  BootFolder.discard_draft,
  markers.remove_leftovers,
  markers.raise_event,
]

claim never uses BootFolder.empty_slot except [Keeper.clear]
claim never uses BootFolder.remove_seal except [Keeper.clear]
claim never uses Seals.remove except [Keeper.clear]

// The claims on `serve_client` cover every way that a command is carried out.
claim never uses Keeper.seal except [requests.answer]
claim never uses Keeper.check except [requests.answer]
claim never uses Keeper.status except [requests.answer]
claim never uses Keeper.move_entry except [requests.answer]
claim never uses Keeper.attempt except [requests.answer]
claim never uses Keeper.clear except [requests.answer]
claim never uses requests.answer except [control.serve_client]

// Seals the slots of a boot folder, and switches its boot entry between them.
data Options {
  boot: cli.File,     // the folder that has slots/ and the entry
  socket: cli.File?,  // the watcher's socket, if not FOLDER/control.sock
  command: Command,
}

type Command =
  | watch  // watch the slots, and serve the other commands
  | seal(slot: Slot)  // record what a slot holds
  | check(slot: Slot)  // list how a slot differs from its seal
  | switch(slot: Slot, Switch)  // make a sealed slot the next boot
  | booted(slot: Slot)  // report that the slot has booted, which releases the fallback
  | rollback  // withdraw a switch, and go back to the fallback
  | attempt  // print the slot to start at this power-on, and count its try or go back
  | clear(slot: Slot)  // remove all that a slot holds, and its seal
  | status  // show the entry and each slot's seal

data Switch {
  tries: Limit?,  // go back to the fallback if the slot hasn't booted after N tries
}

Switch is cli.Cli { tries as "--tries N" }

Options is cli.Cli {
  boot as "-b --boot FOLDER", socket as "--socket PATH", command as "COMMAND"
}

const refused: u8 = 1
const no_answer: u8 = 2
const output_lost: u8 = 3

fn main() -> u8 {
  options = cli.read<Options>("bootslots") catch e { return cli.report(e) }
  folder = options.boot.path()
  socket: Path = if options.socket is some(named) { named.path() } else { "{folder}/control.sock" }
  request: Request = match options.command {
    :watch => return watch(folder, socket)
    :seal(slot) => :seal(slot)
    :check(slot) => :check(slot)
    :switch(slot, Switch { tries: none }) => :move_entry(:switch(slot))
    :switch(slot, Switch { tries: some(limit) }) => :move_entry(:switch_with_limit(slot, limit))
    :booted(slot) => :move_entry(:booted(slot))
    :rollback => :move_entry(:rollback)
    :attempt => :attempt
    :clear(slot) => :clear(slot)
    :status => :status
  }

  ask(folder, socket, request)
}

fn watch(folder: Path, socket: Path) -> u8 {
  control.serve(folder, socket) catch e { return io.report(1, "bootslots: {e}") }
  0
}

fn ask(folder: Path, socket: Path, request: Request) -> u8 {
  reply = control.ask(folder, socket, request) catch e {
    return io.report(no_answer, "bootslots: {e}")
  }

  if reply.warning is some(warning) { io.print_error("bootslots: warning: {warning}") }
  io.write_stdout(reply.output) catch e {
    return io.report(output_lost, "bootslots: output was lost: {e}")
  }

  problem = reply.problem else return 0
  io.report(refused, "bootslots: {system.unquoted_line(problem)}")
}
