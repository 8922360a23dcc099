// The watcher's loop, and the Unix socket that commands reach it by. A connection carries one line
// of JSON each way.
import error
import json { Json }
import logging
import net
import sockets { Sockets }
import streams
import system
import tasks
import unix { Process }
import ./boot_folder { BootFolder, FolderId }
import ./keeper { Keeper }
import ./requests { Reply, Request }
import ./slot_watch { SlotWatch }

const max_request_bytes = 1024

// How long a client that stalls may hold up the watcher, in each direction.
const client_wait = 5s

// How long `attempt` waits for a watcher, since the first stage starts the two together.
const watcher_wait = 30s
const connect_interval = 20ms

// `folder` is what the command's --boot leads to, or none if that doesn't exist.
data Message { folder: FolderId?, request: Request }

Message is Json

// Runs until the watch fails. Every change on disk is safe to cut short, so a signal may simply end
// the process.
pub fn serve(folder: Path, socket: Path) {
  // Whatever a wait or a command collected is applied before the next wait.
  claim before wait_for_change(_) {
    (after wait_for_change(_) returned _ { Keeper.tend called })
      and after SlotWatch.read_changes(_) returned _ { Keeper.tend called }
  }

  // So is what the last wait collected, even if that's how the watch ended.
  claim after wait_for_change(_) returned _ { Keeper.tend called }

  // The start may take longer than `attempt` waits for a watcher, so the socket comes first.
  opened = BootFolder.open(folder)
  listener = net.listen_at(socket)
  var boot = Keeper.start(opened)
  logging.info("watching", [("folder", "{folder.display()}")])

  boot.tend()
  while not tasks.is_canceled() {
    (failure, arrival) = tasks.race(() => wait_for_change(edit boot), () => listener.next_client())
    if failure is none and arrival is :ok(client) {
      serve_client(edit boot, client) catch e {
        logging.warn("dropped a client", [("reason", "{e}")])
      }
    }

    boot.tend()
    if failure is some(e) { fail e }
  }
}

// A side of a race can't fail, so this returns the failure.
fn wait_for_change(edit boot: Keeper) -> error.Error? {
  boot.wait() catch e { return error.other("the slots can't be watched: {e}") }
  none
}

fn serve_client(edit boot: Keeper, client: net.Conn) {
  claim before requests.answer(_, _) { last is_operator(client) returned true }

  // A request is only carried out in the folder that came with it.
  claim before requests.answer(_, request) {
    last receive<Message> returned message
      and message.request == request
      and Keeper.require_folder(_, message.folder) returned _
  }

  if not is_operator(client) { fail error.other("it's neither root nor the watcher's user") }
  message = tasks.limit_waits(client_wait, () => receive<Message>(client, max_request_bytes))
  reply = {
    boot.require_folder(message.folder)
    requests.answer(edit boot, message.request)
  } catch e {
    Reply { problem: "{e}" }
  }

  tasks.limit_waits(client_wait, () => send(client, reply))
}

fn is_operator(client: net.Conn) -> Bool {
  Sockets.peer_credentials(client) is :known(peer)
    and (peer.user == 0 or peer.user == Process.user())
}

// Waits for the answer as long as it takes, since the watcher may have a large slot to read.
pub fn ask(folder: Path, socket: Path, request: Request) -> Reply {
  // A second request could use a second try.
  claim send<Message>.calls.size <= 1

  watcher = connect(socket, if request is :attempt { watcher_wait } else { 0s })
  named = boot_folder.id_at(folder) catch e {
    return Reply { problem: "the boot folder can't be reached, so nothing was done: {e}" }
  }

  {
    send(watcher, Message { folder: named, request })
    receive<Reply>(watcher, system.no_limit)
  } catch e {
    fail error.other("the watcher didn't answer, so look at the status: {e}")
  }
}

fn connect(socket: Path, patience: Duration) -> net.Conn {
  deadline = Clock.monotonic() + patience
  loop {
    return net.connect_at(socket) catch e {
      if Clock.monotonic() < deadline and tasks.sleep(connect_interval) is :woke { continue }
      fail error.other("can't reach the watcher: {e}")
    }
  }
}

fn send<T: json.Json>(peer: net.Conn, message: T) { peer.add("{json.encode(message)}\n") }

fn receive<T: json.Json + Owned>(peer: net.Conn, max_bytes: Size) -> T {
  var lines = streams.LineReader.new(max_bytes)
  if not peer.next_line(edit lines) { fail error.other("the connection was closed") }
  json.decode<T>(lines.line())
}
