// A limit on tries, and going back by itself.
import io
import tasks
import server/scenarios { CommandResult, read_file, write_file }
import ../main {
  b_is_out_of_tries, b_is_untrusted, finish, naming, no_good_slot, on_a, refusal, restart, run,
  run_all, running_a, start_held, start_watcher, status_of, tried_b, trying_b, warning_of_a,
  while_stopped,
}

with scenarios

// Setting a limit

test "a switch with a limit saves, prints and logs it" {
  limit = each(1, 2, 99)
  running_a(watcher => {
    expect run("switch b --tries {limit}")
      == CommandResult { stdout: "next: b\nfallback: a\ntries: 0 of {limit} used\n" }
    expect read_file("boot/entry") == tried_b("0/{limit}")
    expect watcher.stderr()
      .ends_with("info: entry switched next=\"b\" fallback=\"a\" tries=0/{limit} previous=\"a\"\n")
  })
}

test "a limit outside 1 to 99 exits with 2" {
  running_a(_ => {
    for limit in ["0", "100", "x", "-1", ""] {
      expect run("switch b --tries {limit}").exit_code == 2
    }

    expect read_file("boot/entry") == on_a
  })
}

test "a limit does nothing if the switch leaves no fallback" {
  running_a(_ => {
    io.remove("boot/entry")
    for limit in [3, 5] {
      expect run("switch a --tries {limit}")
        == CommandResult { stdout: "next: a\nfallback: (none)\n" }
      expect read_file("boot/entry") == on_a
    }
  })
}

test "the status has the tries of an entry that was written by hand" {
  running_a(_ => {
    write_file("boot/entry", tried_b("2/3"))
    expect run("status").stdout.starts_with("next: b\nfallback: a\ntries: 2 of 3 used\nslot a: ")
  })
}

test "no repeat gives a try back, a rollback keeps the seal, and a plain switch has no limit" {
  other_limit = refusal("slot b wasn't switched to with that limit, so roll back first")
  running_a(_ => {
    run_all(["switch b --tries 3", "attempt"])
    for command in ["switch b", "switch b --tries 3", "seal b"] {
      expect run(command).exit_code == 0 and read_file("boot/entry") == tried_b("1/3")
    }

    expect run("switch b --tries 5") == other_limit and read_file("boot/entry") == tried_b("1/3")
    expect run("rollback").exit_code == 0 and read_file("boot/entry") == on_a
    expect status_of("b") == "sealed"

    run_all(["switch b"])
    expect run("switch b --tries 3") == other_limit
    for _ in 0..5 {
      expect run("attempt") == naming("b") and read_file("boot/entry") == trying_b
    }
  })
}

// Using the tries

test "a slot that never boots is named for each of its tries, and then the entry goes back" {
  running_a(first => {
    run_all(["switch b --tries 2"])
    var watcher = first
    for (result, text, logged) in [
      (naming("b"), tried_b("1/2"), `try used next="b" fallback="a" tries=1/2`),
      (naming("b"), tried_b("2/2"), `try used next="b" fallback="a" tries=2/2`),
      (
        naming("a", b_is_out_of_tries),
        on_a,
        `went back from a slot that's out of tries next="a" previous="b"`,
      ),
      (naming("a"), on_a, `slot chosen next="a"`),
    ] {
      watcher = restart(watcher)
      expect run("attempt") == result and read_file("boot/entry") == text
      expect watcher.stderr().ends_with("info: {logged}\n")
      expect not watcher.stderr().contains("error: ")
    }

    _ = restart(watcher)
    expect status_of("b") == "void, out of tries"
    expect run("switch b") == refusal("the seal of slot b is void")
    run_all(["seal b"])
    expect status_of("b") == "sealed"
    run_all(["switch b --tries 2"])
    expect read_file("boot/entry") == tried_b("0/2")
  })
}

test "a slot that boots on its last try stays, and later attempts don't write the entry" {
  running_a(_ => {
    run_all(["switch b --tries 1"])
    expect run("booted b") == refusal("slot b hasn't used a try, so it can't have booted")
    expect read_file("boot/entry") == tried_b("0/1")
    expect run("attempt") == naming("b")
    expect run("booted b") == CommandResult { stdout: "next: b\nfallback: (none)\n" }

    inode = io.stat("boot/entry")?.inode
    for _ in 0..3 {
      expect run("attempt") == naming("b")
      expect read_file("boot/entry") == "next=b\n" and io.stat("boot/entry")?.inode == inode
    }
  })
}

test "an attempt takes an entry that was written by hand, unless it's damaged or missing" {
  running_a(_ => {
    write_file("boot/entry", tried_b("2/3"))
    expect run("attempt") == naming("b") and read_file("boot/entry") == tried_b("3/3")

    for text in ["4/3", "0/0", "01/3", "1/100"].map(tried_b) + ["next=b\ntries=1/3\n"] {
      write_file("boot/entry", text)
      expect run("attempt") == refusal(`"boot/entry" isn't a valid boot entry`)
      expect read_file("boot/entry") == text
    }

    io.remove("boot/entry")
    expect run("attempt") == refusal("there's no entry yet") and read_file("boot/entry") is none
  })
}

test "attempts at the same time each use a try of their own" {
  running_a(_ => {
    run_all(["switch b --tries 2"])
    results = simulate(only: [], () => tasks.map([1, 2, 3], _ => run("attempt")))
    expect results.sorted_by(result => result.stdout[..])
      == [naming("a", b_is_out_of_tries), naming("b"), naming("b")]
  })
}

// Going back

test "an attempt goes back from a slot that was changed" {
  (command, is_watched) = (each("switch b --tries 3", "switch b"), each(true, false))
  running_a(first => {
    run_all([command])
    before = read_file("boot/entry")
    if is_watched { write_file("boot/slots/b/kernel", "tampered") }
    watcher = if is_watched {
      first
    } else {
      while_stopped(first, () => write_file("boot/slots/b/kernel", "tampered"))
    }

    expect run("status").exit_code == 0 and read_file("boot/entry") == before
    expect run("attempt") == naming("a", b_is_untrusted) and read_file("boot/entry") == on_a
    expect status_of("b") == "void"
    expect watcher.stderr()
      .contains(`info: went back from a slot that can't be trusted next="a" previous="b"`)
  })
}

test "with nowhere to go back to, a slot that's out of tries is named until it's changed too" {
  running_a(_ => {
    run_all(["switch b --tries 1", "attempt"])
    write_file("boot/slots/a/kernel", "tampered")
    expect run("attempt") == naming("b", warning_of_a) and read_file("boot/entry") == tried_b("1/1")
    expect status_of("b") == "sealed"

    write_file("boot/slots/b/kernel", "tampered")
    expect run("attempt") == refusal(no_good_slot) and read_file("boot/entry") == tried_b("1/1")
  })
}

test "a slot that's out of tries is reported as that, even if it was changed or unsealed too" {
  is_sealed = each(true, false)
  running_a(watcher => {
    run_all(["switch b --tries 1", "attempt"])
    _ = while_stopped(watcher, () => {
      if is_sealed {
        write_file("boot/slots/b/kernel", "tampered")
      } else {
        io.remove("boot/seals/b")
      }
    })

    expect run("attempt") == naming("a", b_is_out_of_tries)
    for _ in 0..2 {
      expect status_of("b") == if is_sealed { "void, out of tries" } else { "not sealed" }
      scenarios.power_loss()
      _ = start_watcher()
    }
  })
}

test "a slot that's out of tries keeps its seal while its fallback can't be gone back to" {
  running_a(_ => {
    run_all(["switch b --tries 1", "attempt"])
    writer = io.open_to_write("boot/slots/a/kernel")
    expect run("attempt") == refusal("slot a is still being changed, at kernel")
    expect status_of("b") == "sealed"

    writer.close()
    expect run("attempt") == naming("b", warning_of_a)
  })
}

test "an attempt warns of a fallback that's touched after it was scanned" {
  command = each("switch b", "switch b --tries 3")
  running_a(_ => {
    run_all([command])
    client = start_held("attempt")
    io.open_to_write("boot/slots/a/kernel", durable: false).write_at(0, "tampered")
    expect finish(client) == naming("b", warning_of_a)
  })
}
