const settled = Entry { next: "a" }
const trying = Entry { next: "b", fallback: "a" }

test "the slot before a switch is the fallback until the new one boots" {
  expect after(none, :switch("a")) == settled
  expect after(settled, :switch("b")) == trying
  expect after(trying, :booted("b")) == Entry { next: "b" }
}

test "repeating a switch or a report of a boot changes nothing" {
  expect after(trying, :switch("b")) == trying
  expect after(settled, :switch("a")) == settled
  expect after(settled, :booted("a")) == settled
}

test "until the new slot boots, the only way out is a rollback" {
  expect after(trying, :switch(each("a", "c"))) fails :not_booted_yet("b")
  expect after(trying, :booted("a")) fails :not_next("a")
  expect after(trying, :rollback) == settled
}

test "there's nothing to confirm or withdraw before a switch" {
  expect after(none, :booted("a")) fails :not_next("a")
  expect after(none, :rollback) fails :no_fallback
  expect after(settled, :rollback) fails :no_fallback
}

test "an entry has a line for each slot, and reads back" {
  expect settled.file_text() == "next=a\n" and parse("next=a\n") == settled
  expect trying.file_text() == "next=b\nfallback=a\n" and parse("next=b\nfallback=a\n") == trying
}

test "any other text isn't an entry" {
  text = each(
    "",
    "next=a",
    "next=\n",
    "next=../a\n",
    "next=a\r\n",
    "next=a\n\n",
    "next=a\nfallback=a\n",
    "next=a\nfallback=b\nquiet\n",
    "fallback=a\nnext=b\n",
  )
  expect parse(text) is none
}

fn tried(used: Int, limit: Limit) -> Entry { Entry { ..trying, tries: Tries { used, limit } } }

test "an entry with a limit has a third line, and reads back" {
  (used, limit) = each((0, 1), (1, 1), (2, 3), (9, 10), (10, 99), (99, 99))
  text = "next=b\nfallback=a\ntries={used}/{limit}\n"
  expect tried(used, limit).file_text() == text and parse(text) == tried(used, limit)
}

test "tries that the program couldn't have written make the entry damaged" {
  tries =
    each("4/3", "0/0", "01/3", "1/03", "1/100", "-0/3", "-1/3", "+1/3", "1", "1/", "1/3/3", "")
  expect parse("next=b\nfallback=a\ntries={tries}\n") is none
}

test "the tries only come last, and after a fallback" {
  text = each(
    "next=b\ntries=1/3\n",
    "next=b\ntries=1/3\nfallback=a\n",
    "next=b\nfallback=a\ntries=1/3",
    "next=b\nfallback=a\ntries=1/3\n\n",
    "next=b\nfallback=a\ntries=1/3\ntries=1/3\n",
  )
  expect parse(text) is none
}

test "a limit only comes with a new fallback" {
  expect after(settled, :switch_with_limit("b", 3)) == tried(0, 3)
  expect after(none, :switch_with_limit("a", 3)) == settled
  expect after(settled, :switch_with_limit("a", 3)) == settled
}

test "repeating a switch gives no tries back, and can't set another limit" {
  expect after(tried(1, 3), each(Move.switch("b"), :switch_with_limit("b", 3))) == tried(1, 3)
  expect after(each(tried(1, 3), trying), :switch_with_limit("b", each(1, 5))) fails :other_limit(
    "b"
  )
  expect after(tried(1, 3), :switch_with_limit("c", 3)) fails :not_booted_yet("b")
}

test "a boot needs a try, and a boot or a rollback drops the tries" {
  expect after(tried(0, 3), :booted("b")) fails :not_tried("b")
  expect after(tried(each(1, 3), 3), :booted("b")) == Entry { next: "b" }
  expect after(tried(each(0, 3), 3), :rollback) == settled
}

test "a good slot is started while it has a try left or no limit, whatever its fallback" {
  is_fallback_good = each(true, false)
  expect after_attempt(settled, true, is_fallback_good) == settled
  expect after_attempt(trying, true, is_fallback_good) == trying
  expect after_attempt(tried(0, 1), true, is_fallback_good) == tried(1, 1)
  expect after_attempt(tried(98, 99), true, is_fallback_good) == tried(99, 99)
}

test "a slot that's bad or out of tries gives way to a good fallback" {
  expect after_attempt(each(trying, tried(0, 3), tried(3, 3)), false, true) == settled
  expect after_attempt(tried(3, 3), true, true) == settled
}

test "with nowhere to go back to, a slot is started only if it's good" {
  expect after_attempt(tried(3, 3), true, false) == tried(3, 3)
  expect after_attempt(each(settled, trying, tried(3, 3)), false, false) fails :no_good_slot
}
