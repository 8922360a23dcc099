const settled = Entry { next: "a" }
const trying = Entry { next: "b", fallback: "a" }

test "the slot before a switch is the fallback until the new one boots" {
  expect after(none, :switch("a")) == settled
  expect after(settled, :switch("b")) == trying
  expect after(trying, :booted("b")) == Entry { next: "b" }
}

test "repeating a switch or a report of a boot changes nothing" {
  expect after(trying, :switch("b")) == trying
  expect after(settled, :switch("a")) == settled
  expect after(settled, :booted("a")) == settled
}

test "until the new slot boots, the only way out is a rollback" {
  expect after(trying, :switch(each("a", "c"))) fails :not_booted_yet("b")
  expect after(trying, :booted("a")) fails :not_next("a")
  expect after(trying, :rollback) == settled
}

test "there's nothing to confirm or withdraw before a switch" {
  expect after(none, :booted("a")) fails :not_next("a")
  expect after(none, :rollback) fails :no_fallback
  expect after(settled, :rollback) fails :no_fallback
}

test "an entry has a line for each slot, and reads back" {
  expect settled.file_text() == "next=a\n" and parse("next=a\n") == settled
  expect trying.file_text() == "next=b\nfallback=a\n" and parse("next=b\nfallback=a\n") == trying
}

test "any other text isn't an entry" {
  text = each(
    "",
    "next=a",
    "next=\n",
    "next=../a\n",
    "next=a\r\n",
    "next=a\n\n",
    "next=a\nfallback=a\n",
    "next=a\nfallback=b\nquiet\n",
    "fallback=a\nnext=b\n",
  )
  expect parse(text) is none
}
