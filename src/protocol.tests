const sent = [true, true, false]

test "words each command" {
  expect [
    hello("7f"),
    capture(:instruction),
    capture(:data),
    shift(sent),
    update(:instruction),
    update(:data),
  ] == ["HELLO 7f", "CAPTURE IR", "CAPTURE DR", "SHIFT 110", "UPDATE IR", "UPDATE DR"]
}

test "only a command's own echo confirms it" {
  check_confirmed("OK UPDATE DR", update(:data))
  reply = each("", "OK", "UPDATE DR", "OK UPDATE IR", "OK UPDATE DR 1", "ok update dr")
  expect check_confirmed(reply, update(:data)) fails Problem {
    reason: "the adapter answered \"UPDATE DR\" with \"{reply}\"",
  }
}

test "reads the bits that were shifted out" {
  expect shifted_out("OK SHIFT 110 011", sent) == [false, true, true]
}

test "a shift isn't confirmed if a bit was lost, added or changed" {
  reply = each(
    "OK SHIFT 11 01",
    "OK SHIFT 11 011",
    "OK SHIFT 100 011",
    "OK SHIFT 110 01",
    "OK SHIFT 110 0111",
    "OK SHIFT 110 0x1",
    "OK SHIFT 110",
    "SHIFT 110",
    "OK",
  )
  expect shifted_out(reply, sent) fails Problem { .. }
}

test "passes on the adapter's own message" {
  expect shifted_out("ERROR no target power", sent) fails Problem {
    reason: "the adapter refused \"SHIFT 110\": no target power",
  }
}
