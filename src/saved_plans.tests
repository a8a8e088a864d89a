fn example(name: Str = "parse") -> SavedPlan {
  SavedPlan {
    id: "7",
    folder: "/crash/{name}",
    ledger_digest: "9f",
    budget: 300,
    rules: Rules { min_similarity: 81, extra_wrappers: [name] },
    failures: [Failure { folder: "001-parse", calls: [name] }],
    verdicts: Map.of_pairs([("a1", Verdict { failure: "001-parse", is_removed: false })]),
  }
}

test "a plan with any names reads back" (name: Text) {
  expect decode(encode(example(name))) == example(name)
}

test "a plan that was saved before --retire-build existed still reads" {
  body = `{"id":"7","folder":"/crash/parse","ledger_digest":"9f","budget":300,`
    + `"rules":{"min_similarity":81,"extra_wrappers":["parse"]},`
    + `"failures":[{"folder":"001-parse","calls":["parse"]}],`
    + `"verdicts":{"a1":{"failure":"001-parse","is_removed":false}}}`
    + "\n"
  expect decode("{heading(body)}\n{body}") == example()
}

test "a plan that's cut short anywhere is refused" {
  whole = encode(example())
  for size in 0..whole.size { expect decode(whole.bytes[..size]) fails NotAPlan {} }
}

test "a plan that has been edited or added to is refused" {
  whole = encode(example())
  expect decode(each(whole.replace("false", "true"), whole + whole)) fails NotAPlan {}
}

test "a checksum doesn't make other JSON a plan" {
  expect decode("{heading("[]\n")}\n[]\n") fails NotAPlan {}
}
