fn dump(failure: Str, hour: Int, bytes: Size = 10) -> Dump {
  Dump { failure, time: Moment.epoch() + 1h * hour, bytes }
}

fn cited(take dump: Dump) -> Dump { Dump { ..dump, is_cited: true } }

test "earliest and cited dumps stay, whatever the budget" {
  dumps = [dump("a", 5), dump("a", 2), cited(dump("a", 9)), dump("b", 7), dump("b", 7)]
  expect decide(dumps, each(-1, 0, 29, 30, 39), [0, 4]) == Decision {
    fates: [:remove, :earliest, :cited, :earliest, :remove],
    required_bytes: 30,
    kept_bytes: 30,
  }
}

fn empty(take dump: Dump) -> Dump { Dump { ..dump, is_empty: true } }

test "the earliest dump that isn't empty stays too, if there is one" {
  dumps = [
    dump("a", 3),
    empty(dump("a", 1)),
    cited(dump("a", 2)),
    dump("a", 2),
    empty(dump("b", 1)),
    empty(dump("b", 2)),
  ]
  expect decide(dumps, 0, []).fates == [:remove, :earliest, :earliest, :remove, :earliest, :remove]
}

test "the budget can be used to the last byte" {
  dumps = [dump("a", 1), dump("a", 2, 11), dump("a", 3)]
  expect decide(dumps, 20, []).fates == [:earliest, :remove, :sample]
  expect decide(dumps, 31, []).fates == [:earliest, :sample, :sample]
}

test "proposed samples come first" {
  dumps = [dump("a", 1), dump("a", 2), dump("a", 3)]
  expect decide(dumps, 20, [2, 2, 0, 1]).fates == [:earliest, :remove, :sample]
}

fn retired(take dump: Dump) -> Dump { Dump { ..dump, is_retired: true } }

test "a retired dump isn't a sample, even if it's proposed and there's room" {
  dumps = [dump("a", 1), retired(dump("a", 2, each<Size>(0, 10))), dump("a", 3)]
  expect decide(dumps, each(20, 1000), [1]).fates == [:earliest, :remove, :sample]
}

test "a retired dump stays if it's the earliest, the earliest that isn't empty, or cited" {
  dumps = [empty(dump("a", 1)), dump("a", 2), dump("a", 2), cited(dump("a", 3))]
  expect decide(dumps.map(one => retired(one)), each(0, 1000), []).fates
    == [:earliest, :earliest, :remove, :cited]
}

test "no dumps" {
  expect decide([], 0, []) == Decision { fates: [], required_bytes: 0, kept_bytes: 0 }
}
