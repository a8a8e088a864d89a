fn calls(names: Str) -> Signature { names.split(' ').map(name => "{name}") }

fn folders(stacks: [Str], min_similarity: Percent = 80) -> Text {
  var failures = Failures()
  stacks.map(stack => failures.place(calls(stack), min_similarity)).join(" ")
}

test "similar stacks share a failure, and others don't" {
  expect folders(["a b c d", "a x b c d", "a x y z", "e b c d"]) == "001-a 001-a 002-a 003-e"
  expect folders(["a b c d", "a x b c d"], 87) == "001-a 001-a"
  expect folders(["a b c d", "a x b c d"], 88) == "001-a 002-a"
}

test "a different crash site is always a different failure" {
  expect folders(["a c d", "b c d"], 0) == "001-a 002-b"
}

test "small differences don't add up" {
  expect folders(["a b c d", "a b c x", "a b y x"], 75) == "001-a 001-a 002-a"
}

test "a stack joins the closest failure, but equal stacks stay together" {
  expect folders(["a b c d", "a b y x", "a b y x c"], 70) == "001-a 002-a 002-a"
  expect folders(["a b c d", "a b y x c", "a b y x", "a b y x c"], 70) == "001-a 001-a 002-a 001-a"
}

test "a folder's name is short and plain" {
  expect folder_name(7, "http::Parser::operator()") == "007-http-Parser-operator"
  expect folder_name(1234, "../é") == "1234"
  expect folder_name(1, "x".repeat(500)).size == 64
}
