test "a library or a stand-in isn't a source file" {
  line = each(
    "parse () from /lib/libc.so.6",
    "0x4f in parse (/opt/app+0x1a) (BuildId: 9f3c)",
    "./app(parse+0x1a) [0x400b2c]",
    "parse at ??:0",
    "parse <null>:0 (app+0x1a)",
  )
  expect file_in(line) is none
}
