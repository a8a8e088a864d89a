// These tests print made-up crashes as the tools do, and check how a survey groups them.
import io
import system { FakeDisk }
import ./signatures { Percent }
import ./survey { Rules, Survey }

with Fs, Disk, FileInfo, FileControl = FakeDisk.new()

type Tool = gdb | lldb | sanitizer | systemd | breakpad | glibc

data Call { name: Text, file: Text = "/opt/app" }

fn print(tool: Tool, calls: [Call]) -> Text {
  var text = ""
  for depth, call in calls {
    Call { name, file } = call
    address = "0x{(0x401000 + depth).hex(16)}"
    module = file.cut_last('/').1 else file
    text.add(match tool {
      :gdb => "#{depth}  {address} in {name} () from {file}\n"
      :lldb => "  frame #{depth}: {address} {module}`{name} + 26\n"
      :sanitizer => "  #{depth} {address} in {name} ({file}+0x1a) (BuildId: 9f3c)\n"
      :systemd => "#{depth}  {address} {name} ({module} + 0x1a)\n"
      :breakpad => " {depth}  {module}!{name} + 0x1a\n"
      :glibc => "{file}({name}+0x1a) [{address}]\n"
    })
  }

  text
}

fn group(stacks: [Text], min_similarity: Percent) -> Survey {
  for index, stack in stacks {
    Fs.files["d/core.{index}"] = copy "dump".bytes
    Fs.files["d/core.{index}.stack"] = copy stack.bytes
  }

  survey.take_stock(io.Folder.open_to_read("d"), Rules { min_similarity, extra_wrappers: [] })
}

fn failures_of(stacks: [Text], min_similarity: Percent) -> Text {
  group(stacks, min_similarity).found.map(found => found.crash.failure).join(" ")
}

table Word | text: Str {
  vfprintf | "vfprintf"
  qsort    | "qsort_r"
  overflow | "file_overflow"
}

table Libc  | file: Str {
  plain     | "/lib/libc.so"
  numbered  | "/lib64/libc.so.6"
  dotted    | "/usr/lib/libc.so.96.1"
  versioned | "/usr/lib64/libc-2.17.so"
}

type Listed = abort | malloc | unlink_chunk | malloc_consolidate | printf_common
type Wrapper = listed(Listed) | reserved(Word) | stream(Word) | in_libc(Word, Libc)

fn Wrapper.call(self) -> Call {
  match self {
    :listed(listed) => Call { name: listed.name }
    :reserved(word) => Call { name: "__{word.text}" }
    :stream(word) => Call { name: "_IO_{word.text}" }
    :in_libc(word, libc) => Call { name: word.text, file: libc.file }
  }
}

// A program's own code can be in any of these.
table Home | file: Str {
  program  | "/opt/app"
  crypto   | "/lib/libcrypto.so.3"
  client   | "/lib/libc-client.so.2007"
  prefixed | "/lib/mylibc.so.6"
  below    | "/opt/libc.so.6/libapp.so"
}

fn called_from_main(name: Str, home: Home = :program) -> List<Call> {
  [Call { name, file: home.file }, Call { name: "dispatch" }, Call { name: "main" }]
}

test "a crash's failure is its own function's, however many wrappers lie above it" (
  tool: Tool,
  wrappers: List<Wrapper>,
  home: Home,
  min_similarity: Percent,
) {
  above = wrappers.map(wrapper => wrapper.call())
  handler = [Call { name: "on_segv" }, Call { name: "__restore_rt", file: "/lib/libc.so.6" }]
  stacks = [
    print(tool, above + called_from_main("parse", home)),
    print(tool, above + called_from_main("_flush", home)),
    print(tool, called_from_main("parse", home)),
    print(tool, above + handler + above + called_from_main("_flush", home)),
  ]
  expect failures_of(stacks, min_similarity) == "001-parse 002-_flush 001-parse 002-_flush"
}
