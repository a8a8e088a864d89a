import ./frames

// Takes calls with commas between them.
fn cleaned(calls: Str, extra_wrappers: [Text] = []) -> Text {
  stack = calls.split(',').map(call => Call { frame: frames.parse(call) })
  of(stack, extra_wrappers).calls.join(",")
}

fn score(a: Str, b: Str) -> Int { similarity(signature(a), signature(b)) }

fn signature(names: Str) -> Signature { names.split(',').map(name => "{name}") }

test "wrappers and unknown frames are stripped" {
  expect cleaned("__GI_raise,abort,parse,??,std::__invoke_impl<int>,main,_start") == "parse,main"
  expect cleaned("std::vector<int>::_M_range_check,std::vector<int>::at,parse") == "parse"
  expect cleaned("die,parse,main", ["die"]) == "parse,main"
  expect cleaned("?? () from /lib/libc.so.6,?? () from /lib/libz.so.1,unzip") == "libz.so,unzip"
  expect cleaned("write_report,on_segv,<signal handler called>,parse,main") == "parse,main"
}

test "a stack with no function of its own has no signature" {
  expect cleaned(
    each("", "??", "raise,abort,??,_start", "?? () from /lib/libz.so.1")
  ) fails Problem.no_function
}

test "a nameless crash site isn't passed over" {
  expect cleaned("__GI_raise,abort,??,parse,main") fails Problem.nameless_site
  expect cleaned("die,??,main", ["die"]) fails Problem.nameless_site
  expect cleaned("on_segv,<signal handler called>,0x0,??,main") fails Problem.nameless_site
  expect cleaned("??,<signal handler called>,0x0,parse,main") == "parse,main"
}

test "the depth of a recursion doesn't matter" {
  depth = each(1, 2, 3, 500)
  expect cleaned("{"walk,".repeat(depth)}main") == "walk,main"
  expect cleaned("leaf,{"walk,visit,".repeat(depth)}main") == "leaf,walk,visit,main"
}

test "it doesn't matter where in its cycle a runaway recursion overflows" {
  top = each("", "b,", "a,b,")
  expect cleaned("{top}{"c,a,b,".repeat(each(34, 40))}main") == "a,b,c,main"
  expect cleaned("{top}{"c,a,b,".repeat(each(3, 40))}c") == "a,b,c"
}

test "a short recursion keeps its crash site" {
  expect cleaned("walk,visit,walk,main") == "walk,visit,main"
  expect cleaned("visit,walk,main") == "visit,walk,main"
}

test "only the innermost calls are kept" {
  expect cleaned("a,b,c,d,e,f,g,h,i,j") == "a,b,c,d,e,f,g,h"
}

test "calls near the crash weigh most" {
  expect score("a,b,c,d", "x,b,c,d") == 0
  expect score("a,b,c,d", "a,x,c,d") == 73
  expect score("a,b,c,d", "a,b,c,x") == 80
  expect score("a,b,c,d", "a,x,b,c,d") == 87
  expect score("a,b,c,d", "a,x,y,z") == 30
  eight = "a,b,c,d,e,f,g,h"
  expect ["b", "c", "h"].map(call => score(eight, eight.replace(call, "x"))) == [80, 83, 97]
}

type Name = a | b | c | d

test "similarity is symmetric, and full for equal stacks" (first: List<Name>, second: List<Name>) {
  a = of(first.map(name => Call { frame: :function(name.name, none) }), []) catch :no_function {
    return
  }

  b = of(second.map(name => Call { frame: :function(name.name, none) }), []) catch :no_function {
    return
  }

  expect similarity(a.calls, b.calls) == similarity(b.calls, a.calls)
  expect similarity(a.calls, a.calls) == 100
}

test "the depth of an ordinary recursion never changes a signature" (cycle: List<Name>, depth: u8) {
  calls = cycle.map(name => "{name.name},").join("")
  turns = max(1, Int(depth) % 100 / max(1, cycle.size))
  expect cleaned("{calls.repeat(turns)}main") == cleaned("{calls}main")
}
