// Wrappers are calls that appear in many unrelated crashes, so they say nothing about which bug a
// crash belongs to. A pattern is a function's name, or the start of one followed by "*".
import ./frames { Call }

const common_patterns: List<Text> = [
  // Names that are reserved for the compiler and the system's libraries
  "__*", "_IO_*",

  // Raising a signal or an exception
  "raise", "gsignal", "abort", "pthread_kill", "_Unwind_*", "RaiseException", "_CxxThrowException",
  "KiUserExceptionDispatcher",

  // Panics, fatal log lines and sanitizers
  "core::panicking::*", "rust_panic*", "rust_begin_unwind", "panic_abort::*", "panic_unwind::*",
  "google::LogMessage*", "absl::log_internal::*", "printf_common",

  // Standard libraries, which crash on their caller's mistake
  "std::*", "java.*", "jdk.*", "sun.reflect.*", "malloc", "calloc", "realloc", "free",
  "malloc_printerr", "malloc_consolidate", "unlink_chunk", "_int_malloc", "_int_free*",
  "operator new", "operator new[]", "operator delete", "operator delete[]", "memcpy", "memmove",
  "memset", "memcmp", "strlen", "strcmp", "strcpy",

  // The C++ library's mangled names, as glibc's backtrace prints them
  "_ZSt*", "_ZNS*", "_ZNKS*", "_ZN9__gnu_cxx*", "_ZNK9__gnu_cxx*", "_ZN10__cxxabiv1*", "_Znw*",
  "_Zna*", "_Zdl*", "_Zda*",

  // Rust's library. Its modules are listed, since a C++ program may have a namespace "core".
  "core::array::*", "core::cell::*", "core::char::*", "core::clone::*", "core::cmp::*",
  "core::convert::*", "core::fmt::*", "core::future::*", "core::hash::*", "core::intrinsics::*",
  "core::iter::*", "core::mem::*", "core::num::*", "core::ops::*", "core::option::*",
  "core::panic::*", "core::pin::*", "core::ptr::*", "core::result::*", "core::slice::*",
  "core::str::*", "core::sync::*", "core::time::*", "alloc::alloc::*", "alloc::boxed::*",
  "alloc::collections::*", "alloc::fmt::*", "alloc::raw_vec::*", "alloc::rc::*", "alloc::slice::*",
  "alloc::str::*", "alloc::string::*", "alloc::sync::*", "alloc::vec::*",

  // Go's runtime
  "runtime.*", "internal/*", "sync.*", "sync/atomic.*", "reflect.*",

  // Starting a program or a thread, and passing a call on
  "_start", "start_thread", "clone", "clone3", "execute_native_thread_routine",
  "BaseThreadInitThunk", "RtlUserThreadStart",

  // Unnamed functions of the system's libraries
  "libpthread.so", "libstdc++.so", "libgcc_s.so",
]

const type_endings = ascii_set(" <>[(")

// Says which calls of one stack are wrappers.
pub type Wrappers { extra_patterns: [Text], libc_sources: Set<Text> }

// With libc's debug symbols, a line gives a source file in place of the library. Only libc has
// names that begin with "__GI_", so those show which files are its own.
pub fn Wrappers.new(calls: [Call], extra_patterns: [Text]) -> Wrappers {
  internal_calls =
    calls.filter(call => call.frame is :function(name, _) and name.starts_with("__GI_"))
  Wrappers { extra_patterns, libc_sources: Set.of(internal_calls.filter_map(call => call.source)) }
}

pub fn Wrappers.has(self, call: Call) -> Bool {
  if call.source is some(file) and @libc_sources.has(file) { return true }
  match call.frame {
    :function(_, some(library)) | :library(library) if is_libc(library) => true
    :function(name, _) | :library(name) =>
      is_listed(name, @extra_patterns) or is_standard_impl(name)
    :null_call | :unknown => false
  }
}

// Older systems put the version in the middle, as in libc-2.17.so.
fn is_libc(library: Str) -> Bool {
  version = library.strip_prefix("libc-") else return library == "libc.so"
  version.get(0) is some('0'..='9')
}

// Rust's "<Type as Trait>::f" is the program's own if either the type or the trait is.
fn is_standard_impl(name: Str) -> Bool {
  inside = name.strip_prefix("<") else return false
  owner = inside.trim_prefix("&").trim_prefix("mut ").trim_prefix("dyn ").cut_in(type_endings).0
  (_, some(implemented)) = inside.cut_last_text(" as ") else return is_listed(owner, [])
  is_listed(implemented, []) and (is_listed(owner, []) or is_built_in(owner))
}

// Tests for a type such as usize or T. A slice or a tuple has no name.
fn is_built_in(name: Str) -> Bool { name.size <= 1 or name[0] is 'a'..='z' and not name.has(':') }

fn is_listed(name: Str, extra_patterns: [Text]) -> Bool {
  common_patterns.any(pattern => matches(name, pattern))
    or extra_patterns.any(pattern => matches(name, pattern))
}

fn matches(name: Str, pattern: Str) -> Bool {
  if pattern.strip_suffix("*") is some(start) { name.starts_with(start) } else { name == pattern }
}

test "a pattern matches a whole name unless it ends with a star" {
  expect is_listed(each("abort", "__memcpy_avx_unaligned", "die", "log::fatal"), ["die", "log::*"])
  expect not is_listed(each("abort_upload", "main", "diet", "catalog::get"), ["die", "log::*"])
}
