// Wrappers are calls that appear in many unrelated crashes, so they say nothing about which bug a
// crash belongs to. A pattern is a function's name, or the start of one followed by "*".
import ./frames { Frame }

const common_patterns: List<Text> = [
  // Names that are reserved for the compiler and the system's libraries
  "__*", "_IO_*",

  // Raising a signal or an exception
  "raise", "gsignal", "abort", "pthread_kill", "_Unwind_*", "RaiseException", "_CxxThrowException",
  "KiUserExceptionDispatcher",

  // Panics, fatal log lines and sanitizers
  "core::panicking::*", "rust_panic*", "rust_begin_unwind", "core::option::unwrap_failed",
  "core::option::expect_failed", "core::result::unwrap_failed", "runtime.gopanic", "runtime.panic*",
  "runtime.sigpanic", "runtime.throw", "runtime.fatal*", "runtime.raise", "google::LogMessage*",
  "absl::log_internal::*", "printf_common",

  // Standard libraries, which crash on their caller's mistake
  "std::*", "java.*", "jdk.*", "sun.reflect.*", "malloc", "calloc", "realloc", "free",
  "malloc_printerr", "malloc_consolidate", "unlink_chunk", "_int_malloc", "_int_free*",
  "operator new", "operator new[]", "operator delete", "operator delete[]", "memcpy", "memmove",
  "memset", "memcmp", "strlen", "strcmp", "strcpy",

  // Starting a program or a thread, and passing a call on
  "_start", "start_thread", "clone", "clone3", "execute_native_thread_routine",
  "BaseThreadInitThunk", "RtlUserThreadStart", "runtime.main", "runtime.goexit",
  "core::ops::function::*",

  // Unnamed functions of the system's libraries
  "libpthread.so", "libstdc++.so", "libgcc_s.so",
]

pub fn is_wrapper(call: Frame, extra_patterns: [Text]) -> Bool {
  match call {
    :function(_, some(library)) | :library(library) if is_libc(library) => true
    :function(name, _) | :library(name) => is_listed(name, extra_patterns)
    :null_call | :unknown => false
  }
}

// Older systems put the version in the middle, as in libc-2.17.so.
fn is_libc(library: Str) -> Bool {
  version = library.strip_prefix("libc-") else return library == "libc.so"
  version.get(0) is some('0'..='9')
}

fn is_listed(name: Str, extra_patterns: [Text]) -> Bool {
  common_patterns.any(pattern => matches(name, pattern))
    or extra_patterns.any(pattern => matches(name, pattern))
}

fn matches(name: Str, pattern: Str) -> Bool {
  if pattern.strip_suffix("*") is some(start) { name.starts_with(start) } else { name == pattern }
}

test "a pattern matches a whole name unless it ends with a star" {
  expect is_listed(each("abort", "__memcpy_avx_unaligned", "die", "log::fatal"), ["die", "log::*"])
  expect not is_listed(each("abort_upload", "main", "diet", "catalog::get"), ["die", "log::*"])
}
