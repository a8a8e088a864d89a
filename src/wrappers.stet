// Wrappers are calls that appear in many unrelated crashes, so they say nothing about which bug a
// crash belongs to. A pattern is a function's name, or the start of one followed by "*".

const common_patterns: List<Text> = [
  // Raising a signal or an exception
  "raise", "gsignal", "abort", "pthread_kill", "__pthread_kill*", "__GI_*", "__assert*",
  "__libc_message*", "__fortify_fail", "__stack_chk_fail", "__chk_fail", "__kernel_vsyscall",
  "__cxa_throw", "__cxa_rethrow", "__cxxabiv1::*", "_Unwind_*", "RaiseException",
  "_CxxThrowException", "KiUserExceptionDispatcher",

  // Panics, fatal log lines and sanitizers
  "core::panicking::*", "rust_panic*", "rust_begin_unwind", "__rust_*",
  "core::option::unwrap_failed", "core::option::expect_failed", "core::result::unwrap_failed",
  "runtime.gopanic", "runtime.panic*", "runtime.sigpanic", "runtime.throw", "runtime.fatal*",
  "runtime.raise", "google::LogMessage*", "absl::log_internal::*", "__asan*", "__ubsan*",
  "__sanitizer*", "__interceptor_*",

  // Standard libraries, which crash on their caller's mistake. Some routines vary with the CPU.
  "std::*", "__gnu_cxx::*", "java.*", "jdk.*", "sun.reflect.*", "malloc", "calloc", "realloc",
  "free", "malloc_printerr", "_int_malloc", "_int_free*", "operator new", "operator new[]",
  "operator delete", "operator delete[]", "memcpy", "memmove", "memset", "memcmp", "strlen",
  "strcmp", "strcpy", "__memcpy_*", "__memmove_*", "__memset_*", "__memcmp_*", "__strlen_*",
  "__strcmp_*", "__strcpy_*",

  // Starting a program or a thread, and passing a call on
  "_start", "__libc_start*", "start_thread", "clone", "clone3", "__clone*",
  "execute_native_thread_routine", "BaseThreadInitThunk", "RtlUserThreadStart", "runtime.main",
  "runtime.goexit", "core::ops::function::*",

  // Unnamed functions of the system's libraries
  "libc.so", "libpthread.so", "libstdc++.so", "libgcc_s.so",
]

pub fn is_wrapper(name: Str, extra_patterns: [Text]) -> Bool {
  common_patterns.any(pattern => matches(name, pattern))
    or extra_patterns.any(pattern => matches(name, pattern))
}

fn matches(name: Str, pattern: Str) -> Bool {
  if pattern.strip_suffix("*") is some(start) { name.starts_with(start) } else { name == pattern }
}

test "a pattern matches a whole name unless it ends with a star" {
  expect is_wrapper(each("abort", "__memcpy_avx_unaligned", "die", "log::fatal"), ["die", "log::*"])
  expect not is_wrapper(each("abort_upload", "main", "diet", "catalog::get"), ["die", "log::*"])
}
