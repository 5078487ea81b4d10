// For the tests that run the real main on a simulated machine. Its exercise is in ex, the
// candidate's folder is work, and the session is in session.
import file_details
import io
import server/scenarios { HostProcess, main_host, run_command, start_command, wait, write_file }

pub fn on_disk(action: fn() fails io.Error) {
  main_host().run_function(() => action() catch e { panic("{e}") })
}

// What the check does is up to the test's fake programs.
pub fn add_check(stage: Str, name: Str = "test") {
  write_file("ex/{stage}/checks/{name}", "#!")
  on_disk(() => file_details.chmod("ex/{stage}/checks/{name}", 0o755))
}

// Each of these gives the watcher time to do all that follows from it.
const enough_time = 10s

pub fn start_watcher(options: Str = "", then_wait: Duration = enough_time) -> HostProcess {
  watcher = start_command("watch ex work session {options}")
  wait(then_wait)
  watcher
}

pub fn save(name: Str, contents: [u8], then_wait: Duration = enough_time) {
  write_file("work/{name}", contents)
  wait(then_wait)
}

pub fn rename(from: Str, to: Str) {
  on_disk(() => io.rename("work/{from}", "work/{to}"))
  wait(enough_time)
}

pub fn times_in_timeline(words: Str) -> Int { run_command("timeline session").stdout.count(words) }
