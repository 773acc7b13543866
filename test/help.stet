// Asks the built program, PROGRAM, for its help. That ends the program without returning from main,
// so src/main.tests can't see the exit code.
import exec

fn main() {
  program = Env.get("PROGRAM") else panic("PROGRAM isn't set")
  help =
    exec.run("{program} --help", timeout: 10s).output_if_ok() else panic("it didn't exit with 0")
  if not help.contains("--seed N") { panic("it didn't list --seed N") }
}
