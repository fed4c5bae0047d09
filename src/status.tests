// Tries failures on the real main, to see which paths the status page gives away.
import file_details
import server/scenarios { becomes_true, main_host, read_file, remove_file, start_command }
import ./main
import ./upstream { digest, index_of, public_version, send, send_index, send_packages }

with scenarios

// Plays an unpacking program that fails, and names its file as the real ones do.
fn refuse_file(program: Str) -> u8 {
  arguments = Env.args()
  io.print_error("{program}: {arguments[arguments.size - 1]}: File format not recognized")
  1
}

fn on_machine(scene: fn()) {
  files: [(Str, [u8])] = [("m/incoming/README", "")]
  scenarios.run(main.main, autostart: false, files: files, other_programs: refuse_file, scene)
}

fn page() -> Text { read_file("m/public/status.html") else "" }
fn soon_says(phrase: Str) -> Bool { becomes_true(40s, () => page().contains(phrase)) }

fn need_a_folder_for_a_file(name: Str) {
  send_index("s", 1, [name])
  send_packages([name])
  expect becomes_true(5s, () => public_version("s") == 1)
  remove_file("m/incoming/pool/{name}")
  send_index("t", 1, ["{name}/y"])
  send_packages(["{name}/y"])
}

test "a failure's path is given from the mirror's folder down" {
  on_machine(() => {
    _ = start_command("/here/m")
    need_a_folder_for_a_file("x")
    expect soon_says("public/pool/x/y") and not page().contains("/here")
    expect public_version("t") is none
  })
}
