// Tries failures on the real main, to see which paths the status page gives away.
import file_details
import server/scenarios { main_host, remove_file, start_command }
import ./harness { is_soon_public, on_machine, page_says, page_soon_says }
import ./upstream { digest, public_version, send, send_index, send_lists, send_packages }

with scenarios

// Plays an unpacking program that fails, and names its file as the real ones do.
fn refuse_file(program: Str) -> u8 {
  arguments = Env.args()
  io.print_error("{program}: {arguments[arguments.size - 1]}: File format not recognized")
  1
}

fn need_a_folder_for_a_file(name: Str) {
  send_index("s", 1, [name])
  send_packages([name])
  expect is_soon_public("s", 1)
  remove_file("m/incoming/pool/{name}")
  send_index("t", 1, ["{name}/y"])
  send_packages(["{name}/y"])
}

test "a failure's path is given from the mirror's folder down" {
  on_machine(refuse_file, () => {
    _ = start_command("/here/m")
    need_a_folder_for_a_file("x")
    expect page_soon_says("public/pool/x/y") and not page_says("/here")
    expect public_version("t") is none
  })
}

type Failure = publishing | unpacking | sweeping | taking_in | listing | watching

// Returns the path that the page should give, with what comes just before it.
fn cause(failure: Failure) -> Text {
  match failure {
    :publishing => {
      // This path has the mirror's name in it too, which has to be left alone.
      need_a_folder_for_a_file("m/work/x")
      "&quot;public/pool/m/work/x/y"
    }
    :unpacking => {
      send_lists("s", 1, [("Packages.xz", "packed")])
      "xz: work/s/lists/{digest("packed")}"
    }
    :sweeping => {
      send_index("s", 1, ["x"])
      send_packages(["x"])
      expect is_soon_public("s", 1)
      main_host().edit_disk(disk => disk.denied = ["m/public/pool/x"])
      send_index("s", 2, [])
      "&quot;public/pool/x"
    }
    :taking_in => {
      send("dists/.file", "")
      main_host().run_function(() => file_details.make_symlink(".file", "m/incoming/dists/s"))
      "&quot;incoming/dists/s"
    }
    :listing => {
      send("dists", "")
      "&quot;incoming/dists"
    }
    :watching => {
      main_host().edit_disk(disk => disk.max_watches = 1)
      send("pool/x", "")
      "&quot;incoming"
    }
  }
}

test "no failure gives away the mirror's folder, however that's spelled" {
  set_time_limit(120s)
  on_machine(refuse_file, () => {
    main_host().run_function(() => file_details.make_symlink("m", "secret \"é\\"))
    _ = start_command("{each("m", "./m/", "/here/./m//", "'/here/secret \"é\\'")} --grace 1s")
    expect page_soon_says(cause(each(Failure.all)))
    expect not page_says("/here") and not page_says("secret")
  })
}
