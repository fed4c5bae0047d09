import server/scenarios { move_clock, read_file, wait, write_file }
import ./bench { with_disk }

with scenarios

test "a file has arrived once it has its stated size and has been left alone" {
  with_disk(() => {
    expect find_settled(".", "a", 4, 2s) fails Lack.absent
    write_file("a", "12")
    wait(3s)
    expect find_settled(".", "a", 4, 2s) fails Lack.wrong_size(2)
    write_file("a", "1234")
    wait(1s)
    expect find_settled(".", "a", 4, 2s) fails Lack.settling
    wait(2s)
    expect find_settled(".", "a", 4, 2s).read() == "1234".bytes
  })
}

test "a file of the right size hasn't arrived while it's open for writing" {
  with_disk(() => {
    file = io.open_to_write("a")
    file.resize(4)
    wait(3s)
    expect find_settled(".", "a", 4, 2s) fails Lack.being_written
    file.close()
    expect find_settled(".", "a", 4, 2s) succeeds
  })
}

test "a clock that's set back doesn't keep a file waiting" {
  with_disk(() => {
    write_file("a", "1234")
    move_clock(-1h)
    expect find_settled(".", "a", 4, 2s) succeeds
  })
}

test "a folder, a pipe or a link that leads out of incoming/ is never taken" {
  with_disk(() => {
    write_file("secret", "1234")
    io.make_folders("incoming/folder")
    file_details.make_pipe("incoming/pipe", 0o644)
    file_details.make_symlink("../secret", "incoming/link")
    expect find_settled("incoming", each("folder", "pipe"), none, 0s) fails Lack.not_a_file
    expect find_settled("incoming", "link", 4, 0s) fails Lack.unreadable(_)
  })
}

test "a copy can be read by anyone, and is refused if the original changed after its check" {
  with_disk(() => {
    io.save_private("a", "1234")
    wait(3s)
    settled = find_settled(".", "a", 4, 2s)
    settled.copy_to("b")
    expect read_file("b") == "1234" and file_details.metadata("b", follow: false)?.mode == 0o644
    write_file("a", "4321")
    expect settled.copy_to("c") fails Lack.settling
  })
}
