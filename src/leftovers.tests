// Tries indexes that disagree on a package's contents with an attempt that fails, on the real main.
import server/scenarios { becomes_true, main_host, wait }
import ./harness {
  is_soon_public, page_says, page_soon_says, restart, restart_after_power_loss, start_watcher,
  with_watcher,
}
import ./upstream { digest, download, public_version, send, send_lists }

with scenarios

const package = "pool/a.deb"

// Sends an index that gives the package three bytes, and the digest of any contents. One that's
// doomed fails after it has placed the package, since it has lists named both x and x/y.
fn send_with_digest_of(section: Str, version: Int, contents: Str?, is_doomed: Bool = false) {
  field = contents.map(given => "SHA256: {digest(given)}\n") else ""
  list = "Filename: {package}\nSize: 3\n{field}"
  unsent: List<(Str, Str)> = if is_doomed { [("x/y", "same")] } else { [] }
  send_lists(section, version, [("Packages", list), ("x", "same")], unsent)
}

fn fail_with_one(section: Str) {
  send(package, "one")
  send_with_digest_of(section, 1, "one", is_doomed: true)
  expect page_soon_says("be published", deadline: 10s) and download(package) == "one"
}

test "a package that only a failed attempt placed gives way to the one that an index means" {
  with_watcher(() => {
    fail_with_one("t")
    if each(false, true) { restart() }
    section = each("u", "t")
    send_with_digest_of(section, 2, "two")
    wait(1m)
    expect public_version(section) is none and download(package) == "one"
    expect page_says("the wrong contents</h4><ul><li><code>{package}<")

    // A section that has a failing index only looks again when that's retried.
    send(package, "two")
    expect becomes_true(if section == "u" { 5s } else { 35s }, () => public_version(section) == 2)
    expect download(package) == "two"
    wait(1m)
    expect download(package) == "two"
  })
}

test "a package that a public index needs stays, though a failed attempt has it too" {
  with_watcher(() => {
    send(package, "one")
    send_with_digest_of("s", 1, "one")
    expect is_soon_public("s", 1)
    fail_with_one("t")
    send_with_digest_of("u", 1, "two")
    send(package, "two")
    expect is_soon_public("u", 1) and download(package) == "one"
  })
}

type Suite = s | t | u
type Contents = one | two

type Step =
  | index(Suite, given: Contents?, is_doomed: Bool)
  | package(Contents)
  | restart(is_power_lost: Bool)

test "the first index to show a package has it as it says, and it then stays" (
  first: Contents?,
  drawn: [Step; 6],
) {
  set_time_limit(120s)
  var steps: List<Step> = [:package(:one), :index(:t, first, true)]
  steps.extend(drawn)
  with_watcher(() => {
    var sent = Map<Int, Contents?>(), sound = Map<Suite, Int>(), shown: Text? = none
    var incoming = Contents.one
    for version, step in steps {
      match step {
        :index(suite, given, is_doomed) => {
          send_with_digest_of(suite.name, version, given?.name, is_doomed)
          sent[version] = given
          if not is_doomed { sound[suite] = version }
        }
        :package(contents) => {
          send(package, contents.name)
          incoming = contents
        }
        :restart(is_power_lost) => if is_power_lost {
          restart_after_power_loss()
        } else {
          restart()
        }
      }

      wait(65s)
      public = Suite.all.filter_map(suite => public_version(suite.name))
      if shown is none and not public.is_empty() {
        shown = download(package)
        expect public.any(number => (sent[number]?.name else shown) == shown)
      }

      if shown is not none { expect download(package) == shown }

      // A failed attempt's package is no reason to wait, once the good one is here.
      for suite, number in sound {
        if shown is not none or (sent[number] else incoming) == incoming {
          expect public_version(suite.name) == number
        }
      }
    }
  })
}

test "sections that start at once don't trade a package, whichever of them is slow" {
  set_time_limit(120s)
  with_watcher(() => {
    fail_with_one("t")
    main_host().kill()
    send(package, "two")
    for section in ["s", "u"] { send_with_digest_of(section, 1, "two") }
    wait(5s)
    simulate(only: [:slow], () => {
      start_watcher()
      wait(5s)
    })

    expect is_soon_public("s", 1) and is_soon_public("u", 1) and download(package) == "two"
  })
}

test "wherever a crash cuts into replacing a package, the index gets the good one" {
  set_time_limit(120s)
  with_watcher(() => {
    fail_with_one("t")
    send(package, "two")
    send_with_digest_of("u", 1, "two")
    simulate(only: [:crash, :power_loss], () => wait(4s))
    restart()
    expect is_soon_public("u", 1) and download(package) == "two"
  })
}
