// Keeps public/status.html up to date.
import io
import markup
import tasks
import ./board { Board, Post, Posts }
import ./layout { Layout }
import ./report { Detail, Standing, show_time }

const style: Html = embed "status_style.html"

// The page is rewritten this often even if nothing has changed, to show that the watcher is alive.
const heartbeat = 1m

// Work that takes less than this isn't worth calling a delay.
const noticeable = 2s

pub fn keep_up_to_date(layout: Layout) {
  // It writes no file but the page.
  claim never uses files except [files.read, io.save, io.open_to_write, io.File.write_at]
  claim before io.save(file, _, _) { file == layout.in_public("status.html") }
  claim before io.open_to_write(file) { file == layout.in_public("status.html") }

  path = layout.in_public("status.html")
  var shown = "", shown_at = Clock.monotonic(), was_failing = false
  while tasks.sleep(1s) is :woke {
    body = show_board(layout, Board.snapshot(), Clock.now())
    if body.text() == shown and Clock.monotonic() - shown_at < heartbeat { continue }
    save(path, body) catch e {
      if not was_failing { Log.line("can't write the status page: {e}") }
      (shown, was_failing) = ("", true)
      continue
    }

    (shown, shown_at, was_failing) = (body.text(), Clock.monotonic(), false)
  }
}

fn save(path: Path, body: Html) {
  io.save(path, show_page(body, Clock.now()).text(), durable: false) catch e {
    if e.reason is :full { say_disk_is_full(path) }
    fail e
  }
}

// A full disk has no room for a new page, so this writes over the old one.
fn say_disk_is_full(path: Path) {
  file = io.open_to_write(path, create: false)
  notice = "<!doctype html><title>Mirror status</title><p>Updates are delayed: the disk is full."
  file.write_at(0, notice.pad_end(file.size()))
}

fn show_page(body: Html, now: Moment) -> Html {
  """
    <!doctype html>
    <html lang="en">
    <meta charset="utf-8">
    <meta name="viewport" content="width=device-width, initial-scale=1">
    <meta http-equiv="refresh" content="30">
    <title>Mirror status</title>
    {style}
    <h1>Mirror status</h1>
    <p class="quiet">As of {show_time(now)}. If that's more than a few minutes ago, the watcher has stopped or can't write this page.</p>
    {body}
    </html>

    """
}

fn show_board(layout: Layout, posts: Posts, now: Moment) -> Html {
  var alerts = List<Html>(), rows = List<Html>(), explanations = List<Html>()
  for _, alert in posts.alerts {
    alerts.push("<p class='stuck'>{layout.shorten_paths(alert)}.</p>")
  }

  extras = report.show_extras(layout, posts.delayed_extras)
  if posts.sections.is_empty() {
    return "{alerts}<p>No section has arrived in incoming/dists yet.</p>{extras}"
  }

  for name in posts.sections.keys().sorted() {
    post = posts.sections[name]
    (standing, details) = describe(post, now)
    public = post.report.public_date.map(date => show_time(date)) else "none"
    rows.push("""
      <tr><td>{name}</td><td class="{standing.name}">{standing.label}</td><td>{public}</td></tr>

      """)
    if not details.is_empty() {
      explanations.push("<h2>{name}</h2>\n{report.show_details(details)}\n")
    }
  }

  """
    {alerts}
    <table>
    <tr><th>Section</th><th>State</th><th>Public index</th></tr>
    {rows}</table>
    {explanations}{extras}
    """
}

fn describe(post: Post, now: Moment) -> (Standing, List<Detail>) {
  if post.activity is some(activity) and now - activity.since >= noticeable {
    note: Html = "<p class='working'>{activity.text}. Busy since {show_time(activity.since)}.</p>"
    return (:working, [Detail.remark(note)] + post.report.details_while_working())
  }

  (post.report.standing, post.report.details)
}
