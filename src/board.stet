// Where each section's or extra's task posts what the status page should say about it.
import ./extras { Delay }
import ./report { Report }

pub shared port Board = Posts { post, note_activity, take_down, set_alert, set_delay, snapshot }

default Board = Posts {}

// What a section is doing, and since when it has been busy.
pub data Activity { text: Text, since: Moment }

pub data Post { report: Report = Report { standing: :working }, activity: Activity? = none }

// A problem that isn't any one section's.
pub type Alert = watching | listing

pub data Posts {
  sections: Map<Text, Post> = Map(),
  alerts: Map<Alert, Text> = Map(),
  delayed_extras: Map<Text, Delay> = Map(),
}

pub fn announce(section: Str, text: Str) { Board.note_activity(section, text, Clock.now()) }

pub fn Posts.post(edit self, section: Str, take latest: Report) {
  @sections[section] = Post { report: latest }
}

pub fn Posts.note_activity(edit self, section: Str, text: Str, now: Moment) {
  edit post = @sections.get_or_insert(section, Post {})
  post.activity = Activity { text, since: post.activity?.since else now }
}

pub fn Posts.take_down(edit self, section: Str) { @sections.swap_remove(section) }

// Returns whether that's a change.
pub fn Posts.set_alert(edit self, alert: Alert, text: Text?) -> Bool {
  is_change = @alerts.get(alert) != text
  if text is some(message) { @alerts[alert] = message } else { @alerts.swap_remove(alert) }
  is_change
}

pub fn Posts.set_delay(edit self, extra: Str, delay: Delay?) {
  if delay is some(reason) {
    @delayed_extras[extra] = reason
  } else {
    @delayed_extras.swap_remove(extra)
  }
}

pub fn Posts.snapshot(self) -> Posts { self }
