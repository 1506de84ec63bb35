// Marking a reply as read is use of a sign-in, as any save is. If a reply's arrival did that, an
// adviser could keep an unattended screen open. So it waits until the asker loads a screen or saves
// something, which is use anyway.
import router
import ../../src/asking

// The question's number, and how many of its lines have been shown.
var unmarked: (Int, Int)? = none

// A screen that was refused comes back by itself if an administrator restores the person's role.
var was_refused = false

pub fn note_shown(number: Int, line_count: Int) { @unmarked = (number, line_count) }
pub fn note_refused() { @was_refused = true }

pub fn mark_on_opening() {
  if not @was_refused { mark_read() }
}

task mark_on_leaving {
  restart on router.url

  @was_refused = false
  mark_read()
}

pub action mark_read() {
  queue if running

  (number, line_count) = @unmarked.take() else return

  // If this is lost, the question just stays marked as new.
  await Server.asking.mark_read(number, line_count) catch _ {}
}
