// When a reply is marked as read. Marking is use of a sign-in, as any save is, so it only follows
// something that the asker did, which is use anyway. Otherwise someone else could keep an
// unattended screen open. `hear` has every case.
import calls { Seen }
import router
import ../../share/conversations { Message }
import ../../share/details { DetailKind }
import ../../src/asking
import ../../src/disclosure { Offer }

type Happening =
  | showed_news(number: Int, line_count: Int)
  | drew_question
  | drew_refusal
  | changed_address
  | saved

// This outlasts a question's screen, since leaving that marks what it showed.
data Reading { unmarked: (Int, Int)? = none, is_refused_here: Bool = false }

var reading = Reading {}

fn hear(happening: Happening) {
  match happening {
    // These can be an adviser's or an administrator's doing, so they mustn't mark anything.
    :showed_news(number, line_count) => @reading.unmarked = (number, line_count)
    :drew_refusal => @reading.is_refused_here = true

    // The asker opened it, unless it was refused here and has come back with their role.
    :drew_question => if not @reading.is_refused_here { mark_read() }

    // Only the asker does these.
    :saved => mark_read()
    :changed_address => {
      @reading.is_refused_here = false
      mark_read()
    }
  }
}

action mark_read() {
  queue if running

  (number, line_count) = @reading.unmarked.take() else return

  // If this is lost, the question just stays marked as new.
  await Server.asking.mark_read(number, line_count) catch _ {}
}

// ## Where it hears of each

task watch_address {
  restart on router.url

  hear(:changed_address)
}

// A question's screen draws this, which shows nothing.
pub view WatchQuestion(number: Int, line_count: Int, has_news: Bool) {
  task watch_lines {
    restart on line_count

    if has_news { hear(:showed_news(number, line_count)) }
  }

  task watch_opening { hear(:drew_question) }
}

// So does the screen that takes the place of one that's refused.
pub view WatchRefusal() {
  task watch_opening { hear(:drew_refusal) }
}

// All that an asker can save on a question's screen.
pub type FollowUp =
  | write(Message)
  | share(Seen<Offer>)
  | decline(DetailKind)
  | set_closed(Seen<Int>, Bool)

// One that's refused marks nothing.
pub fn save(number: Int, follow_up: FollowUp) {
  match follow_up {
    :write(message) => await Server.asking.write(number, message)
    :share(seen) => await Server.disclosure.share(number, seen)
    :decline(kind) => await Server.disclosure.decline(number, kind)
    :set_closed(seen, is_closed) => await Server.asking.set_closed(number, seen, is_closed)
  }

  hear(:saved)
}
