// The parts of a conversation that the asker's screen and the desk's have in common.
import avatar { Avatar }
import icons { Icon }
import locale
import ../../share/conversations { Line }
import ../../share/details { Detail, DetailKind }

pub type Side = asker | desk

pub view Transcript(lines: [Line], side: Side) {
  <ol class="transcript">
    for line in lines {
      speaker = line.adviser else if side is :asker { "You" } else { "The asker" }
      their = if side is :asker { "your" } else { "their" }
      match line.event {
        :wrote(text) => <Bubble line={line} speaker={speaker} text={text}/>
        :requested(request) => <Step
          line={line}
          text="{speaker} asked for {their} {request.kind.noun}: “{request.reason}”"
        >
          <Icon name={icons.message_circle_question_mark}/>
        </Step>
        :released(detail) => <Step
          line={line}
          text="{speaker} shared {their} {detail.kind().noun}: {detail.text()}"
        >
          <Icon name={icons.eye}/>
        </Step>
        :declined(kind) => <Step line={line} text="{speaker} didn't share {their} {kind.noun}">
          <Icon name={icons.eye_off}/>
        </Step>
        :closed => <Step line={line} text="{speaker} closed the question">
          <Icon name={icons.circle_check}/>
        </Step>
        :reopened => <Step line={line} text="{speaker} reopened the question">
          <Icon name={icons.rotate_ccw}/>
        </Step>
      }
    }
  </ol>
}

view Bubble(line: Line, speaker: Str, text: Str) {
  <li>
    if line.adviser is some(name) {
      <span class="marker"><Avatar name={name}/></span>
    } else {
      <span class="marker nameless"><Icon name={icons.user_round}/></span>
    }
    <div class="bubble" class.from-desk={line.adviser is not none}>
      <p class="byline"><strong>{speaker}</strong><small>{locale.date(line.day)}</small></p>
      <p class="said prose">{text}</p>
    </div>
  </li>
}

view Step(line: Line, text: Str, children: view()) {
  <li class="step">
    <span class="marker">children()</span>
    <p class="byline"><span class="said">{text}</span><small>{locale.date(line.day)}</small></p>
  </li>
}

// Each of the three details, with its value if that has been released. `unknown` draws the others.
pub view KnownDetails(
  released: [Detail],
  unknown: view(DetailKind) = view(_kind) { "Not shared" },
) {
  <dl class="known">
    for kind in DetailKind.all {
      <div>
        <dt>{kind.label}</dt>
        if released.first_where(it => it.kind() == kind) is some(detail) {
          <dd><strong>{detail.text()}</strong></dd>
        } else {
          <dd class="muted">unknown(kind)</dd>
        }
      </div>
    }
  </dl>
}
