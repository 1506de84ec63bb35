// The parts of a conversation that the asker's screen and the desk's have in common.
import avatar { Avatar }
import icons { Icon }
import locale
import ../../share/conversations { Line }
import ../../share/details { Detail, DetailKind }

pub type Side = asker | desk

pub view Transcript(lines: [Line], side: Side) {
  <ol class="transcript">
    for i, line in lines {
      speaker = line.adviser else if side is :asker { "You" } else { "The asker" }
      their = if side is :asker { "your" } else { "their" }
      match line.event {
        :wrote(text) => <Bubble line={line} speaker={speaker} text={text}/>
        :requested(request) => <Step
          line={line}
          text={match request.check {
            some(check) => "{speaker} asked “{check.question()}”, saying: “{request.reason}”"
            none => "{speaker} asked for {their} {request.kind.noun}: “{request.reason}”"
          }}
        >
          <Icon name={icons.message_circle_question_mark}/>
        </Step>
        :released(detail) => <Step
          line={line}
          text={match detail.is_yes() {
            some(is_yes) => "{speaker} answered {yes_or_no(is_yes)}. {detail.text()}"
            none => "{speaker} shared {their} {detail.kind().noun}: {detail.text()}"
          }}
        >
          <Icon name={icons.eye}/>
        </Step>
        :declined(kind) => <Step
          line={line}
          text={
            if was_check(lines[..i], kind) {
              "{speaker} didn't answer the check on {their} {kind.noun}"
            } else {
              "{speaker} didn't share {their} {kind.noun}"
            }
          }
        >
          <Icon name={icons.eye_off}/>
        </Step>
        :closed => <Step line={line} text="{speaker} closed the question">
          <Icon name={icons.circle_check}/>
        </Step>
        :reopened => <Step line={line} text="{speaker} reopened the question">
          <Icon name={icons.rotate_ccw}/>
        </Step>
      }
    }
  </ol>
}

pub fn yes_or_no(is_yes: Bool) -> Text {
  if is_yes { "yes" } else { "no" }
}

// Whether the latest request about this detail was a check.
fn was_check(earlier: [Line], kind: DetailKind) -> Bool {
  for line in reverse earlier {
    if line.event is :requested(request) and request.kind == kind {
      return request.check is not none
    }
  }

  false
}

view Bubble(line: Line, speaker: Str, text: Str) {
  <li>
    if line.adviser is some(name) {
      <span class="marker"><Avatar name={name}/></span>
    } else {
      <span class="marker nameless"><Icon name={icons.user_round}/></span>
    }
    <div class="bubble" class.from-desk={line.adviser is not none}>
      <p class="byline"><strong>{speaker}</strong><small>{locale.date(line.day)}</small></p>
      <p class="said prose">{text}</p>
    </div>
  </li>
}

view Step(line: Line, text: Str, children: view()) {
  <li class="step">
    <span class="marker">children()</span>
    <p class="byline"><span class="said">{text}</span><small>{locale.date(line.day)}</small></p>
  </li>
}

// Each of the three details, with all that has been released about it. `unknown` is drawn for
// those that have nothing, and after what's known of those that are `unsettled`.
pub view KnownDetails(
  released: [Detail],
  unsettled: [DetailKind] = [],
  unknown: view(DetailKind) = view(_kind) { "Not shared" },
) {
  <dl class="known">
    for kind in DetailKind.all {
      <div>
        <dt>{kind.label}</dt>
        for i, detail in released if detail.kind() == kind key i {
          <dd><strong>{detail.value()}</strong></dd>
        }
        if unsettled.has(kind) or not released.any(it => it.kind() == kind) {
          <dd class="muted">unknown(kind)</dd>
        }
      </div>
    }
  </dl>
}
