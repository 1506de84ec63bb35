// Where an employee decides whether to share a detail, with the crowd that it would leave them in.
import calls
import icons { Icon }
import ../../share/details { Block, DetailKind, block_for }
import ../../src/asking { OpenRequest }
import ../../src/disclosure { Offer }
import ./crowd_picture { CrowdPicture, describe, people }
import ./transcript { yes_or_no }
import ./unread

pub view RequestCard(number: Int, request: OpenRequest, crowd_so_far: Int) {
  <div id="request-{request.kind.name}" class="card stack request">
    <hgroup>
      <h2 class="prose">
        {request.check.map(check => check.question()) else "Share your {request.kind.noun}?"}
      </h2>
      <p class="prose">"The adviser says: “{request.reason}”"</p>
    </hgroup>
    if request.offer is some(offer) {
      <Decision number={number} offer={offer} crowd_so_far={crowd_so_far}/>
    } else {
      <p>"You can't share anything until you " <a href="/profile">"fill in your profile"</a> "."</p>
      <div class="row">
        <DeclineButton number={number} kind={request.kind} is_check={request.check is not none}/>
      </div>
    }
  </div>
}

view Decision(number: Int, offer: Offer, crowd_so_far: Int) {
  live decision = calls.deciding_on(offer)
  live block = block_for(offer.crowd, offer.others)

  is_yes = offer.detail.is_yes()

  if is_yes is some(answer) {
    <p class="answer">
      "Going by your profile, your answer is " <strong>{yes_or_no(answer)}</strong> "."
    </p>
  }
  <div class="before-and-after" class.of-check={is_yes is not none}>
    <div>
      <h3>"So far"</h3>
      <CrowdPicture label={describe(offer.released)} size={crowd_so_far}/>
    </div>
    <div>
      <h3>
        if is_yes is some(answer) {
          "Would say {yes_or_no(answer)}, like you"
        } else {
          "If you share"
        }
      </h3>
      <CrowdPicture label={describe(offer.released + [offer.detail])} size={offer.crowd}/>
    </div>
    if is_yes is some(answer)
        and offer.detail.opposite() is some(opposite)
        and offer.others is some(others) {
      <div>
        <h3>"Would say {yes_or_no(not answer)}"</h3>
        <CrowdPicture
          label={describe(offer.released + [opposite])}
          size={others}
          may_be_empty={true}
        />
      </div>
    }
  </div>
  if @block is some(rule) {
    <p class="alert warning">
      "Sharing is blocked, because {why_blocked(rule, offer)} The adviser can't see that it's blocked. They'll only learn that you didn't share."
    </p>
  } else {
    <p>
      "That's enough to blend in, but it's your choice. You can't take it back, and it's for this question only."
    </p>
  }
  <div class="row">
    if @block is none {
      <button class="primary" on.click={await unread.save(number, :share(@decision.seen))}>
        <Icon name={icons.eye}/>"Share “{is_yes.map(yes_or_no) else offer.detail.text()}”"
      </button>
    }
    <DeclineButton number={number} kind={offer.detail.kind()} is_check={is_yes is not none}/>
  </div>
}

fn why_blocked(rule: Block, offer: Offer) -> Text {
  others = offer.others else return "{people(offer.crowd)} would fit and it takes five."
  match rule {
    :too_few_alike => "{people(offer.crowd)} would give your answer and it takes five."
    :too_few_others => "only {people(others)} would give the other answer. If everyone else could answer, silence would point to them."
  }
}

view DeclineButton(number: Int, kind: DetailKind, is_check: Bool) {
  <button
    aria-label={
      if is_check {
        "Don't share my answer about my {kind.noun}"
      } else {
        "Don't share my {kind.noun}"
      }
    }
    on.click={await unread.save(number, :decline(kind))}
  >
    <Icon name={icons.eye_off}/>"Don't share"
  </button>
}
