// Where an employee decides whether to share a detail, with the crowd that it would leave them in.
import calls
import icons { Icon }
import ../../share/details { Block, Detail, block_for }
import ../../src/asking { OpenRequest }
import ../../src/disclosure { Offer }
import ./crowd_picture { CrowdPicture, describe, people }
import ./transcript { yes_or_no }
import ./unread

pub view RequestCard(number: Int, request: OpenRequest, crowd_so_far: Int) {
  <div id="request-{request.kind.name}" class="card stack request">
    <hgroup>
      <h2 class="prose">
        {request.check.map(check => check.question()) else "Share your {request.kind.noun}?"}
      </h2>
      <p class="prose">"The adviser says: “{request.reason}”"</p>
    </hgroup>
    if request.offer is some(offer) {
      <Decision number={number} request={request} offer={offer} crowd_so_far={crowd_so_far}/>
    } else {
      <p>"You can't share anything until you " <a href="/profile">"fill in your profile"</a> "."</p>
      <div class="row"><DeclineButton number={number} request={request}/></div>
    }
  </div>
}

view Decision(number: Int, request: OpenRequest, offer: Offer, crowd_so_far: Int) {
  live decision = calls.deciding_on(offer)
  live block = block_for(offer.crowd, offer.others)

  if offer.detail.is_yes() is some(is_yes) {
    <CheckCrowds offer={offer} is_yes={is_yes} crowd_so_far={crowd_so_far}/>
  } else {
    <ExactCrowds offer={offer} crowd_so_far={crowd_so_far}/>
  }
  if @block is some(rule) {
    <p class="alert warning">
      "Sharing is blocked, because {why_blocked(rule, offer)} The adviser can't see that it's blocked. They'll only learn that you didn't share."
    </p>
  } else {
    <p>
      "That's enough to blend in, but it's your choice. You can't take it back, and it's for this question only."
    </p>
  }
  <div class="row">
    if @block is none {
      <button class="primary" on.click={await unread.save(number, :share(@decision.seen))}>
        <Icon name={icons.eye}/>"Share “{in_short(offer.detail)}”"
      </button>
    }
    <DeclineButton number={number} request={request}/>
  </div>
}

view ExactCrowds(offer: Offer, crowd_so_far: Int) {
  <div class="before-and-after">
    <Crowd heading="So far" revealed={offer.released} size={crowd_so_far}/>
    <Crowd heading="If you share" revealed={offer.released + [offer.detail]} size={offer.crowd}/>
  </div>
}

view CheckCrowds(offer: Offer, is_yes: Bool, crowd_so_far: Int) {
  <p class="answer">
    "Going by your profile, your answer is " <strong>{yes_or_no(is_yes)}</strong> "."
  </p>
  <div class="before-and-after of-check">
    <Crowd heading="So far" revealed={offer.released} size={crowd_so_far}/>
    <Crowd
      heading="Would say {yes_or_no(is_yes)}, like you"
      revealed={offer.released + [offer.detail]}
      size={offer.crowd}
    />
    if offer.detail.opposite() is some(opposite) and offer.others is some(others) {
      <Crowd
        heading="Would say {yes_or_no(not is_yes)}"
        revealed={offer.released + [opposite]}
        size={others}
        may_be_empty={true}
      />
    }
  </div>
}

view Crowd(heading: Str, revealed: [Detail], size: Int, may_be_empty: Bool = false) {
  <div>
    <h3>{heading}</h3>
    <CrowdPicture label={describe(revealed)} size={size} may_be_empty={may_be_empty}/>
  </div>
}

// An answer is just "yes" or "no", since its question is on the card.
fn in_short(detail: Detail) -> Text { detail.is_yes().map(yes_or_no) else detail.text() }

fn why_blocked(rule: Block, offer: Offer) -> Text {
  others = offer.others else return "{people(offer.crowd)} would fit and it takes five."
  match rule {
    :too_few_alike => "{people(offer.crowd)} would give your answer and it takes five."
    :too_few_others => "only {people(others)} would give the other answer. If everyone else could answer, silence would point to them."
  }
}

view DeclineButton(number: Int, request: OpenRequest) {
  kind = request.kind

  <button
    aria-label={
      if request.check is not none {
        "Don't share my answer about my {kind.noun}"
      } else {
        "Don't share my {kind.noun}"
      }
    }
    on.click={await unread.save(number, :decline(kind))}
  >
    <Icon name={icons.eye_off}/>"Don't share"
  </button>
}
