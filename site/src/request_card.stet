// Where an employee decides whether to share a detail, with the crowd that it would leave them in.
import calls
import icons { Icon }
import ../../share/details { DetailKind, min_crowd }
import ../../src/asking { OpenRequest }
import ../../src/disclosure { Offer }
import ./crowd_picture { CrowdPicture, describe, people }

pub view RequestCard(number: Int, request: OpenRequest, crowd_so_far: Int) {
  <div id="request-{request.kind.name}" class="card stack request">
    <hgroup>
      <h2>"Share your {request.kind.noun}?"</h2>
      <p class="prose">"The adviser says: “{request.reason}”"</p>
    </hgroup>
    if request.offer is some(offer) {
      <Decision number={number} offer={offer} crowd_so_far={crowd_so_far}/>
    } else {
      <p>"You can't share anything until you " <a href="/profile">"fill in your profile"</a> "."</p>
      <div class="row"><DeclineButton number={number} kind={request.kind}/></div>
    }
  </div>
}

view Decision(number: Int, offer: Offer, crowd_so_far: Int) {
  live decision = calls.deciding_on(offer)
  live is_blocked = offer.crowd < min_crowd

  <div class="before-and-after">
    <div>
      <h3>"So far"</h3>
      <CrowdPicture label={describe(offer.released)} size={crowd_so_far}/>
    </div>
    <div>
      <h3>"If you share"</h3>
      <CrowdPicture label={describe(offer.released + [offer.detail])} size={offer.crowd}/>
    </div>
  </div>
  if @is_blocked {
    <p class="alert warning">
      "Sharing is blocked, because {people(offer.crowd)} would fit and it takes five. The adviser can't see that. They'll only learn that you didn't share."
    </p>
  } else {
    <p>
      "That's enough to blend in, but it's your choice. You can't take it back, and it's for this question only."
    </p>
  }
  <div class="row">
    if not @is_blocked {
      <button class="primary" on.click={await Server.disclosure.share(number, @decision.seen)}>
        <Icon name={icons.eye}/>"Share “{offer.detail.text()}”"
      </button>
    }
    <DeclineButton number={number} kind={offer.detail.kind()}/>
  </div>
}

view DeclineButton(number: Int, kind: DetailKind) {
  <button
    aria-label="Don't share my {kind.noun}"
    on.click={await Server.disclosure.decline(number, kind)}
  >
    <Icon name={icons.eye_off}/>"Don't share"
  </button>
}
