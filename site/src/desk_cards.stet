// What's beside a conversation on the desk.
import calls
import icons { Icon }
import locale
import ../../share/details { DetailKind, may_ask_exactly, may_check }
import ../../src/desk { DeskQuestion, Handler, Note }
import ./layout { AskBeforeLosing }
import ./request_dialog { Manner, RequestDialog }
import ./transcript { KnownDetails }

pub view TakenBy(id: Str, handler: Handler) {
  live decision = calls.deciding_on(handler)

  (words, verb) = match handler {
    :nobody => ("Nobody has taken this", "Take it")
    :me => ("You've taken this", "Hand back")
    :colleague(name) => ("{name} has taken this", "Take over")
  }

  <div class="row">
    <span class="muted">{words}</span>
    <button on.click={await Server.desk.set_taken(id, @decision.seen, handler is not :me)}>
      {verb}
    </button>
  </div>
}

pub view AskerCard(id: Str, question: DeskQuestion) {
  var requesting: (DetailKind, Manner)? = none
  live released = question.conversation.released
  live is_closed = question.conversation.status is :closed
  live unsettled = DetailKind.all.filter(kind => not @is_closed and may_check(@released, kind))

  <aside class="card stack">
    <h2>"About the asker"</h2>
    <KnownDetails released={@released} unsettled={@unsettled}>
      view unknown(kind) {
        if question.requested.has(kind) {
          <span class="badge">"Requested"</span>
        } else if @is_closed {
          "Not shared"
        } else {
          <button
            class="small"
            aria-label="Check their {kind.noun}"
            on.click={@requesting = (kind, :check)}
          >
            "Check"
          </button>
          if may_ask_exactly(@released, kind) {
            " "
            <button
              class="small"
              aria-label="Ask for their {kind.noun}"
              on.click={@requesting = (kind, :exact)}
            >
              "Ask"
            </button>
          }
        }
      }
    </KnownDetails>
    <small class="muted">
      "Ask only for what changes your answer. A yes-or-no check usually says less than the exact detail. Each detail makes the next less likely to be allowed."
    </small>
  </aside>
  if @requesting is some((kind, manner)) {
    <RequestDialog id={id} kind={kind} manner={manner} on.close={@requesting = none}/>
  }
}

pub view NotesCard(id: Str, notes: [Note]) {
  <aside class="card stack notes">
    <hgroup>
      <h2>"Desk notes"</h2>
      <p>"Only advisers see these."</p>
    </hgroup>
    for i, note in notes key i {
      <div class="note">
        <p class="prose">{note.text}</p>
        <small class="muted">"{note.adviser} · {locale.date(note.day)}"</small>
      </div>
    }
    <AskBeforeLosing form_id="new-note"/>
    <form
      id="new-note"
      autocomplete="off"
      on.submit={
        await Server.desk.add_note(id, form)
        form.reset()
      }
    >
      <div>
        <textarea name="text" aria-label="New note" placeholder="New note" required></textarea>
      </div>
      <button><Icon name={icons.sticky_note}/>"Add note"</button>
    </form>
  </aside>
}
