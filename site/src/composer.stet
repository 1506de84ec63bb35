// The end of a conversation, where either side writes, closes or reopens.
import editing { Draft }
import icons { Icon }
import ../../share/conversations { Message }
import ./layout { AskBeforeLosing }

// `warning` is drawn under what has been typed, and is given that text.
pub view Composer(
  label: Str,
  is_closed: Bool,
  on.send: Message,
  on.set_closed: Bool,
  warning: view(Text),
) {
  var draft = Draft<Message>.blank()
  live has_unsent = not @draft.text().is_blank()

  if is_closed {
    <div class="card row">
      <p>"This question is closed."</p>
      <button class="end" on.click={await on.set_closed(false)}>"Reopen"</button>
    </div>
  }

  // If someone else closes the question while they're typing, their words stay.
  <form
    id="new-message"
    autocomplete="off"
    hidden={is_closed and not @has_unsent}
    edits={edit @draft}
    key={1}
    on.submit={
      await on.send(form)
      form.reset()
    }
  >
    <div><label>{label} <textarea value={edit @draft} required></textarea></label></div>
    warning(@draft.text())
    <footer hidden={is_closed}>
      <button type="button" disabled={@has_unsent} on.click={await on.set_closed(true)}>
        <Icon name={icons.circle_check}/>"Close question"
      </button>
      <button class="primary"><Icon name={icons.send}/>"Send"</button>
    </footer>
  </form>
  <AskBeforeLosing form_id="new-message"/>
}
