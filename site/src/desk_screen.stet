// One question, as an adviser sees it.
import calls
import icons { Icon }
import locale
import ../../share/conversations { Conversation }
import ../../src/desk
import ./desk_cards { AskerCard, NotesCard, TakenBy }
import ./layout { BackLink, Shell }
import ./transcript { ClosedNotice, Transcript }

view DeskScreen(id: Text) at "/desk/{id}" in Shell {
  live question = await Server.desk.one(id)
  live conversation = @question.conversation

  <title>"Question {id}"</title>
  <main class="flow">
    <header>
      <hgroup>
        <BackLink section="desk">"All questions"</BackLink>
        <h1>{@conversation.subject}</h1>
        <p>"{@conversation.topic.label} · Asked {locale.date(@conversation.asked_on)} · {id}"</p>
      </hgroup>
      <TakenBy id={id} handler={@question.handler}/>
    </header>
    <div class="with-aside">
      <div>
        <Transcript lines={@conversation.lines} side={:desk}/>
        <ReplyForm id={id} conversation={@conversation}/>
      </div>
      <div>
        <AskerCard id={id} question={@question}/>
        <NotesCard id={id} notes={@question.notes}/>
      </div>
    </div>
  </main>
}

view ReplyForm(id: Str, conversation: Conversation) {
  // allow(unchecked-edit): A conversation is meant to grow as they watch.
  live seen = calls.Seen.of(Int(conversation.lines.size))

  if conversation.status is :closed {
    <ClosedNotice on.reopen={await Server.desk.set_closed(id, @seen, false)}/>
  }

  // A hidden form keeps what was being typed, in case the question is reopened.
  <form
    hidden={conversation.status is :closed}
    on.submit={
      await Server.desk.reply(id, form)
      form.reset()
    }
  >
    <div><label>"Your reply" <textarea name="message" required></textarea></label></div>
    <footer>
      <button type="button" on.click={await Server.desk.set_closed(id, @seen, true)}>
        <Icon name={icons.circle_check}/>"Close question"
      </button>
      <button class="primary"><Icon name={icons.send}/>"Send reply"</button>
    </footer>
  </form>
}
