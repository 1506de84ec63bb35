// One question, as an adviser sees it.
import calls
import locale
import ../../src/desk
import ./composer { Composer }
import ./desk_cards { AskerCard, NotesCard, TakenBy }
import ./layout { BackLink, Shell }
import ./transcript { Transcript }

view DeskScreen(id: Text) at "/desk/{id}" in Shell {
  live question = await Server.desk.one(id)
  live conversation = @question.conversation

  // allow(unchecked-edit): A conversation is meant to grow as they watch.
  live seen = calls.Seen.of(Int(@conversation.lines.size))

  <title>"Question {id}"</title>
  <main class="flow">
    <header>
      <hgroup>
        <BackLink section="desk">"All questions"</BackLink>
        <h1>{@conversation.subject}</h1>
        <p>"{@conversation.topic.label} · Asked {locale.date(@conversation.asked_on)} · {id}"</p>
      </hgroup>
      <TakenBy id={id} handler={@question.handler}/>
    </header>
    <div class="with-aside">
      <div>
        <Transcript lines={@conversation.lines} side={:desk}/>
        <Composer
          label="Your reply"
          is_closed={@conversation.status is :closed}
          on.send={await Server.desk.reply(id, value)}
          on.set_closed={await Server.desk.set_closed(id, @seen, value)}
        />
      </div>
      <div>
        <AskerCard id={id} question={@question}/>
        <NotesCard id={id} notes={@question.notes}/>
      </div>
    </div>
  </main>
}
