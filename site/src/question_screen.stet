// One of an employee's own questions. It has no title, so its subject stays out of their history.
import calls
import locale
import ../../share/details { Detail, min_crowd }
import ../../src/asking
import ./composer { Composer }
import ./crowd_picture { CrowdPicture, describe }
import ./giveaways { GiveawayWarning }
import ./layout { BackLink, Shell }
import ./questions_screen { StatusBadge }
import ./request_card { RequestCard }
import ./transcript { KnownDetails, Transcript }
import ./unread

view QuestionScreen(number: Int) at "/questions/{number}" in Shell {
  live question = await Server.asking.one(number)
  live conversation = @question.conversation
  live line_count = @conversation.lines.size

  // allow(unchecked-edit): A conversation is meant to grow as they watch.
  live seen = calls.Seen.of(Int(@line_count))

  <unread.WatchQuestion number={number} line_count={@line_count} has_news={@question.has_news}/>
  <main class="flow">
    <header>
      <hgroup>
        <BackLink section="questions">"Your questions"</BackLink>
        <h1>{@conversation.subject}</h1>
        <p>"{@conversation.topic.label} · Asked {locale.date(@conversation.asked_on)}"</p>
      </hgroup>
      <StatusBadge status={@conversation.status} has_request={not @question.requests.is_empty()}/>
    </header>
    <div class="with-aside">
      <div>
        <Transcript lines={@conversation.lines} side={:asker}/>
        for request in @question.requests {
          <RequestCard number={number} request={request} crowd_so_far={@question.crowd}/>
        }
        <Composer
          label="Add a message"
          is_closed={@conversation.status is :closed}
          on.send={await unread.save(number, :write(value))}
          on.set_closed={await unread.save(number, :set_closed(@seen, value))}
        >
          view warning(typed) {
            <GiveawayWarning typed={typed} released={@conversation.released}/>
          }
        </Composer>
      </div>
      <WhatIsKnown released={@conversation.released} crowd={@question.crowd}/>
    </div>
  </main>
}

view WhatIsKnown(released: [Detail], crowd: Int) {
  <aside class="card stack">
    <h2>"What the advisers know"</h2>
    <KnownDetails released={released}/>
    <hr/>
    <h2>"Who you could be"</h2>
    <CrowdPicture label={describe(released)} size={crowd}/>
    if crowd < min_crowd and not released.is_empty() {
      <p class="alert warning">
        "At least five people fitted when you shared this, but some have left or changed their profiles since."
      </p>
    }
    <small class="muted">
      "This counts everyone whose profile fits now, including you if yours still does. Advisers can't see it, or link this question to any of your others."
    </small>
  </aside>
}
