// The form for a new question.
import editing { Draft }
import icons { Icon }
import router
import ../../share/conversations { Topic }
import ../../share/details { min_crowd }
import ../../src/asking { NewQuestion }
import ../../src/profile
import ./crowd_picture { CrowdPicture, describe }
import ./giveaways { GiveawayWarning }
import ./layout { AskBeforeLosing, BackLink, Field, Shell }
import ./questions_screen { EnrollFirst }

view AskScreen() at "/questions/new" in Shell {
  live enrollment = await Server.profile.mine()

  <main class="flow">
    <header>
      <hgroup>
        <BackLink section="questions">"Your questions"</BackLink>
        <h1>"Ask a question"</h1>
      </hgroup>
    </header>
    if @enrollment.answers is none {
      <EnrollFirst/>
    } else {
      <div class="with-aside">
        <AskForm enrolled={@enrollment.enrolled}/>
        <WhatIsSent enrolled={@enrollment.enrolled}/>
      </div>
    }
  </main>
}

view AskForm(enrolled: Int) {
  var draft = Draft<NewQuestion>.blank()
  live is_blocked = enrolled < min_crowd

  <AskBeforeLosing form_id="new-question"/>
  <form
    id="new-question"
    autocomplete="off"
    edits={edit @draft}
    key={1}
    on.submit={
      number = await Server.asking.ask(form)
      router.replace("/questions/{number}")
    }
  >
    <div>
      <label>
        "Topic"
        <select value={edit @draft.topic} required>
          <option value="">"Choose…"</option>
          for topic in Topic.all { <option value={topic.name}>{topic.label}</option> }
        </select>
      </label>
    </div>
    <Field label="Subject" value={edit @draft.subject} required/>
    <div>
      <label>
        "Your question" <textarea class="tall" value={edit @draft.message} required></textarea>
      </label>
    </div>
    <GiveawayWarning typed="{@draft.subject.text()} {@draft.message.text()}"/>
    if @is_blocked {
      <p class="alert warning" role="status">
        "Only {enrolled.with_noun("employee has", "employees have")} enrolled. Asking opens at five, so that you don't stand out."
      </p>
    }
    <footer>
      <button class="primary" disabled={@is_blocked}>
        <Icon name={icons.send}/>"Send without my name"
      </button>
    </footer>
  </form>
}

view WhatIsSent(enrolled: Int) {
  <aside class="card stack">
    <h2>"What the advisers get"</h2>
    <p>
      "Your topic, your words and today's date. They don't get your name or your profile. No time is shown, though an adviser who is at the desk may see it arrive."
    </p>
    <CrowdPicture label={describe([])} size={enrolled}/>
    <small class="muted">
      "Come back here for the reply. We never email you about a question, since that would show that you'd asked one."
    </small>
  </aside>
}
