// An employee's list of their own questions.
import icons { Icon }
import locale
import ../../share/conversations { Status }
import ../../src/asking { Summary }
import ../../src/profile
import ./crowd_picture { describe }
import ./layout { Shell }

view QuestionsScreen() at "/questions" in Shell {
  live questions = await Server.asking.mine()
  live enrollment = await Server.profile.mine()
  live is_enrolled = @enrollment.answers is not none

  <title>"Your questions"</title>
  <main class="flow">
    <header>
      <hgroup>
        <h1>"Your questions"</h1>
        <p>"Only you have this list. Advisers can't see that these came from the same person."</p>
      </hgroup>
      if @is_enrolled {
        <a class="button primary" href="/questions/new">
          <Icon name={icons.plus}/>"Ask a question"
        </a>
      }
    </header>
    if not @is_enrolled {
      <EnrollFirst/>
    } else if @questions.is_empty() {
      <div class="empty">
        <Icon name={icons.messages_square}/>
        <h2>"You haven't asked anything yet"</h2>
        <p>
          "Pay, leave, your health, a worry about a manager: ask what you wouldn't put your name to."
        </p>
      </div>
    }
    <ul class="questions">
      for question in @questions { <QuestionRow question={question}/> }
    </ul>
  </main>
}

pub view EnrollFirst() {
  <div class="empty">
    <Icon name={icons.users}/>
    <h2>"First, join the crowd"</h2>
    <p>
      "Record your department, site and length of service. Nobody else can see them. They're how this desk counts the colleagues who look like you."
    </p>
    <a class="button primary" href="/profile">"Fill in your profile"</a>
  </div>
}

view QuestionRow(question: Summary) {
  <li>
    <a class="card" class.news={question.has_news} href="/questions/{question.number}">
      <div>
        <strong>{question.subject}</strong>
        <small class="muted">
          "{question.topic.label} · {locale.date(question.active_on)} · "
          if question.released.is_empty() {
            "No details shared"
          } else {
            "Shared {describe(question.released)}"
          }
        </small>
      </div>
      if question.has_news { <span class="badge primary">"New"</span> }
      <StatusBadge status={question.status} has_request={question.has_request}/>
    </a>
  </li>
}

pub view StatusBadge(status: Status, has_request: Bool) {
  match status {
    _ if has_request => <span class="badge warning">"Detail requested"</span>
    :with_desk => <span class="badge">"Waiting for an adviser"</span>
    :with_asker => <span class="badge success">"Answered"</span>
    :closed => <span class="badge">"Closed"</span>
  }
}
