// An employee's profile, beside how many people share each part of it.
import editing { Draft }
import icons { Icon }
import time
import widgets/dialog
import widgets/toasts
import ../../src/organization { ChoiceName, Choices }
import ../../src/profile { Answers, Crowd }
import ./crowd_picture { CrowdPicture, describe }
import ./layout { Field, Shell }

view ProfileScreen() at "/profile" in Shell {
  live enrollment = await Server.profile.mine()
  live crowds = await Server.profile.crowds()
  live choices = @enrollment.choices
  live is_enrolled = @enrollment.answers is not none

  <title>"Your profile"</title>
  <main class="flow">
    <header>
      <hgroup>
        <h1>"Your profile"</h1>
        <p>
          "Only you can see it. By enrolling, you also give your colleagues a larger crowd to be in."
        </p>
      </hgroup>
      if @is_enrolled { <a class="button" href="/questions/new">"Ask a question"</a> }
    </header>
    <div class="halves">
      if @is_enrolled or not (@choices.departments.is_empty() or @choices.sites.is_empty()) {
        <ProfileForm saved={@enrollment.answers} choices={@choices}/>
      } else {
        <p class="empty">
          "You can enroll once an administrator has listed the departments and sites."
        </p>
      }
      <Crowds enrolled={@enrollment.enrolled} crowds={@crowds}/>
    </div>
  </main>
}

view ProfileForm(saved: Answers?, choices: Choices) {
  var draft = Draft.of(saved)

  <form
    class="card"
    autocomplete="off"
    edits={edit @draft}
    key={1}
    on.submit={
      await Server.profile.save(form)
      toasts.show("Your profile has been saved.", kind: :success)
    }
  >
    <h2 class="row"><Icon name={icons.lock}/>"Private to you"</h2>
    <div>
      <label>
        "Department"
        <select value={edit @draft.department} required>
          <Options names={choices.departments} saved={saved?.department}/>
        </select>
      </label>
    </div>
    <div>
      <label>
        "Site"
        <select value={edit @draft.site} required>
          <Options names={choices.sites} saved={saved?.site}/>
        </select>
      </label>
    </div>
    <div class="pair">
      <div>
        <label>
          "Month you started"
          <select value={edit @draft.start_month} required>
            <option value="">"Choose…"</option>
            for i, month in time.month_names key i { <option value="{i + 1}">{month}</option> }
          </select>
        </label>
      </div>
      <Field label="Year" inputmode="numeric" value={edit @draft.start_year} required/>
    </div>
    <small class="muted">
      "The date itself is never shared. You can share a band such as “3–5 years”, or answer yes-or-no checks. Those answers could show the month, but only if at least five people fit them."
    </small>
    <footer>
      if saved is not none {
        <button type="button" class="ghost" on.click={await erase()}>"Erase my profile"</button>
      }
      <button class="primary">
        if saved is none { "Enroll" } else { "Save" }
      </button>
    </footer>
  </form>
}

fn erase() {
  detail = "You'll stop counting in your colleagues' crowds, and can't ask or share anything until you enroll again. Your questions stay, with what you've shared on them."
  if await dialog.confirm(
    "Erase your profile?",
    detail: detail,
    accept: "Erase",
    is_destructive: true,
  ) {
    await Server.profile.erase()
  }
}

view Options(names: [ChoiceName], saved: Text?) {
  <option value="">"Choose…"</option>
  for name in names { <option value={name}>{name}</option> }
  if saved is some(kept) and not names.any(name => name == kept) {
    <option value={kept}>"{kept} (no longer listed)"</option>
  }
}

view Crowds(enrolled: Int, crowds: [Crowd]) {
  <div class="stack">
    <hgroup>
      <h2>"How well you blend in"</h2>
      <p>
        "How many enrolled employees fit your details, counting you. It takes five to share them."
      </p>
    </hgroup>
    <CrowdPicture label={describe([])} size={enrolled}/>
    for i, crowd in crowds key i {
      <CrowdPicture label={describe(crowd.details)} size={crowd.size}/>
    }
    if crowds.is_empty() { <p class="empty">"Enroll to see your own crowds."</p> }
  </div>
}
