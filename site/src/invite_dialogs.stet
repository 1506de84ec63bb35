// The administrator's two ways of inviting people.
import widgets/combobox
import widgets/dialog
import widgets/toasts
import ../../src/people
import ../../src/roles { Role }
import ./layout { Field }

pub view InviteEmployees(on.close) {
  var emails: List<combobox.Option> = []

  <dialog.Dialog aria-label="Invite employees" on.close={on.close()}>
    <form
      on.submit={
        // allow(unchecked-edit): This form only adds, and starts out empty.
        sent = await Server.people.invite_employees(form)
        toasts.show("Sent {sent.with_noun("invitation", "invitations")}.")
        on.close()
      }
    >
      <hgroup>
        <h2>"Invite employees"</h2>
        <p>
          "Paste everyone's addresses at once. The more who enroll, the less anyone stands out. Those who already have an account are skipped."
        </p>
      </hgroup>
      <div>
        <combobox.MultiSelect
          aria-label="Email addresses"
          name="emails"
          allows_custom={true}
          options={[]}
          chosen={@emails}
          on.change={@emails = value}
        />
      </div>
      <footer>
        <button type="button" on.click={on.close()}>"Cancel"</button>
        <button class="primary">"Invite"</button>
      </footer>
    </form>
  </dialog.Dialog>
}

pub view InviteToOffice(on.close) {
  <dialog.Dialog aria-label="Invite to the office" on.close={on.close()}>
    <form
      on.submit={
        await Server.people.invite(form)
        on.close()
      }
    >
      <hgroup>
        <h2>"Invite to the personnel office"</h2>
        <p>
          "Advisers answer questions under their own names. Administrators manage the accounts, including yours."
        </p>
      </hgroup>
      <Field label="Their name" name="name" required autocomplete="off"/>
      <Field label="Their email" name="email" type="email" required autocomplete="off"/>
      <label>
        "Their role"
        <select name="role">
          for role in [Role.adviser, Role.admin] { <option value={role}>{role.label}</option> }
        </select>
      </label>
      <footer>
        <button type="button" on.click={on.close()}>"Cancel"</button>
        <button class="primary">"Invite"</button>
      </footer>
    </form>
  </dialog.Dialog>
}
