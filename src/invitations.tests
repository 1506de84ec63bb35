// Plays an administrator's generated changes on the server, and on a plain model of which
// invitations are left.
import server/scenarios { TestClient }
import ./helpers { accept, account_id, invited, send_invitation, signed_in }
import ./main { play }
import ./people
import ./roles { Role }

with scenarios

// `admin` makes every change.
type Who = bo | spare | eve | pat | ann | admin

type Step = invite(Who, Role) | accept(Who) | set_role(Who, Role) | set_disabled(Who, Bool)

type Steps = List<Step> where it.size <= 10

// `code` is that of their newest link, until they accept. Disabling them ends it for good.
data Account {
  id: Text,
  role: Role,
  code: Text? = none,
  is_disabled: Bool = false,
  is_code_ended: Bool = false,
}

data Model { accounts: Map<Who, Account> = Map(), withdrawn_codes: List<Text> = [] }

fn Account.is_active_admin(self) -> Bool { @role is :admin and @code is none and not @is_disabled }

fn Model.change(edit self, who: Who, take account: Account) {
  admins = @accounts.count((_, it) => it.is_active_admin())
  @accounts[who] = account
  if @accounts.count((_, it) => it.is_active_admin()) >= admins { return }

  for invitee, it in copy @accounts {
    if it.role is :adviser | :admin and it.code is some(code) {
      @withdrawn_codes.push(code)
      _ = @accounts.swap_remove(invitee)
    }
  }
}

test "the invitations that are left agree with a plain model" (steps: Steps) {
  play_steps(steps + [Step.set_disabled(:bo, true)])
}

test "the model agrees about an invitation that's disabled, and a second dismissal" {
  play_steps([
    :set_disabled(:spare, true),
    :set_role(:bo, :admin),
    :set_role(:admin, :adviser),
    :set_disabled(:bo, true),
    :invite(:pat, :adviser),
    :set_disabled(:bo, true),
    :set_role(:bo, :employee),
  ])
}

fn play_steps(steps: [Step]) {
  play(() => {
    admin = signed_in("admin")
    var model = Model {}
    model.accounts[:admin] = Account { id: account_id(admin, "admin"), role: :admin }
    model.accounts[:bo] = Account { id: invited("bo", :admin).1, role: :admin }
    model.accounts[:ann] = Account { id: invited("ann").1, role: :employee }

    opening: List<Step> = [
      :invite(:spare, :admin), :invite(:eve, :employee), :invite(:pat, :adviser),
    ]
    for step in opening + steps + Who.all.map(who => Step.accept(who)) {
      take_step(admin, edit model, step)
      listed = admin.send(Server.people.list()).map(person => person.id)
      expect listed.sorted() == model.accounts.map((_, it) => it.id).sorted()
    }

    expect not model.withdrawn_codes.any(code => accept(code))
  })
}

fn take_step(admin: TestClient, edit model: Model, step: Step) {
  match step {
    :invite(who, role) => {
      if model.accounts.get(who) is some(it) and (it.code is none or it.is_disabled) { return }
      code = send_invitation(admin, who.name, role)
      model.change(who, Account { id: account_id(admin, who.name), role, code })
    }
    :accept(who) => {
      account = copy model.accounts.get(who) else return
      code = account.code else return
      expect accept(code) == (not account.is_code_ended)
      if not account.is_code_ended { model.change(who, Account { ..account, code: none }) }
    }
    :set_role(who, role) => {
      account = copy model.accounts.get(who) else return
      status = admin.post_call(Server.people.set_role(account.id, role)).status()
      expect status == if who is :admin { 403 } else { 200 }
      if status == 200 { model.change(who, Account { ..account, role }) }
    }
    :set_disabled(who, is_disabled) => {
      account = copy model.accounts.get(who) else return
      status = admin.post_call(Server.people.set_disabled(account.id, is_disabled)).status()
      expect status == if who is :admin { 403 } else { 200 }
      is_code_ended = account.is_code_ended or is_disabled
      if status == 200 {
        model.change(who, Account { ..account, is_disabled, is_code_ended })
      }
    }
  }
}
