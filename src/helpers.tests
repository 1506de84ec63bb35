// What scenes share. A test file takes its helpers from here, and not from another feature's tests.
import calls { Edit, Seen }
import test_tabs { BrowserTab }
import extra/data_table { Query }
import server/scenarios {
  Checkpoint, TestClient, anonymous, as_user, becomes_true, checkpoint, last_as_reply,
}
import ../share/conversations { Event, Subject, Topic }
import ../share/details { Check, DetailKind }
import ./account
import ./asking { NewQuestion }
import ./desk
import ./disclosure { Offer }
import ./main { play }
import ./organization { ChoiceList, ChoiceName, Listing }
import ./people
import ./profile { Answers, StartYear }
import ./queue
import ./reset
import ./roles { Role }

// ## Starting a scene

// Plays a scene on a server that has two departments and two sites.
pub fn play_with_lists(scene: fn()) {
  play(() => {
    admin = signed_in("admin")
    for name in ["Finance", "Sales"] { admin.send(Server.organization.add(:departments, name)) }
    for name in ["Leeds", "York"] { admin.send(Server.organization.add(:sites, name)) }
    scene()
  })
}

// The same, with four employees enrolled already, so that whoever enrolls next makes five.
pub fn play_with_colleagues(scene: fn()) {
  play_with_lists(() => {
    for name in ["val", "wes", "yan", "zoe"] { _ = enrolled(name, "Finance", "York") }
    scene()
  })
}

// Each row has the people who share a profile.
const firm: List<(Text, Answers)> = [
  ("ann al amy", Answers { department: "Sales", site: "Leeds", start_month: 1, start_year: 2020 }),
  ("yan yo yui", Answers { department: "Sales", site: "York", start_month: 1, start_year: 2020 }),
  ("ben bo bea", Answers { department: "Sales", site: "Perth", start_month: 3, start_year: 2025 }),
  ("oli oz", Answers { department: "Sales", site: "Oban", start_month: 3, start_year: 2025 }),
  (
    "fay flo fin fi fox fern",
    Answers { department: "Finance", site: "Leeds", start_month: 4, start_year: 2025 },
  ),
  ("lee liv", Answers { department: "Legal", site: "York", start_month: 1, start_year: 2020 }),
]

// Plays a scene with those nineteen enrolled, and Pat at the desk.
pub fn play_with_firm(scene: fn()) {
  play_with_lists(() => {
    admin = signed_in("admin")
    admin.send(Server.organization.add(:departments, "Legal"))
    for name in ["Perth", "Oban"] { admin.send(Server.organization.add(:sites, name)) }
    for (names, answers) in firm {
      for name in names.split(' ') { save_profile(invited(name).0, answers) }
    }

    _ = adviser("pat")
    scene()
  })
}

// Six are in Sales at Leeds, including Ann, and five are in Finance at York, including Fay.
pub fn play_with_teams(scene: fn()) {
  play_with_lists(() => {
    for (names, department, site) in [
      ("ann al amy abe ada art", "Sales", "Leeds"),
      ("fay flo fin fi fox", "Finance", "York"),
    ] {
      answers = Answers { department, site, start_month: 1, start_year: 2020 }
      for name in names.split(' ') {
        _ = invited(name).0.send(Server.profile.save(Edit.of(none, some(answers))))
      }
    }

    _ = adviser("pat")
    scene()
  })
}

// ## Accounts

// The settings in `play` add an admin, who is `signed_in("admin")`.
pub fn signed_in(name: Str) -> TestClient {
  signing_in = Server.account.sign_in("{name}@example.com", "a-password")
  as_user(name).with_login(anonymous().post_call(signing_in))
}

pub fn sign_in_by_form(tab: BrowserTab, name: Str, password: Str) {
  tab.type("Email", "{name}@example.com")
  tab.type("Password", password)
  tab.click("Sign in")
}

// Returns the code in the newest mail to them, which starts with a link that ends in it.
pub fn mailed_code(name: Str, since: Checkpoint) -> Text {
  to_them: Text = "MAIL {name.lower_ascii()}@example.com"
  expect becomes_true(20s, () => not since.outgoing_calls(to_them).is_empty())
  line = copy last_as_reply(since.outgoing_calls(to_them)).body.lines()[0]
  Text(line.cut('#').1 else line)
}

// Returns the code in their link.
pub fn send_invitation(sender: TestClient, name: Str, role: Role) -> Text {
  since = checkpoint()
  sender.send(Server.people.invite(name, "{name}@example.com", role))
  mailed_code(name, since)
}

// Returns whether the link worked.
pub fn accept(code: Str) -> Bool {
  status = anonymous().post_call(Server.reset.set_password(code, "a-password")).status()
  expect status < 500
  status == 200
}

// Returns someone whom the admin has invited, and their account's id.
pub fn invited(name: Str, role: Role = :employee) -> (TestClient, Text) {
  (admin, since) = (signed_in("admin"), checkpoint())
  admin.send(Server.people.invite(name, "{name}@example.com", role))
  anonymous().send(Server.reset.set_password(mailed_code(name, since), "a-password"))
  (signed_in(name), account_id(admin, name))
}

pub fn adviser(name: Str) -> TestClient { invited(name, :adviser).0 }

pub fn account_id(staff: TestClient, name: Str) -> Text {
  everyone = staff.send(Server.people.list())
  copy (everyone.first_where(it => it.email == "{name}@example.com") else panic("not listed")).id
}

// ## Profiles

// Scenes start in March 2027, and these people all started in an April.
pub fn enrolled(
  name: Str,
  department: Str = "Sales",
  site: Str = "Leeds",
  year: StartYear = 2023,
) -> TestClient {
  (employee, _) = invited(name)
  set_profile(employee, department, site, year)
  employee
}

pub fn set_profile(employee: TestClient, department: Str, site: Str, year: StartYear) {
  answers = Answers { department, site, start_month: 4, start_year: year }
  saved = employee.send(Server.profile.mine()).answers
  _ = employee.send(Server.profile.save(Edit.of(saved, some(answers))))
}

fn save_profile(employee: TestClient, answers: Answers) {
  saved = employee.send(Server.profile.mine()).answers
  _ = employee.send(Server.profile.save(Edit.of(saved, some(answers))))
}

pub fn move_to(employee: TestClient, site: Str) {
  saved = employee.send(Server.profile.mine()).answers else panic("not enrolled")
  save_profile(employee, Answers { ..saved, site })
}

// Their department and their site, each with how many fit it.
pub fn place_of(name: Str) -> Text {
  employee = signed_in(name)
  answers = employee.send(Server.profile.mine()).answers else panic("not enrolled")
  crowds = employee.send(Server.profile.crowds())
  expect crowds[3].details == [:department(answers.department), :site(answers.site)]
  "{answers.department} ({crowds[0].size}), {answers.site} ({crowds[1].size})"
}

pub type Departure = erased | disabled | promoted(Role)

pub fn depart(name: Str, departure: Departure) {
  admin = signed_in("admin")
  match departure {
    :erased => signed_in(name).send(Server.profile.erase())
    :disabled => admin.send(Server.people.set_disabled(account_id(admin, name), true))
    :promoted(role) => admin.send(Server.people.set_role(account_id(admin, name), role))
  }
}

// ## Departments and sites

pub fn add_department(name: ChoiceName) {
  signed_in("admin").send(Server.organization.add(:departments, name))
}

pub fn remove_department(name: ChoiceName) {
  signed_in("admin").send(Server.organization.remove(:departments, name))
}

pub fn opened_on(admin: TestClient, list: ChoiceList, name: Str) -> Listing {
  admin.send(Server.organization.listings(list)).first_where(it => it.name == name)
    else panic("not listed")
}

pub fn rename_to(list: ChoiceList, old_name: Str, name: ChoiceName) {
  admin = signed_in("admin")
  admin.send(Server.organization.rename(list, opened_on(admin, list, old_name), name))
}

// A test of secrets can't make up a rename by itself.
pub fn try_to_rename(outsider: TestClient) {
  _ = outsider.post_call(
    Server.organization.rename(:sites, Listing { name: "York", number: 1 }, "Selby")
  )
}

// ## Questions

pub fn ask_about(employee: TestClient, subject: Subject, topic: Topic = :pay) -> Int {
  employee.send(Server.asking.ask(NewQuestion { topic, subject, message: "How does it work?" }))
}

pub fn events_of(employee: TestClient, number: Int = 1) -> List<Event> {
  employee.send(Server.asking.one(number)).conversation.lines.map(line => line.event)
}

// The id of a question that's waiting for the desk.
pub fn id_of(reader: TestClient, subject: Str) -> Text {
  reader.send(Server.queue.list(:with_desk, Query { search: subject })).page.rows[0].id
}

pub data Office { ann: TestClient, pat: TestClient, id: Text }

// Has them ask their first question. The Office's `ann` is whoever asked.
pub fn asked_by(name: Str) -> Office {
  (asker, pat) = (signed_in(name), signed_in("pat"))
  _ = ask_about(asker, "Overtime")
  Office { ann: asker, id: id_of(pat, "Overtime"), pat }
}

// Ann, who is in Sales in Leeds, has asked a question. Of the eight people enrolled, five are in
// Sales and six are in Leeds, but only four are in both. All but Hal have served for 3–5 years.
pub fn open_office() -> Office {
  (ann, pat) = (enrolled("ann"), adviser("pat"))
  for name in ["bo", "cy", "di"] { _ = enrolled(name) }
  _ = (enrolled("ed", site: "York"), enrolled("flo", "Finance"), enrolled("gus", "Finance"))
  _ = enrolled("hal", "Finance", "York", 2010)
  _ = ask_about(ann, "Overtime")
  Office { id: id_of(pat, "Overtime"), ann, pat }
}

// ## Requests, and their answers

pub const perth_or_oban = Check.site(["Perth", "Oban"])
pub const in_legal = Check.department(["Legal"])
pub const two_years = Check.service(:years(2))

pub fn Office.request(self, kinds: [DetailKind]) {
  for kind in kinds {
    @pat.send(Server.desk.request_detail(@id, kind, "The rules differ."))
  }
}

pub fn Office.check(self, check: Check) {
  @pat.send(Server.desk.request_check(@id, check, "The rules differ."))
}

pub fn Office.checked(self, check: Check) -> Offer {
  @check(check)
  offered(@ann, check.kind())
}

pub fn Office.share_exact(self, kind: DetailKind) {
  @request([kind])
  agree(@ann, offered(@ann, kind))
}

pub fn Office.known(self) -> List<Text> {
  @pat.send(Server.desk.one(@id)).conversation.released.map(detail => detail.text())
}

pub fn Office.crowd(self) -> Int { @ann.send(Server.asking.one(1)).crowd }

pub fn offered(asker: TestClient, kind: DetailKind, number: Int = 1) -> Offer {
  requests = asker.send(Server.asking.one(number)).requests
  requests.first_where(it => it.kind == kind)?.offer else panic("not offered")
}

pub fn agree(asker: TestClient, seen: Offer, number: Int = 1) {
  asker.send(Server.disclosure.share(number, Seen.of(seen)))
}

// Tries to share and to decline, as someone who has no request to answer.
pub fn try_to_answer(outsider: TestClient, refusal: Int) {
  for call in [
    Server.disclosure.share(1, Seen.of(Offer { detail: :site("Leeds"), released: [], crowd: 5 })),
    Server.disclosure.decline(1, :site),
  ] {
    expect outsider.post_call(call).status() == refusal
  }
}
