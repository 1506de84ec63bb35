// What scenes share. A test file takes its helpers from here, and not from another feature's tests.
import calls { Edit, ExportCall, Seen }
import test_tabs { BrowserTab }
import extra/data_table { Query }
import server/scenarios {
  Checkpoint, TestClient, anonymous, as_user, becomes_true, checkpoint, last_as_reply,
}
import ../share/conversations { Event, Subject, Topic }
import ../share/details { Check, DetailKind }
import ./account
import ./asking { NewQuestion }
import ./desk
import ./disclosure { Offer }
import ./main { play }
import ./organization { ChoiceList, ChoiceName, Listing }
import ./people
import ./profile { Answers, StartMonth, StartYear }
import ./queue
import ./reset
import ./roles { Role }

// ## Starting a scene

// People who share a profile. Scenes start in March 2027, so by default they've served 3–5 years.
pub data Team {
  names: Text,
  department: ChoiceName = "Sales",
  site: ChoiceName = "Leeds",
  year: StartYear = 2023,
  month: StartMonth = 4,
}

// Who is there when a scene begins.
pub data Cast { teams: List<Team> = [], advisers: List<Text> = [] }

// Whoever enrolls next makes five.
pub const four_colleagues = Cast {
  teams: [Team { names: "val wes yan zoe", department: "Finance", site: "York" }],
}

// Six are in Sales at Leeds, and five are in Finance at York.
pub const two_teams = Cast {
  teams: [
    Team { names: "ann al amy abe ada art", year: 2000, month: 1 },
    Team { names: "fay flo fin fi fox", department: "Finance", site: "York", year: 2000, month: 1 },
  ],
  advisers: ["pat"],
}

// Nineteen people, in three departments and at four sites.
pub const firm = Cast {
  teams: [
    Team { names: "ann al amy", year: 2020, month: 1 },
    Team { names: "yan yo yui", site: "York", year: 2020, month: 1 },
    Team { names: "ben bo bea", site: "Perth", year: 2025, month: 3 },
    Team { names: "oli oz", site: "Oban", year: 2025, month: 3 },
    Team { names: "fay flo fin fi fox fern", department: "Finance", year: 2025, month: 4 },
    Team { names: "lee liv", department: "Legal", site: "York", year: 2020, month: 1 },
  ],
  advisers: ["pat"],
}

// Finance, Sales, Leeds and York are listed, and so is any other name that a team has.
pub fn play_with(cast: Cast, scene: fn()) {
  departments = Set<ChoiceName>.of(["Finance", "Sales"] + cast.teams.map(it => it.department))
  sites = Set<ChoiceName>.of(["Leeds", "York"] + cast.teams.map(it => it.site))
  play(() => {
    admin = signed_in("admin")
    for name in departments { admin.send(Server.organization.add(:departments, name)) }
    for name in sites { admin.send(Server.organization.add(:sites, name)) }
    for Team { names, department, site, year, month } in cast.teams {
      for name in names.split(' ') { _ = enrolled(name, department, site, year, month) }
    }

    for name in cast.advisers { _ = adviser(name) }
    scene()
  })
}

// Nobody is there yet but the administrator.
pub fn play_with_lists(scene: fn()) { play_with(Cast {}, scene) }

// ## Accounts

// The settings in main.tests add an admin, who is `signed_in("admin")`.
pub fn signed_in(name: Str) -> TestClient {
  signing_in = Server.account.sign_in("{name}@example.com", "a-password")
  as_user(name).with_login(anonymous().post_call(signing_in))
}

pub fn sign_in_by_form(tab: BrowserTab, name: Str, password: Str) {
  tab.type("Email", "{name}@example.com")
  tab.type("Password", password)
  tab.click("Sign in")
}

// Returns the code in the newest mail to them, which starts with a link that ends in it.
pub fn mailed_code(name: Str, since: Checkpoint) -> Text {
  to_them: Text = "MAIL {name.lower_ascii()}@example.com"
  expect becomes_true(20s, () => not since.outgoing_calls(to_them).is_empty())
  line = copy last_as_reply(since.outgoing_calls(to_them)).body.lines()[0]
  Text(line.cut('#').1 else line)
}

// Returns the code in their link.
pub fn send_invitation(sender: TestClient, name: Str, role: Role) -> Text {
  since = checkpoint()
  sender.send(Server.people.invite(name, "{name}@example.com", role))
  mailed_code(name, since)
}

// Returns whether the link worked.
pub fn accept(code: Str) -> Bool {
  status = anonymous().post_call(Server.reset.set_password(code, "a-password")).status()
  expect status < 500
  status == 200
}

// Returns someone whom the admin has invited, and their account's id.
pub fn invited(name: Str, role: Role = :employee) -> (TestClient, Text) {
  admin = signed_in("admin")
  expect accept(send_invitation(admin, name, role))
  (signed_in(name), account_id(admin, name))
}

pub fn adviser(name: Str) -> TestClient { invited(name, :adviser).0 }

pub fn account_id(staff: TestClient, name: Str) -> Text {
  everyone = staff.send(Server.people.list())
  copy (everyone.first_where(it => it.email == "{name}@example.com") else panic("not listed")).id
}

// ## Profiles

// The defaults are the same as a Team's.
pub fn enrolled(
  name: Str,
  department: Str = "Sales",
  site: Str = "Leeds",
  year: StartYear = 2023,
  month: StartMonth = 4,
) -> TestClient {
  (employee, _) = invited(name)
  set_profile(employee, department, site, year, month)
  employee
}

pub fn set_profile(
  employee: TestClient,
  department: Str,
  site: Str,
  year: StartYear,
  month: StartMonth = 4,
) {
  _ = employee.send(profile_change(employee, department, site, year, month))
}

// The call that `set_profile` sends, for a test that needs the whole reply or sends it later.
pub fn profile_change(
  employee: TestClient,
  department: Str,
  site: Str,
  year: StartYear,
  month: StartMonth = 4,
) -> ExportCall<Answers?> {
  saved = employee.send(Server.profile.mine()).answers
  answers = Answers { department, site, start_month: month, start_year: year }
  Server.profile.save(Edit.of(saved, some(answers)))
}

pub fn move_to(employee: TestClient, site: Str) {
  saved = employee.send(Server.profile.mine()).answers else panic("not enrolled")
  set_profile(employee, saved.department, site, saved.start_year, saved.start_month)
}

// Their department and their site, each with how many fit it.
pub fn place_of(name: Str) -> Text {
  employee = signed_in(name)
  answers = employee.send(Server.profile.mine()).answers else panic("not enrolled")
  crowds = employee.send(Server.profile.crowds())
  expect crowds[3].details == [:department(answers.department), :site(answers.site)]
  "{answers.department} ({crowds[0].size}), {answers.site} ({crowds[1].size})"
}

// The ways to stop being enrolled.
pub type Departure = erased | disabled | made_adviser | made_admin

pub fn depart(name: Str, departure: Departure) {
  admin = signed_in("admin")
  id = account_id(admin, name)
  match departure {
    :erased => signed_in(name).send(Server.profile.erase())
    :disabled => admin.send(Server.people.set_disabled(id, true))
    :made_adviser => admin.send(Server.people.set_role(id, :adviser))
    :made_admin => admin.send(Server.people.set_role(id, :admin))
  }
}

// They can then sign in as an employee again, but have no profile.
pub fn come_back(name: Str, departure: Departure) {
  admin = signed_in("admin")
  id = account_id(admin, name)
  match departure {
    :erased => {}
    :disabled => admin.send(Server.people.set_disabled(id, false))
    :made_adviser | :made_admin => admin.send(Server.people.set_role(id, :employee))
  }
}

// ## Departments and sites

pub fn add_department(name: ChoiceName) {
  signed_in("admin").send(Server.organization.add(:departments, name))
}

pub fn remove_department(name: ChoiceName) {
  signed_in("admin").send(Server.organization.remove(:departments, name))
}

pub fn opened_on(admin: TestClient, list: ChoiceList, name: Str) -> Listing {
  admin.send(Server.organization.listings(list)).first_where(it => it.name == name)
    else panic("not listed")
}

pub fn rename_to(list: ChoiceList, old_name: Str, name: ChoiceName) {
  admin = signed_in("admin")
  admin.send(Server.organization.rename(list, opened_on(admin, list, old_name), name))
}

// A test of secrets can't make up a rename by itself.
pub fn try_to_rename(outsider: TestClient) {
  _ = outsider.post_call(
    Server.organization.rename(:sites, Listing { name: "York", number: 1 }, "Selby")
  )
}

// ## Questions

pub fn ask_about(employee: TestClient, subject: Subject, topic: Topic = :pay) -> Int {
  employee.send(Server.asking.ask(NewQuestion { topic, subject, message: "How does it work?" }))
}

pub fn events_of(employee: TestClient, number: Int = 1) -> List<Event> {
  employee.send(Server.asking.one(number)).conversation.lines.map(line => line.event)
}

// The id of a question that's waiting for the desk. Ids are random, so if two had this subject,
// either might come first.
pub fn id_of(reader: TestClient, subject: Str) -> Text {
  rows = reader.send(Server.queue.list(:with_desk, Query { search: subject })).page.rows
  expect rows.size == 1
  rows[0].id
}

// A question, with the person on each side of it and the desk's id for it.
pub data Inquiry { asker: TestClient, adviser: TestClient, id: Text }

// Has the asker ask it. An Inquiry only shares and counts on its asker's first question.
pub fn inquire(asker: TestClient, reader: TestClient, subject: Subject = "Overtime") -> Inquiry {
  _ = ask_about(asker, subject)
  Inquiry { asker, adviser: reader, id: id_of(reader, subject) }
}

// For a scene that has this person enrolled, and Pat at the desk.
pub fn asked_by(name: Str, subject: Subject = "Overtime") -> Inquiry {
  inquire(signed_in(name), signed_in("pat"), subject)
}

// Has Ann ask about Overtime, Stress and Promotion, and returns the first.
pub fn ann_asks_three() -> Inquiry {
  overtime = asked_by("ann")
  _ = (
    ask_about(overtime.asker, "Stress", :health),
    ask_about(overtime.asker, "Promotion", :career),
  )
  overtime
}

// Enrolls eight people, and has Ann ask Pat a question. She's in Sales at Leeds. Five are in Sales
// and six are at Leeds, but only four are in both. All but Hal have served for 3–5 years.
pub fn ann_asks_among_eight() -> Inquiry {
  (ann, pat) = (enrolled("ann"), adviser("pat"))
  for name in ["bo", "cy", "di"] { _ = enrolled(name) }
  _ = (enrolled("ed", site: "York"), enrolled("flo", "Finance"), enrolled("gus", "Finance"))
  _ = enrolled("hal", "Finance", "York", 2010)
  inquire(ann, pat)
}

// ## Requests, and their answers

pub const perth_or_oban = Check.site(["Perth", "Oban"])
pub const in_legal = Check.department(["Legal"])
pub const two_years = Check.service(:years(2))

pub fn Inquiry.request(self, kinds: [DetailKind]) {
  for kind in kinds {
    @adviser.send(Server.desk.request_detail(@id, kind, "The rules differ."))
  }
}

pub fn Inquiry.check(self, check: Check) {
  @adviser.send(Server.desk.request_check(@id, check, "The rules differ."))
}

pub fn Inquiry.checked(self, check: Check) -> Offer {
  @check(check)
  offered(@asker, check.kind())
}

// The asker agrees to what they're offered for the open request about this detail.
pub fn Inquiry.share(self, kind: DetailKind) { agree(@asker, offered(@asker, kind)) }

pub fn Inquiry.share_exact(self, kind: DetailKind) {
  @request([kind])
  @share(kind)
}

pub fn Inquiry.decline(self, kind: DetailKind) { @asker.send(Server.disclosure.decline(1, kind)) }

pub fn Inquiry.known(self) -> List<Text> {
  @adviser.send(Server.desk.one(@id)).conversation.released.map(detail => detail.text())
}

pub fn Inquiry.crowd(self) -> Int { @asker.send(Server.asking.one(1)).crowd }

pub fn offered(asker: TestClient, kind: DetailKind, number: Int = 1) -> Offer {
  requests = asker.send(Server.asking.one(number)).requests
  requests.first_where(it => it.kind == kind)?.offer else panic("not offered")
}

pub fn agree(asker: TestClient, seen: Offer, number: Int = 1) {
  asker.send(Server.disclosure.share(number, Seen.of(seen)))
}

// Tries to share and to decline, as someone who has no request to answer.
pub fn try_to_answer(outsider: TestClient, refusal: Int) {
  for call in [
    Server.disclosure.share(1, Seen.of(Offer { detail: :site("Leeds"), released: [], crowd: 5 })),
    Server.disclosure.decline(1, :site),
  ] {
    expect outsider.post_call(call).status() == refusal
  }
}
