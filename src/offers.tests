// Plays generated steps on the server and on a plain model of the brief, which uses none of the
// server's counting or bands.
import calls { Seen }
import server/scenarios { TestClient, kill, move_clock, start }
import ../share/details { DetailKind }
import ./account { signed_in }
import ./asking { ask_about }
import ./desk { adviser, id_of }
import ./disclosure { Office, agree, offered }
import ./people { invited }
import ./profile { StartYear, play_with_lists, set_profile }

with scenarios

// Ann is the asker.
type Person = ann | bo | cy | di | ed | flo
type Departure = erased | disabled | promoted

type Step =
  | share(DetailKind)
  | decline(DetailKind)
  | change(Person, DetailKind)
  | leave(Person, Departure)
  | close_and_reopen
  | next_month
  | restart

type Steps = List<Step> where it.size <= 12

// Everyone started in April 2023 or April 2024, so the later ones change band after a month.
data Employee {
  department: Text = "Sales",
  site: Text = "Leeds",
  start_year: StartYear = 2023,
  is_enrolled: Bool = true,
}

// A `month` is counted from March 2027.
data Release { kind: DetailKind, month: Int, answer: Text }
data Model { employees: List<Employee>, released: List<Release> = [], month: Int = 0 }

fn Employee.answer(self, kind: DetailKind, month: Int) -> Text {
  match kind {
    :department => @department
    :site => @site
    :service => if @start_year == 2024 and month == 0 { "1–2 years" } else { "3–5 years" }
  }
}

fn Employee.change(edit self, kind: DetailKind) {
  match kind {
    :department => @department = if @department == "Sales" { "Finance" } else { "Sales" }
    :site => @site = if @site == "Leeds" { "York" } else { "Leeds" }
    :service => @start_year = if @start_year == 2023 { 2024 } else { 2023 }
  }
}

fn Model.crowd(self, revealed: [Release]) -> Int {
  @employees.count(employee => {
    employee.is_enrolled and revealed.all(it => employee.answer(it.kind, it.month) == it.answer)
  })
}

test "each count, release and refusal agrees with a plain model" (steps: Steps) {
  play_steps(steps)
}

test "the model agrees as a crowd falls to four and comes back to five" {
  play_steps([
    :change(:bo, :service),
    :leave(:cy, each(Departure.erased, :disabled, :promoted)),
    :share(:service),
    :next_month,
    :share(:service),
    :change(:di, :site),
    :share(:site),
    :change(:cy, :department),
  ])
}

fn play_steps(steps: [Step]) {
  play_with_lists(() => {
    ids = Person.all.map(person => invited(person.name).1)
    var model = Model { employees: Person.all.map(_ => Employee {}) }
    for person in Person.all { enroll(edit model, person) }
    _ = ask_about(signed_in("ann"), "Overtime")
    id = id_of(adviser("pat"), "Overtime")

    for step in steps + DetailKind.all.map(kind => Step.share(kind)) {
      // Sign-ins end as time passes, or when an account is disabled.
      office = Office { ann: signed_in("ann"), pat: signed_in("pat"), id }
      match step {
        :share(kind) => answer_request(office, edit model, kind, is_willing: true)
        :decline(kind) => answer_request(office, edit model, kind, is_willing: false)
        :change(person, kind) => {
          model.employees[Int(person)].change(kind)
          enroll(edit model, person)
        }
        :leave(person, departure) => {
          leave_and_return(person, ids[Int(person)], departure)
          model.employees[Int(person)].is_enrolled = false
        }
        :close_and_reopen => close_and_reopen(office.ann)
        :next_month => {
          move_clock(24h * 31)
          model.month += 1
        }
        :restart => {
          kill()
          start([])
        }
      }
    }
  })
}

fn enroll(edit model: Model, person: Person) {
  edit employee = model.employees[Int(person)]
  set_profile(signed_in(person.name), employee.department, employee.site, employee.start_year)
  employee.is_enrolled = true
}

fn answer_request(office: Office, edit model: Model, kind: DetailKind, is_willing: Bool) {
  if model.released.any(it => it.kind == kind) { return }
  office.request([kind])
  if not model.employees[Int(Person.ann)].is_enrolled {
    expect office.ann.send(Server.asking.one(1)).requests[0].offer is none
    enroll(edit model, :ann)
  }

  answer = model.employees[Int(Person.ann)].answer(kind, model.month)
  revealed = model.released + [Release { kind, month: model.month, answer }]
  offer = offered(office.ann, kind)
  expect office.ann.send(Server.asking.one(1)).crowd == model.crowd(model.released)
  expect offer.detail.text() == answer and offer.crowd == model.crowd(revealed)

  if is_willing and model.crowd(revealed) >= 5 {
    agree(office.ann, offer)
    model.released = revealed
  } else {
    if is_willing {
      expect agree(office.ann, offer) fails e and e.message.contains("fewer than five")
    }

    office.ann.send(Server.disclosure.decline(1, kind))
  }

  expect office.known() == model.released.map(it => it.answer)
}

// They can then sign in as an employee again, but have no profile.
fn leave_and_return(person: Person, id: Str, departure: Departure) {
  admin = signed_in("admin")
  match departure {
    :erased => signed_in(person.name).send(Server.profile.erase())
    :disabled => for is_disabled in [true, false] {
      admin.send(Server.people.set_disabled(id, is_disabled))
    }
    :promoted => {
      admin.send(Server.people.set_role(id, :adviser))
      admin.send(Server.people.set_role(id, :employee))
    }
  }
}

fn close_and_reopen(asker: TestClient) {
  line_count = Int(asker.send(Server.asking.one(1)).conversation.lines.size)
  asker.send(Server.asking.set_closed(1, Seen.of(line_count), true))
  asker.send(Server.asking.set_closed(1, Seen.of(line_count + 1), false))
}
