// Plays generated steps on the server and on a plain model of the brief, which uses none of the
// server's counting or bands.
import calls { Seen }
import server/scenarios { TestClient, kill, move_clock, start }
import ../share/details { Check, DetailKind }
import ./asking
import ./helpers {
  Departure, Inquiry, adviser, agree, come_back, depart, enrolled, inquire, invited, offered,
  play_with_lists, rename_to, set_profile, signed_in,
}
import ./organization { ChoiceList }
import ./profile { StartYear }

with scenarios

// Ann is the asker.
type Person = ann | bo | cy | di | ed | flo

type YesOrNo = in_sales | in_york | at_either_site | three_years | four_years

type Step =
  | share(DetailKind)
  | decline(DetailKind)
  | check(YesOrNo, is_willing: Bool)
  | change(Person, DetailKind)
  | leave(Person, Departure)
  | close_and_reopen
  | swap_names
  | next_month
  | restart

type Steps = List<Step> where it.size <= 12

// Everyone started in April 2023 or April 2024, so the later ones change band after a month.
data Employee {
  department: Text = "Sales",
  site: Text = "Leeds",
  start_year: StartYear = 2023,
  is_enrolled: Bool = true,
}

// A `month` is counted from March 2027. `check` is none for an exact detail.
data Release { kind: DetailKind, check: YesOrNo? = none, month: Int, answer: Text }

data Model {
  employees: List<Employee>,
  released: List<Release> = [],
  month: Int = 0,
  is_swapped: Bool = false,
}

const pairs: List<(ChoiceList, organization.ChoiceName, organization.ChoiceName)> = [
  (:departments, "Sales", "Finance"),
  (:sites, "Leeds", "York"),
]

// The model goes by the first names. This puts in those that the server should have now.
fn Model.reworded(self, text: Str) -> Text {
  var words = Text(text)
  if @is_swapped {
    for (_, first, second) in pairs {
      words = words.replace(first, "?").replace(second, first).replace("?", second)
    }
  }

  words
}

fn Employee.answer(self, kind: DetailKind, month: Int) -> Text {
  match kind {
    :department => @department
    :site => @site
    :service => if @start_year == 2024 and month == 0 { "1–2 years" } else { "3–5 years" }
  }
}

fn YesOrNo.sent(self, model: Model) -> Check {
  match self {
    :in_sales => :department([model.reworded("Sales")])
    :in_york => :site([model.reworded("York")])
    :at_either_site => :site([model.reworded("York"), model.reworded("Leeds")])
    :three_years => :service(:years(3))
    :four_years => :service(:years(4))
  }
}

fn Employee.answer_to(self, check: YesOrNo, month: Int) -> Text {
  names =
    "March April May June July August September October November December January February".split(
      ' '
    ).list()
  as_of = "as of {names[month % 12]} {2027 + (month + 2) / 12}"
  years = 2026 - @start_year + (month + 11) / 12
  match check {
    :in_sales => if @department == "Sales" { "Department: Sales" } else { "Department: not Sales" }
    :in_york => if @site == "York" { "Site: York" } else { "Site: not York" }
    :at_either_site => "Site: York or Leeds"
    :three_years => if years >= 3 { "At least 3 years, {as_of}" } else { "Under 3 years, {as_of}" }
    :four_years => if years >= 4 { "At least 4 years, {as_of}" } else { "Under 4 years, {as_of}" }
  }
}

fn Employee.fits(self, release: Release) -> Bool {
  release.answer == match release.check {
    some(check) => @answer_to(check, release.month)
    none => @answer(release.kind, release.month)
  }
}

fn Employee.change(edit self, kind: DetailKind) {
  match kind {
    :department => @department = if @department == "Sales" { "Finance" } else { "Sales" }
    :site => @site = if @site == "Leeds" { "York" } else { "Leeds" }
    :service => @start_year = if @start_year == 2023 { 2024 } else { 2023 }
  }
}

fn Model.crowd(self, revealed: [Release]) -> Int {
  @employees.count(employee => {
    employee.is_enrolled and revealed.all(it => employee.fits(it))
  })
}

test "each count, release and refusal agrees with a plain model" (
  steps: Steps,
  has_strangers: Bool,
) {
  play_steps(steps, has_strangers: has_strangers)
}

test "the model agrees as those with the other answer go from none to five" {
  steps: List<Step> = [
    :check(:at_either_site, true),
    :change(:bo, :site),
    :check(:in_york, true),
    :check(:three_years, false),
    :change(:bo, :site),
    :change(:ann, :service),
    :check(:three_years, true),
    :next_month,
    :check(:three_years, true),
    :check(:four_years, true),
    :check(:in_sales, true),
    :change(:ann, :department),
    :check(:in_sales, true),
  ]

  play_steps(steps, has_strangers: each(false, true))
}

test "the model agrees as a crowd falls to four and comes back to five" {
  play_steps([
    :change(:bo, :service),
    :leave(:cy, each(Departure.all)),
    :share(:service),
    :next_month,
    :share(:service),
    :change(:di, :site),
    :share(:site),
    :change(:cy, :department),
  ])
}

test "the model agrees as names are swapped between releases" {
  steps: List<Step> = [
    :check(:in_york, true),
    :swap_names,
    :change(:bo, :site),
    :check(:in_sales, true),
    :share(:department),
    :restart,
    :swap_names,
    :change(:bo, :site),
  ]

  play_steps(steps, has_strangers: true)
}

// The strangers are five more, who begin with nothing in common with Ann.
fn play_steps(steps: [Step], has_strangers: Bool = false) {
  play_with_lists(() => {
    for person in Person.all { _ = invited(person.name) }
    var model = Model { employees: Person.all.map(_ => Employee {}) }
    for person in Person.all { enroll(edit model, person) }
    if has_strangers {
      for i in 0..5 {
        _ = enrolled("stranger{i}", "Finance", "York", 2024)
        model.employees.push(Employee { department: "Finance", site: "York", start_year: 2024 })
      }
    }

    id = inquire(signed_in("ann"), adviser("pat")).id

    for step in steps + DetailKind.all.map(kind => Step.share(kind)) {
      // Sign-ins end as time passes, or when an account is disabled.
      inquiry = Inquiry { asker: signed_in("ann"), adviser: signed_in("pat"), id }
      match step {
        :share(kind) => answer_request(inquiry, edit model, kind, is_willing: true)
        :decline(kind) => answer_request(inquiry, edit model, kind, is_willing: false)
        :check(check, is_willing) => answer_check(inquiry, edit model, check, is_willing)
        :change(person, kind) => {
          model.employees[Int(person)].change(kind)
          enroll(edit model, person)
        }
        :leave(person, departure) => {
          depart(person.name, departure)
          come_back(person.name, departure)
          model.employees[Int(person)].is_enrolled = false
        }
        :close_and_reopen => close_and_reopen(inquiry.asker)
        :swap_names => {
          for (list, first, second) in pairs {
            rename_to(list, first, "Spare")
            rename_to(list, second, first)
            rename_to(list, "Spare", second)
          }

          model.is_swapped = not model.is_swapped
        }
        :next_month => {
          move_clock(24h * 31)
          model.month += 1
        }
        :restart => {
          kill()
          start([])
        }
      }
    }
  })
}

fn enroll(edit model: Model, person: Person) {
  Employee { department, site, start_year, .. } = model.employees[Int(person)]
  set_profile(signed_in(person.name), model.reworded(department), model.reworded(site), start_year)
  model.employees[Int(person)].is_enrolled = true
}

fn answer_request(inquiry: Inquiry, edit model: Model, kind: DetailKind, is_willing: Bool) {
  if model.released.any(it => it.kind == kind and it.check is none) { return }
  inquiry.request([kind])
  if not model.employees[Int(Person.ann)].is_enrolled {
    expect inquiry.asker.send(Server.asking.one(1)).requests[0].offer is none
    enroll(edit model, :ann)
  }

  answer = model.employees[Int(Person.ann)].answer(kind, model.month)
  revealed = model.released + [Release { kind, month: model.month, answer }]
  offer = offered(inquiry.asker, kind)
  expect inquiry.asker.send(Server.asking.one(1)).crowd == model.crowd(model.released)
  expect offer.detail.text() == model.reworded(answer) and offer.crowd == model.crowd(revealed)

  if is_willing and model.crowd(revealed) >= 5 {
    agree(inquiry.asker, offer)
    model.released = revealed
  } else {
    if is_willing {
      expect agree(inquiry.asker, offer) fails e and e.message.contains("fewer than five")
    }

    inquiry.decline(kind)
  }

  expect inquiry.known() == model.released.map(it => model.reworded(it.answer))
}

fn answer_check(inquiry: Inquiry, edit model: Model, check: YesOrNo, is_willing: Bool) {
  kind = check.sent(model).kind()
  if kind is not :service and model.released.any(it => it.kind == kind and it.check is none) {
    expect inquiry.check(check.sent(model)) fails e and e.message.contains("already shared")
    return
  }

  if not model.employees[Int(Person.ann)].is_enrolled { enroll(edit model, :ann) }
  answer = model.employees[Int(Person.ann)].answer_to(check, model.month)
  revealed = model.released + [Release { kind, check, month: model.month, answer }]
  alike = model.crowd(revealed)
  others = model.crowd(model.released) - alike
  offer = inquiry.checked(check.sent(model))
  expect (offer.detail.text(), offer.crowd, offer.others)
    == (model.reworded(answer), alike, some(others))

  if is_willing and alike >= 5 and not 1 <= others <= 4 {
    agree(inquiry.asker, offer)
    model.released = revealed
  } else {
    if is_willing {
      why = if alike < 5 { "fewer than five" } else { "the other answer" }
      expect agree(inquiry.asker, offer) fails e and e.message.contains(why)
    }

    inquiry.decline(kind)
  }

  expect inquiry.known() == model.released.map(it => model.reworded(it.answer))
}

fn close_and_reopen(asker: TestClient) {
  line_count = Int(asker.send(Server.asking.one(1)).conversation.lines.size)
  asker.send(Server.asking.set_closed(1, Seen.of(line_count), true))
  asker.send(Server.asking.set_closed(1, Seen.of(line_count + 1), false))
}
