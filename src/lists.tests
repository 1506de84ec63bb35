// Plays generated changes to the list of departments on the server, and on a plain model in which a
// department is a position in a list.
import server/scenarios
import ./helpers {
  add_department, enrolled, place_of, play_with_lists, remove_department, rename_to, set_profile,
  signed_in,
}
import ./organization { ChoiceName }

with scenarios

table Name | text: ChoiceName {
  sales    | "Sales"
  shouted  | "SALES"
  finance  | "Finance"
  trade    | "Trade"
  marked   | "Finance (former)"
}

type Person = ann | bo | cy

// A number picks one of those that are listed.
type Step = add(Name) | remove(u8) | rename(u8, Name) | choose(Person, Name)
type Steps = List<Step> where it.size <= 16

// `named_at` is the step at which it was last added or renamed.
data Department { name: ChoiceName, is_listed: Bool = true, named_at: Int = -1 }

// `chosen` has each person's department.
data Model { departments: List<Department>, chosen: List<Int> }

fn Model.listed(self) -> List<Int> {
  List.filled_by(@departments.size, i => Int(i)).filter(i => @departments[i].is_listed)
}

fn Model.is_taken(self, name: Str, except: Int = -1) -> Bool {
  @listed().any(i => i != except and @departments[i].name.equals_no_case_ascii(name))
}

fn Model.latest_called(self, name: Str) -> Int? {
  all = List.filled_by(@departments.size, i => Int(i))
  all.filter(i => @departments[i].name == name).max_by(i => @departments[i].named_at)
}

fn Model.label(self, position: Int) -> Text {
  name = @departments[position].name
  if @latest_called(name) == position { name } else { "{name} (former)" }
}

test "each list, profile and refusal agrees with a plain model" (steps: Steps) { play_steps(steps) }

test "the model agrees as three departments take one name in turn, and give it back" {
  play_steps([
    :remove(0),
    :rename(0, :finance),
    :remove(0),
    :add(:sales),
    :choose(:bo, :sales),
    :rename(0, :finance),
    :rename(0, :trade),
    :add(:finance),
    :rename(0, :shouted),
    :add(:finance),
    :add(:sales),
  ])
}

fn play_steps(steps: [Step]) {
  play_with_lists(() => {
    _ = (enrolled("ann", "Sales"), enrolled("bo", "Sales"), enrolled("cy", "Finance"))
    departments: List<Department> = [Department { name: "Finance" }, Department { name: "Sales" }]
    var model = Model { departments, chosen: [1, 1, 0] }
    for at, step in steps {
      take_step(edit model, step, at)
      names = signed_in("admin").send(Server.organization.choices()).departments
      expect names.sorted() == model.listed().map(i => model.departments[i].name).sorted()
      for person in Person.all {
        own = model.chosen[Int(person)]
        expect place_of(person.name)
          == "{model.label(own)} ({model.chosen.count(it => it == own)}), Leeds (3)"
      }
    }
  })
}

fn take_step(edit model: Model, step: Step, named_at: Int) {
  listed = model.listed()
  match step {
    :add(:marked) =>
      expect add_department(Name.marked.text) fails e and e.message.contains("can't end in")
    :add(name) if model.is_taken(name.text) =>
      expect add_department(name.text) fails e and e.message.contains("already listed")
    :add(name) => {
      add_department(name.text)
      added = Department { name: name.text, named_at }
      match model.latest_called(name.text) {
        some(removed) => model.departments[removed] = added
        none => model.departments.push(added)
      }
    }
    :remove(_) | :rename(_, _) if listed.is_empty() => {}
    :remove(pick) => {
      edit department = model.departments[listed[Int(pick) % listed.size]]
      remove_department(department.name)
      department.is_listed = false
    }
    :rename(pick, name) => {
      position = listed[Int(pick) % listed.size]
      old_name = model.departments[position].name
      if name is :marked {
        expect rename_to(:departments, old_name, name.text) fails e
          and e.message.contains("can't end in")
      } else if model.is_taken(name.text, except: position) {
        expect rename_to(:departments, old_name, name.text) fails e
          and e.message.contains("already listed")
      } else {
        rename_to(:departments, old_name, name.text)
        model.departments[position] = Department { name: name.text, named_at }
      }
    }
    :choose(person, name) => {
      employee = signed_in(person.name)
      if listed.first_where(i => model.departments[i].name == name.text) is some(position) {
        set_profile(employee, name.text, "Leeds", 2023)
        model.chosen[Int(person)] = position
      } else if model.label(model.chosen[Int(person)]) == name.text {
        set_profile(employee, name.text, "Leeds", 2023)
      } else {
        expect set_profile(employee, name.text, "Leeds", 2023) fails e
          and e.message.contains("from the list")
      }
    }
  }
}
