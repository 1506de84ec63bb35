// The departments' rows in `choices`, `choice_names` and `spellings`.
fn rows_of(db: State) -> (Text, Text, Text) {
  names = db.choice_names.all().to_list().map(((key, name)) => "'{key.1}' is {name}")
  spellings = db.spellings.all().to_list().map(((key, spelling)) => {
    "{key.1} has [{spelling.ids.map(id => "'{id}'").join(", ")}]"
  })

  (listed_names(db, :departments).join(", "), names.join(", "), spellings.join(", "))
}

// Earlier releases saved just these rows, so a change to them needs an upgrade.
test "the three tables go through a removal, a rename and a fresh listing as naming.stet shows" {
  var db = State {}
  add(edit db, :departments, "Legal")
  add(edit db, :departments, "Sales")
  added = rows_of(db)
  expect added
    == (
      "Legal, Sales",
      "'Legal' is Legal, 'Sales' is Sales",
      "Legal has ['Legal'], Sales has ['Sales']",
    )

  remove(edit db, :departments, "Legal")
  expect rows_of(db) == ("Sales", added.1, added.2)

  rename(edit db, :departments, "Sales", "Legal")
  expect rows_of(db)
    == ("Legal", "'Legal' is Legal, 'Sales' is Legal", "Legal has ['Legal', 'Sales'], Sales has []")

  add(edit db, :departments, "Sales")
  expect rows_of(db)
    == (
      "Legal, Sales",
      "' 1 Sales' is Sales, 'Legal' is Legal, 'Sales' is Legal",
      "Legal has ['Legal', 'Sales'], Sales has [' 1 Sales']",
    )

  expect shown_names(db, :departments, ["Legal", "Sales", " 1 Sales"])
    == ["Legal (former)", "Legal", "Sales"]
}

test "a name from before renaming is its own id, if it's spelled as it's listed" {
  var db = State {}
  db.choices.put(("sites", "leeds"), "Leeds")
  expect listed_id(db, :sites, "Leeds") == "Leeds"
  expect listed_id(db, :sites, each("leeds", " Leeds", "York")) is none
  expect listed_id(db, :departments, "Leeds") is none
  expect shown_details(db, [:site("Leeds"), :site("Removed")]) == [:site("Leeds"), :site("Removed")]
}

test "each kind of detail and check is shown by the names in its own list" {
  var db = State {}
  db.choice_names.put(("sites", "York"), "Selby")
  db.spellings.put(("sites", "Selby"), Spelling { ids: ["Selby", "York"] })
  saved: List<Detail> = [
    :site("York"),
    :department("York"),
    :site_in(["York", "Leeds", "Selby"], false),
    :department_in(["York"], true),
  ]

  expect shown_details(db, saved).map(detail => detail.text())
    == ["Selby", "York", "Site: not Selby or Leeds or Selby (former)", "Department: York"]
  expect shown_check(db, :site(["York"])) == :site(["Selby"])
  expect shown_check(db, :department(["York"])) == :department(["York"])
}
