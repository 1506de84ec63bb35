test "a name from before renaming is its own id, if it's spelled as it's listed" {
  var db = State {}
  db.choices.put(("sites", "leeds"), "Leeds")
  expect listed_id(db, :sites, "Leeds") == "Leeds"
  expect listed_id(db, :sites, each("leeds", " Leeds", "York")) is none
  expect listed_id(db, :departments, "Leeds") is none
  expect shown_details(db, [:site("Leeds"), :site("Removed")]) == [:site("Leeds"), :site("Removed")]
}

test "each kind of detail and check is shown by the names in its own list" {
  var db = State {}
  db.choice_names.put(("sites", "York"), "Selby")
  db.spellings.put(("sites", "Selby"), Spelling { ids: ["Selby", "York"] })
  saved: List<Detail> = [
    :site("York"),
    :department("York"),
    :site_in(["York", "Leeds", "Selby"], false),
    :department_in(["York"], true),
  ]

  expect shown_details(db, saved).map(detail => detail.text())
    == ["Selby", "York", "Site: not Selby or Leeds or Selby (former)", "Department: York"]
  expect shown_check(db, :site(["York"])) == :site(["Selby"])
  expect shown_check(db, :department(["York"])) == :department(["York"])
}
