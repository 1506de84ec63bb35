const march_2027 = YearMonth { year: 2027, month: 3 }

fn person(department: Str, site: Str, started: Str) -> Profile {
  Profile { department, site, started: YearMonth.parse(started) else panic("not a month") }
}

fn enrolled(people: [Profile]) -> Profiles {
  var profiles: Profiles = store.Table()
  for i, profile in people { profiles.insert("{i}", Private("{i}", profile)) }
  profiles
}

test "a band begins in the month of the anniversary" {
  (started, band) = each(
    ("2027-03", "Under 1 year"),
    ("2026-04", "Under 1 year"),
    ("2026-03", "1–2 years"),
    ("2024-04", "1–2 years"),
    ("2024-03", "3–5 years"),
    ("2021-04", "3–5 years"),
    ("2021-03", "6–9 years"),
    ("2017-04", "6–9 years"),
    ("2017-03", "10 years or more"),
    ("1970-12", "10 years or more"),
    ("9999-12", "Under 1 year"),
  )
  expect person("Sales", "Leeds", started).detail(:service, march_2027).text() == band
}

test "a crowd has those who fit all of the details together" {
  profiles = enrolled([
    person("Sales", "Leeds", "2020-01"),
    person("Sales", "Leeds", "2026-09"),
    person("Sales", "York", "2020-01"),
    person("Legal", "Leeds", "2020-01"),
    person("Leeds", "Sales", "2020-01"),
  ])

  expect size(profiles, []) == 5
  expect size(profiles, [:department("Sales")]) == 3
  expect size(profiles, [:department("Sales"), :site("Leeds")]) == 2
  expect size(profiles, [:site("Leeds"), :service(:six_to_nine, march_2027), :department("Sales")])
    == 1
  expect size(profiles, [:department("Legal"), :site("York")]) == 0
  expect size(enrolled([]), []) == 0
}

test "someone who started after a band was released is no cover for it" {
  profiles = enrolled([person("Sales", "Leeds", "2027-03"), person("Sales", "Leeds", "2027-04")])
  expect size(profiles, [:service(:under_one, march_2027)]) == 1
}

test "an answer comes from the profile, and reads plainly by itself" {
  (check, text) = each(
    (Check.department(["Legal", "Sales"]), "Department: Legal or Sales"),
    (Check.department(["Leeds"]), "Department: not Leeds"),
    (Check.site(["Leeds"]), "Site: Leeds"),
    (Check.site(["Perth", "Oban"]), "Site: not Perth or Oban"),
    (Check.site(["Sales", "leeds", "Leeds, North"]), "Site: not Sales or leeds or Leeds, North"),
    (Check.service(:months(1)), "At least 1 month, as of March 2027"),
    (Check.service(:years(2)), "Under 2 years, as of March 2027"),
  )
  expect person("Sales", "Leeds", "2025-04").answer(check, march_2027).text() == text
}

test "a length of service is reached in the month of the anniversary" {
  (length, just_in_time, too_late) = each(
    (Length.months(1), "2027-02", "2027-03"),
    (Length.months(24), "2025-03", "2025-04"),
    (Length.years(2), "2025-03", "2025-04"),
    (Length.years(40), "1987-03", "1987-04"),
  )
  for (started, is_yes) in [(just_in_time, true), (too_late, false)] {
    expect person("Sales", "Leeds", started).answer(:service(length), march_2027)
      == :served(length, is_yes, march_2027)
  }
}

test "someone who started after a check was answered fits neither answer" {
  started: [Str] = ["2027-02", "2027-03", "2027-04", "9999-12"]
  profiles = enrolled(started.map(month => person("Sales", "Leeds", month)))
  expect size(profiles, [:served(:months(1), each(true, false), march_2027)]) == 1
}
