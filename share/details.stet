// The three things that an employee can reveal about themselves.
import time

// The fewest enrolled employees, counting the asker, whom a question or a detail may point to.
pub const min_crowd = 5

pub table DetailKind | label: Str          | noun: Str {
  department         | "Department"        | "department"
  site               | "Site"              | "site"
  service            | "Length of service" | "length of service"
}

pub table Band  | label: Str {
  under_one     | "Under 1 year"
  one_to_two    | "1–2 years"
  three_to_five | "3–5 years"
  six_to_nine   | "6–9 years"
  ten_or_more   | "10 years or more"
}

pub type Names = List<Text> where not it.is_empty(), "Choose at least one name."
pub type Months = Int where 1 <= it <= 24, "Enter 1 to 24 whole months."
pub type Years = Int where 1 <= it <= 40, "Enter 1 to 40 whole years."
pub type Length = months(Months) | years(Years)

// A yes-or-no question: is it one of these, or have you served at least this long?
pub type Check = department(Names) | site(Names) | service(Length)

// The first three are exact, and the others are answers to checks. People's service grows, and an
// adviser knows when it was released. So the people whom it could describe are those whom it fitted
// that month. Departments and sites are ids in what's saved, and names in what the page sees.
pub type Detail =
  | department(Text)
  | site(Text)
  | service(band: Band, as_of: time.YearMonth)
  | department_in(names: Names, is_yes: Bool)
  | site_in(names: Names, is_yes: Bool)
  | served(length: Length, is_yes: Bool, as_of: time.YearMonth)

pub fn Check.kind(self) -> DetailKind {
  match self {
    :department(_) => :department
    :site(_) => :site
    :service(_) => :service
  }
}

pub fn Detail.kind(self) -> DetailKind {
  match self {
    :department(_) | :department_in(_, _) => :department
    :site(_) | :site_in(_, _) => :site
    :service(_, _) | :served(_, _, _) => :service
  }
}

// The check that this answers, or none if it's exact.
pub fn Detail.check(self) -> Check? {
  match self {
    :department_in(names, _) => Check.department(names)
    :site_in(names, _) => Check.site(names)
    :served(length, _, _) => Check.service(length)
    else => none
  }
}

// This is none if it's exact.
pub fn Detail.is_yes(self) -> Bool? {
  match self {
    :department_in(_, is_yes) | :site_in(_, is_yes) | :served(_, is_yes, _) => is_yes
    else => none
  }
}

// The other answer to the same check, or none if this is exact.
pub fn Detail.opposite(self) -> Detail? {
  match self {
    :department_in(names, is_yes) => Detail.department_in(names, not is_yes)
    :site_in(names, is_yes) => Detail.site_in(names, not is_yes)
    :served(length, is_yes, as_of) => Detail.served(length, not is_yes, as_of)
    else => none
  }
}

pub fn may_ask_exactly(released: [Detail], kind: DetailKind) -> Bool {
  not released.any(it => it.kind() == kind and it.check() is none)
}

// A band can leave a check's answer open, but an exact department or site can't.
pub fn may_check(released: [Detail], kind: DetailKind) -> Bool {
  kind is :service or may_ask_exactly(released, kind)
}

// The rule that stops a release.
pub type Block = too_few_alike | too_few_others

// `crowd` is how many would fit. For a check, `others` is how many would give the other answer.
pub fn block_for(crowd: Int, others: Int?) -> Block? {
  if crowd < min_crowd { return Block.too_few_alike }
  if others is some(count) and 0 < count < min_crowd { Block.too_few_others } else { none }
}

// ## In words

pub fn Check.question(self) -> Text {
  match self {
    :department(names) | :site(names) => "Is your {@kind().noun} {one_of(names)}?"
    :service(length) => "Have you served at least {length.text()}?"
  }
}

// This can stand alone, as in "Site: not Perth or Oban".
pub fn Detail.text(self) -> Text {
  match self {
    :department_in(_, _) | :site_in(_, _) => "{@kind().label}: {@value()}"
    else => @value()
  }
}

// This is for where its kind is already named.
pub fn Detail.value(self) -> Text {
  match self {
    :department(name) | :site(name) => name
    :service(band, _) => band.label
    :department_in(names, is_yes) | :site_in(names, is_yes) => if is_yes {
      one_of(names)
    } else {
      "not {one_of(names)}"
    }
    :served(length, is_yes, as_of) => {
      bound = if is_yes { "At least" } else { "Under" }
      "{bound} {length.text()}, as of {time.month_names[as_of.month - 1]} {as_of.year}"
    }
  }
}

// A name may have commas of its own, so they don't separate the names.
fn one_of(names: [Text]) -> Text { names.join(" or ") }

fn Length.text(self) -> Text {
  match self {
    :months(count) => count.with_noun("month", "months")
    :years(count) => count.with_noun("year", "years")
  }
}
