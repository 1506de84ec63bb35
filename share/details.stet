// The three things that an employee can reveal about themselves.
import time

// The fewest enrolled employees, counting the asker, whom a question or a detail may point to.
pub const min_crowd = 5

pub table DetailKind | label: Str          | noun: Str {
  department         | "Department"        | "department"
  site               | "Site"              | "site"
  service            | "Length of service" | "length of service"
}

pub table Band  | label: Str {
  under_one     | "Under 1 year"
  one_to_two    | "1–2 years"
  three_to_five | "3–5 years"
  six_to_nine   | "6–9 years"
  ten_or_more   | "10 years or more"
}

// People move between bands, and an adviser knows when one was released. So the people whom it
// could describe are those who were in it that month.
pub type Detail = department(Text) | site(Text) | service(band: Band, as_of: time.YearMonth)

pub fn Detail.kind(self) -> DetailKind {
  match self {
    :department(_) => :department
    :site(_) => :site
    :service(_, _) => :service
  }
}

pub fn Detail.text(self) -> Text {
  match self {
    :department(name) | :site(name) => name
    :service(band, _) => band.label
  }
}
