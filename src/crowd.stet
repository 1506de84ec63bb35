// Profiles, and how many of them fit a set of details.
import time { YearMonth }
import server/private_rows { Private }
import server/store
import ../share/details { Band, Check, Detail, DetailKind, Length }

// The department and the site are ids, which naming.stet has the names of.
pub data Profile { department: Text, site: Text, started: YearMonth }

// By account id. To be enrolled is to have a row here.
pub type Profiles = store.Table<Text, Private<Profile>>

// How many enrolled employees fit all of `details`. This looks inside everyone's profile, and gives
// out nothing but the count.
pub fn size(profiles: Profiles, details: [Detail]) -> Int {
  claim result == profiles.all().values().count(stored => {
    stored.read(private_rows.read_as(stored.owner)) is some(profile)
      and every detail in details { profile.fits(detail) }
  })

  profiles.all().values().count(stored => {
    stored.read(private_rows.read_as(stored.owner)) is some(profile) and profile.fits_all(details)
  })
}

// What this person would reveal in `month`. They may not have started by then, if the server's
// clock or time zone has been set back.
pub fn Profile.detail(self, kind: DetailKind, month: YearMonth) -> Detail {
  claim result.kind() == kind and result.check() is none and result.opposite() is none
  claim @fits(result) == (kind is not :service or @band_in(month) is not none)

  match kind {
    :department => :department(@department)
    :site => :site(@site)
    :service => :service(@band_in(month) else :under_one, month)
  }
}

// Their answer in `month`. As with a band, it doesn't fit them if they hadn't started by then.
pub fn Profile.answer(self, check: Check, month: YearMonth) -> Detail {
  claim result.kind() == check.kind() and result.check() == check
  claim @fits(result) == (check is not :service(_) or @started <= month)

  match check {
    :department(names) => :department_in(names, names.has(@department))
    :site(names) => :site_in(names, names.has(@site))
    :service(length) => :served(length, @has_served(length, month) else false, month)
  }
}

pub fn Profile.fits_all(self, details: [Detail]) -> Bool { details.all(detail => @fits(detail)) }

pub fn Profile.fits(self, detail: Detail) -> Bool {
  // The rule of five counts by this too, so it wouldn't notice a slip here.
  claim result == match detail {
    :department(name) => name == @department
    :site(name) => name == @site
    :service(band, as_of) => covers(band, month_number(as_of) - month_number(@started))
    :department_in(names, is_yes) => is_yes == any name in names { name == @department }
    :site_in(names, is_yes) => is_yes == any name in names { name == @site }
    :served(length, is_yes, as_of) =>
      @started <= as_of and is_yes == reaches(length, month_number(as_of) - month_number(@started))
  }

  match detail {
    :department(name) => name == @department
    :site(name) => name == @site
    :service(band, as_of) => @band_in(as_of) == band
    :department_in(names, is_yes) => names.has(@department) == is_yes
    :site_in(names, is_yes) => names.has(@site) == is_yes
    :served(length, is_yes, as_of) => @has_served(length, as_of) == is_yes
  }
}

spec fn month_number(month: YearMonth) -> Int { month.year * 12 + month.month }

spec fn covers(band: Band, months_served: Int) -> Bool {
  match band {
    :under_one => 0 <= months_served < 12
    :one_to_two => 12 <= months_served < 36
    :three_to_five => 36 <= months_served < 72
    :six_to_nine => 72 <= months_served < 120
    :ten_or_more => 120 <= months_served
  }
}

spec fn reaches(length: Length, months_served: Int) -> Bool {
  match length {
    :months(count) => months_served >= count
    :years(count) => months_served >= count * 12
  }
}

// This is none if they hadn't started yet.
fn Profile.months_served(self, month: YearMonth) -> Size? {
  Size.of((month.year - @started.year) * 12 + month.month - @started.month)
}

fn Profile.band_in(self, month: YearMonth) -> Band? {
  months = try @months_served(month)
  band_after(months / 12)
}

fn Profile.has_served(self, length: Length, month: YearMonth) -> Bool? {
  months = try @months_served(month)
  match length {
    :months(count) => months >= count
    :years(count) => months / 12 >= count
  }
}

table band_after(whole_years: Int) -> Band {
  0     => :under_one
  1..=2 => :one_to_two
  3..=5 => :three_to_five
  6..=9 => :six_to_nine
  else  => :ten_or_more
}

// Nobody is counted as cover for an asker if they'd have given the adviser a different answer.
pub proof fn only_lookalikes_count(
  asker: Profile,
  other: Profile,
  kind: DetailKind,
  month: YearMonth,
) {
  claim if other.fits(asker.detail(kind, month)) {
    other.detail(kind, month) == asker.detail(kind, month)
  }
}

// Those who have an answer to a check fit just one of the two, and it's the one that they'd give.
pub proof fn answers_divide_people(asker: Profile, other: Profile, check: Check, month: YearMonth) {
  spec answer = asker.answer(check, month)
  spec has_answer = check is not :service(_) or other.started <= month
  claim other.fits(answer) == (has_answer and other.answer(check, month) == answer)
  claim answer.opposite() is some(opposite)
    and other.fits(opposite) == (has_answer and other.answer(check, month) != answer)
}
