// The warning for an employee who types something that could point to them.
import test_tabs { BrowserTab, css }
import unicode
import server/scenarios { TestClient, checkpoint }
import ./helpers {
  accept, events_of, four_colleagues, mailed_code, play_with, set_profile, signed_in,
}
import ./organization { ChoiceName }
import ./people

with scenarios, test_tabs

// Their name is made from their address.
fn newcomer(mailbox: Str, department: ChoiceName) -> TestClient {
  (admin, since) = (signed_in("admin"), checkpoint())
  admin.send(Server.organization.add(:departments, department))
  _ = admin.send(Server.people.invite_employees(["{mailbox}@example.com"]))
  expect accept(mailed_code(mailbox, since))
  employee = signed_in(mailbox)
  set_profile(employee, department, "York", 2020)
  employee
}

// Returns what the warning quotes, or "" if there's none.
fn warning_for(tab: BrowserTab, field: Str, typed: Str) -> Text {
  tab.type(field, typed)
  alert = tab.texts(css(".alert")).join("")
  alert.replace("You've written ", "").cut(',').0
}

test "people are warned of their own name, address, department and site, and can still send" {
  play_with(four_colleagues, () => {
    person: (Str, ChoiceName, List<(Str, Str)>) = each(
      (
        "tom.lee",
        "IT",
        [
          ("Is it the custom leeway?", ""),
          ("thanks, tom lee", "“Tom Lee”"),
          ("TOM LEE", "“Tom Lee”"),
          ("Tom Lee", "“Tom Lee”"),
          ("Ask for Lee", "“Lee”"),
          ("write to Tom.Lee@example.com", "“tom.lee@example.com” and “Tom Lee”"),
          ("I'm in IT", "“IT”"),
        ],
      ),
      ("ann", "Legal", [("Is it annual?", ""), ("write to ann@example.com", "“ann@example.com”")]),
      ("ken", "営業部", [("Is Yorkshire covered?", ""), ("私は営業部で働いています", "“営業部”")]),
    )

    (mailbox, department, cases) = person
    employee = newcomer(mailbox, department)
    tab = employee.open_tab("/questions/new")
    tab.type("Topic", "Leave and hours")
    tab.type("Subject", "Overtime")
    for (field, button) in [("Your question", "Send without my name"), ("Add a message", "Send")] {
      for (typed, quoted) in cases { expect warning_for(tab, field, typed) == quoted }
      last = tab.value(field)
      tab.click(button)
      expect events_of(employee).last() is some(:wrote(sent)) and sent == last
    }
  })
}

table Person  | mailbox: Str | full_name: Str | department: ChoiceName {
  short       | "j.o"        | "J O"          | "IT"
  three_words | "mai.van.le" | "Mai Van Le"   | "Customer Care"
  japanese    | "aya.ito"    | "Aya Ito"      | "営業部"
  katakana    | "ken.abe"    | "Ken Abe"      | "コールセンター"
  chinese     | "li.na"      | "Li Na"        | "人力资源部"
}

// What comes on each side of a giveaway.
table Setting | before: Str      | after: Str {
  alone       | ""               | ""
  english     | "Is it so? Ask " | ", thanks."
  brackets    | "("              | ")\n"
  hiragana    | "私は"           | "で働いています"
  kanji       | "現在"           | "勤務"
  katakana    | "マネージャー"   | "チーム"
  chinese     | "我在"           | "工作。"
}

type Secret = full_name | address | department | site

// Each bit of `capitals` is for one character.
data Slip { secret: Secret, setting: Setting, capitals: u32 }
type Slips = List<Slip> where it.size <= 6

fn recased(text: Str, capitals: u32) -> Text {
  var typed = "", bits = capitals
  for c in text.chars {
    typed.push_char(if bits % 2 == 1 { unicode.upper_char(c) } else { unicode.lower_char(c) })
    bits /= 2
  }

  typed
}

test "each giveaway is found in any capitals and any setting, and a setting alone isn't one" (
  person: Person,
  slips: Slips,
) {
  play_with(four_colleagues, () => {
    tab = newcomer(person.mailbox, person.department).open_tab("/questions/new")
    for slip in slips {
      secret: Text = match slip.secret {
        :full_name => person.full_name
        :address => "{person.mailbox}@example.com"
        :department => person.department
        :site => "York"
      }

      typed = if secret == "IT" { copy secret } else { recased(secret, slip.capitals) }
      (before, after) = (slip.setting.before, slip.setting.after)
      expect warning_for(tab, "Your question", before + typed + after).contains("“{secret}”")
      expect warning_for(tab, "Your question", before + after) == ""
    }
  })
}
