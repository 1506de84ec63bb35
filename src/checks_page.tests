// Yes-or-no checks on both sides' screens, against the real server.
import test_tabs { BrowserTab, css }
import server/scenarios { becomes_true }
import ./helpers {
  adviser, agree, asked_by, enrolled, firm, four_colleagues, in_legal, inquire, move_to, offered,
  perth_or_oban, play_with, signed_in, two_years,
}
import ./profile
import ./organization
import ./asking

with scenarios, test_tabs

fn counts(tab: BrowserTab) -> List<Text> { tab.texts(css(".request .caption strong")) }

// ## The asker

test "the asker sees the check, their answer and three crowds, and shares it" {
  play_with(firm, () => {
    inquiry = asked_by("ann")
    inquiry.share_exact(:department)
    inquiry.check(perth_or_oban)
    tab = inquiry.asker.open_tab("/questions/1")
    expect tab.texts(css(".request hgroup > *"))
      == ["Is your site Perth or Oban?", "The adviser says: “The rules differ.”"]
    expect tab.texts(css(".answer")) == ["Going by your profile, your answer is no."]
    expect tab.texts(css(".request h3")) == ["So far", "Would say no, like you", "Would say yes"]
    expect tab.texts(css(".request .caption")) == [
      "Sales 11 people",
      "Sales + Site: not Perth or Oban 6 people",
      "Sales + Site: Perth or Oban 5 people",
    ]

    tab.click("Share “no”")
    expect tab.texts(css(".said"))[3..] == [
      "pat asked “Is your site Perth or Oban?”, saying: “The rules differ.”",
      "You answered no. Site: not Perth or Oban",
    ]
    expect tab.texts(css("aside dd")) == ["Sales", "not Perth or Oban", "Not shared"]
    expect tab.texts(css("aside .caption")) == ["Sales + Site: not Perth or Oban 6 people"]

    for name in ["al", "yan"] { move_to(signed_in(name), "Perth") }
    expect becomes_true(15s, () => tab.is_visible(css("aside .alert")))
    expect tab.has_text(css("aside .alert"), "some have left")
    tab.click("Your questions")
    expect tab.has_text(css("li small"), "Shared Sales + Site: not Perth or Oban")
  })
}

test "a blocked asker is told which rule blocks them, and can only decline" {
  play_with(firm, () => {
    (name, shown, why) = each(
      (
        "lee",
        ["19 people", "2 people", "17 people"],
        "2 people would give your answer and it takes five.",
      ),
      ("ann", ["19 people", "17 people", "2 people"], "only 2 people would give the other answer."),
    )
    inquiry = asked_by(name)
    inquiry.check(in_legal)
    tab = inquiry.asker.open_tab("/questions/1")
    expect counts(tab).join(" ") == shown.join(" ")
    expect tab.has_text(css(".alert"), "Sharing is blocked, because {why}")
    expect tab.texts(css(".request button")) == ["Don't share"]
    tab.click("Don't share my answer about my department")

    inquiry.request([:department])
    expect becomes_true(15s, () => tab.is_visible("Share your department?"))
    inquiry.decline(:department)
    expect inquiry.adviser.open_tab("/desk/{inquiry.id}").texts(css(".said"))[1..] == [
      "pat asked “Is your department Legal?”, saying: “The rules differ.”",
      "The asker didn't answer the check on their department",
      "pat asked for their department: “The rules differ.”",
      "The asker didn't share their department",
    ]
  })
}

test "an answer that nobody would give isn't drawn as too small a crowd" {
  play_with(firm, () => {
    inquiry = asked_by("fay")
    inquiry.check(:service(:months(1)))
    tab = inquiry.asker.open_tab("/questions/1")
    expect tab.is_visible("Have you served at least 1 month?")
    expect counts(tab) == ["19 people", "19 people", "0 people"]
    expect tab.count(css(".vacancy, .too-small, .alert")) == 0
    tab.click("Share “yes”")
    expect inquiry.known() == ["At least 1 month, as of March 2027"]
  })
}

test "if a colleague leaves while an answer is on its way, the screen shows it blocked" {
  play_with(firm, () => {
    (inquiry, oli) = (asked_by("ann"), signed_in("oli"))
    inquiry.share_exact(:department)
    inquiry.check(perth_or_oban)
    tab = inquiry.asker.open_tab("/questions/1")
    tab.set_network(:late_request(2s))
    tab.click("Share “no”")
    oli.send(Server.profile.erase())
    refusal = "That wasn't shared, since only one to four people would give the other answer."
    expect becomes_true(15s, () => tab.is_visible(refusal))
    expect becomes_true(15s, () => counts(tab) == ["10 people", "6 people", "4 people"])
    expect tab.has_text(css(".request .alert"), "blocked") and inquiry.known() == ["Sales"]
  })
}

test "if the asker's answer changes on the screen, it's only released once they agree to that" {
  play_with(firm, () => {
    inquiry = asked_by("ann")
    inquiry.share_exact(:department)
    inquiry.check(perth_or_oban)
    tab = inquiry.asker.open_tab("/questions/1")
    move_to(signed_in("ann"), "Perth")
    expect becomes_true(15s, () => tab.has_text(css(".answer"), "is yes."))
    expect counts(tab) == ["11 people", "6 people", "5 people"]
    tab.click("Share “yes”")
    expect inquiry.known() == ["Sales"]
    tab.click("Share “yes”")
    expect inquiry.known() == ["Sales", "Site: Perth or Oban"]
  })
}

test "someone who has erased their profile still sees the check, and can only decline" {
  play_with(firm, () => {
    inquiry = asked_by("ann")
    inquiry.check(two_years)
    inquiry.asker.send(Server.profile.erase())
    tab = inquiry.asker.open_tab("/questions/1")
    expect tab.is_visible("Have you served at least 2 years?")
    expect tab.texts(css(".request button")) == ["Don't share"]
  })
}

// ## The desk

test "every answer shows on both sides, and the desk's list and search have them" {
  play_with(firm, () => {
    inquiry = asked_by("ann")
    for check in [perth_or_oban, :service(:months(6)), :site(["Leeds"]), perth_or_oban] {
      agree(inquiry.asker, inquiry.checked(check))
    }

    _ = asked_by("ben", "Pension")
    known: List<Text> = [
      "not Perth or Oban",
      "Leeds",
      "not Perth or Oban",
      "At least 6 months, as of March 2027",
    ]
    expect inquiry.asker.open_tab("/questions/1").texts(css("dd strong")) == known
    tab = inquiry.adviser.open_tab("/desk/{inquiry.id}")
    expect tab.texts(css("dd strong")) == known
    for search in ["not+oban", "6+months+march"] {
      tab.visit("/desk?search=" + search)
      expect tab.count(css(".row-link")) == 1
      expect tab.is_visible(
        "Site: not Perth or Oban; At least 6 months, as of March 2027; Site: Leeds; Site: not Perth or Oban"
      )
    }
  })
}

fn pick(tab: BrowserTab, noun: Str, name: Str) {
  tab.type("Is their {noun} one of these?", name.first_bytes(3))
  tab.click(css("[role=option]", text: name))
}

fn send_check(tab: BrowserTab) {
  tab.type("Why would it help?", "It varies.")
  tab.click("Send check")
}

test "an adviser picks names from a list that has no counts, and may ask more afterwards" {
  play_with(firm, () => {
    inquiry = asked_by("ann")
    tab = inquiry.adviser.open_tab("/desk/{inquiry.id}")
    tab.click("Check their site")
    send_check(tab)
    expect tab.is_visible("Choose at least one name.")
    tab.click("Is their site one of these?")
    expect tab.texts(css("[role=option]")) == ["Leeds", "Oban", "Perth", "York"]
    for name in ["Perth", "Oban"] { pick(tab, "site", name) }
    send_check(tab)
    expect tab.texts(css("dd")) == ["Check Ask", "Requested", "Check Ask"]

    inquiry.share(:site)
    expect becomes_true(
      15s,
      () => tab.texts(css("dd")) == ["Check Ask", "not Perth or Oban", "Check Ask", "Check Ask"],
    )
    tab.click("Check their department")
    pick(tab, "department", "Sales")
    send_check(tab)
    expect offered(inquiry.asker, :department).detail.text() == "Department: Sales"
    tab.click("Close question")
    expect tab.texts(css("dd")) == ["Not shared", "not Perth or Oban", "Not shared"]
  })
}

const site_field = "Is their site one of these?"

fn picked_names(tab: BrowserTab) -> List<Text> {
  tab.texts(css(".chip")).map(chip => chip.replace(" ×", ""))
}

test "a check isn't sent while a name is typed but not picked, and its form stays as it is" {
  set_time_limit(2m)
  play_with(firm, () => {
    inquiry = asked_by("ann")
    tab = inquiry.adviser.open_tab("/desk/{inquiry.id}")
    tab.click("Check their site")
    for (name, key) in [("Leeds", "enter"), ("York", "tab")] {
      tab.type(site_field, name)
      tab.press(key)
    }

    send_check(tab)
    expect inquiry.asker.send(Server.asking.one(1)).requests.is_empty()
    expect tab.texts(css("fieldset .field-error"))
      == ["“York” hasn't been picked. Pick a name from the list, or clear what you've typed."]
    expect picked_names(tab) == ["Leeds"] and tab.value(site_field) == "York"
    expect tab.value("Why would it help?") == "It varies."

    is_picked = each(true, false)
    if is_picked { pick(tab, "site", "York") } else { tab.type(site_field, "") }
    tab.click("Send check")
    expect inquiry.asker.open_tab("/questions/1").texts(css(".request h2"))
      == [if is_picked { "Is your site Leeds or York?" } else { "Is your site Leeds?" }]
  })
}

table Words | text: Str {
  leeds     | "Leeds"
  york      | "York"
  lower     | "york"
  partial   | "Yo"
  both      | "Leeds, York"
  unlisted  | "Hull"
  space     | " "
  nothing   | ""
}

type Key = enter | tab | down | backspace
type Entry = type_in(Words) | paste(Words) | press(Key) | click_option
type Entries = List<Entry> where it.size <= 10

test "however its names are entered, a check has just those that its form shows, or isn't sent" (
  entries: Entries,
) {
  set_time_limit(2m)
  play_with(four_colleagues, () => {
    inquiry = inquire(enrolled("ann"), adviser("pat"))
    tab = inquiry.adviser.open_tab("/desk/{inquiry.id}")
    tab.click("Check their site")
    tab.type(site_field, "Leeds")
    tab.press("enter")
    for entry in entries {
      match entry {
        :type_in(words) => tab.type(site_field, words.text)
        :paste(words) => tab.paste(site_field, words.text)
        :press(key) => tab.press_in(site_field, key.name)
        :click_option => if tab.texts(css("[role=option]")).first() is some(name) {
          tab.click(css("[role=option]", text: name))
        }
      }
    }

    tab.type("Why would it help?", "It varies.")
    (picked, typed) = (picked_names(tab), tab.value(site_field))
    tab.click("Send check")
    sent = inquiry.asker.send(Server.asking.one(1)).requests.first()?.check
    if picked.is_empty() or not typed.is_blank() {
      expect sent is none and tab.is_visible(css("fieldset .field-error"))
      expect (picked_names(tab), tab.value(site_field)) == (picked, typed)
    } else {
      expect sent is some(:site(names)) and names == picked
    }
  })
}

test "if a name is removed while the adviser is choosing, the check is refused and its words stay" {
  play_with(firm, () => {
    inquiry = asked_by("ann")
    tab = inquiry.adviser.open_tab("/desk/{inquiry.id}")
    tab.click("Check their site")
    pick(tab, "site", "Oban")
    signed_in("admin").send(Server.organization.remove(:sites, "Oban"))
    send_check(tab)
    expect tab.is_visible("“Oban” isn't listed.")
      and tab.value("Why would it help?") == "It varies."
  })
}

test "after a band, an adviser checks a length of service in months or in years" {
  play_with(firm, () => {
    inquiry = asked_by("ben")
    inquiry.share_exact(:service)
    tab = inquiry.adviser.open_tab("/desk/{inquiry.id}")
    expect tab.texts(css("dd"))[2..] == ["1–2 years", "Check"]
    (unit, most) = each(("months", 24), ("years", 40))
    tab.click("Check their length of service")
    tab.type("Served at least", "{most + 1}")
    tab.type("Counted in", "{unit} (1 to {most})")
    send_check(tab)
    expect tab.is_visible("Enter 1 to {most} whole {unit}.")
    tab.type("Served at least", "{most}")
    send_check(tab)
    expect tab.texts(css(".said")).last()
      == "pat asked “Have you served at least {most} {unit}?”, saying: “It varies.”"
  })
}
