// An adviser's screens, against the real server.
import calls { Seen }
import test_tabs { BrowserTab, css }
import server/scenarios { becomes_true, wait }
import ../share/details { DetailKind }
import ./asking
import ./desk { Handler }
import ./helpers {
  Inquiry, adviser, agree, ann_asks_among_eight, ann_asks_three, ask_about, enrolled,
  four_colleagues, id_of, play_with, play_with_lists, signed_in, two_teams, two_years,
}

with scenarios, test_tabs

fn subjects(tab: BrowserTab) -> List<Text> { tab.texts(css(".row-link")) }

test "an empty desk says so" {
  play_with_lists(() => {
    expect adviser("pat").open_tab("/").is_visible("Nobody is waiting for an answer.")
  })
}

test "the desk counts, sorts, filters, searches and pages its questions" {
  play_with_lists(() => {
    id = ann_asks_among_eight().id
    for subject in ["Stress", "Bonus", "Pension", "Tax", "Car"] {
      wait(24h)
      _ = ask_about(signed_in("bo"), subject, if subject == "Stress" { :health } else { :pay })
    }

    (inquiry, raj) =
      (Inquiry { asker: signed_in("ann"), adviser: signed_in("pat"), id }, adviser("raj"))
    inquiry.request([:site])
    inquiry.share(:site)
    raj.send(Server.desk.set_taken(id_of(raj, "Bonus"), Seen.of(Handler.nobody), true))
    for subject in ["Pension", "Car"] { raj.send(Server.desk.reply(id_of(raj, subject), "Yes.")) }
    raj.send(Server.desk.set_closed(id_of(raj, "Tax"), Seen.of(1), true))

    tab = inquiry.adviser.open_tab("/desk")
    expect tab.texts(css("[role=tab]")) == ["To answer 3", "With the asker 2", "Closed 1"]
    expect tab.texts(css("tbody tr:first-child > *"))
      == ["Overtime", "Pay and benefits", "Leeds", "pat", "Mar 1, 2027", "Mar 6, 2027"]
    tab.click("With the asker 2")
    expect subjects(tab) == ["Pension", "Car"]

    for (query, expected) in [
      ("", "Overtime Stress Bonus"),
      ("status=closed", "Tax"),
      ("sort=subject", "Bonus Overtime Stress"),
      ("sort=adviser", "Stress Overtime Bonus"),
      ("sort=-active_on", "Overtime Bonus Stress"),
      ("filter=topic:pay", "Overtime Bonus"),
      ("filter=adviser:me", "Overtime"),
      ("filter=adviser:nobody", "Stress"),
      ("filter=adviser:colleague,topic:pay", "Bonus"),
      ("search=leeds+OVER", "Overtime"),
      ("search=leeds+bonus", ""),
      ("page=2&page_size=2", "Bonus"),
    ] {
      tab.visit("/desk?" + query)
      expect (query, subjects(tab).join(" ")) == (query, expected)
    }
  })
}

test "sorted by topic, the desk's list goes by the topics' labels" {
  play_with(two_teams, () => {
    tab = ann_asks_three().adviser.open_tab("/desk")
    tab.click(css("th button", text: "Topic"))
    expect subjects(tab) == ["Promotion", "Stress", "Overtime"]
    tab.click(css("th button", text: "Topic"))
    expect subjects(tab) == ["Overtime", "Stress", "Promotion"]
  })
}

test "the desk's list separates what's shared by commas, or by semicolons once there's an answer" {
  play_with(two_teams, () => {
    overtime = ann_asks_three()
    for kind in [DetailKind.site, :department] { overtime.share_exact(kind) }
    tab = overtime.adviser.open_tab("/desk")
    expect tab.is_visible("Leeds, Sales")

    agree(overtime.asker, overtime.checked(two_years))
    tab.reload()
    expect tab.is_visible("Leeds; Sales; At least 2 years, as of March 2027")
  })
}

test "a desk note leaves a question to be answered, untaken, and with no news for its asker" {
  play_with(two_teams, () => {
    overtime = ann_asks_three()
    tab = overtime.adviser.open_tab("/desk")
    tab.click("Stress")
    tab.type("New note", "Ask payroll.")
    tab.click("Add note")
    expect tab.is_visible("Ask payroll.") and tab.is_visible("Nobody has taken this")
    tab.click("All questions")
    expect tab.is_visible("To answer 3") and subjects(tab).has("Stress")
    expect overtime.asker.open_tab("/questions").texts(css("li .badge"))
      == List.filled(3, "Waiting for an adviser")
  })
}

test "the form for a request or a check refuses a long reason, and Cancel requests nothing" {
  play_with(two_teams, () => {
    overtime = ann_asks_three()
    (button, focused, send) = each(
      ("Ask for their site", "Why would it help?", "Send request"),
      ("Check their length of service", "Served at least", "Send check"),
    )

    tab = overtime.adviser.open_tab("/desk/{overtime.id}")
    for length in [301, 300] {
      tab.click(button)
      expect tab.is_focused(focused)
      if send == "Send check" { tab.type("Served at least", "2") }
      tab.type("Why would it help?", "a".repeat(length))
      tab.click(send)
      if length == 301 {
        expect tab.is_visible("Say why it would help, in up to 300 characters.")
        expect tab.value("Why would it help?") == "a".repeat(301)
        tab.click("Cancel")
      }

      expect tab.count(css("dialog")) == 0 and tab.browser_messages().is_empty()
      requests = overtime.asker.send(Server.asking.one(1)).requests
      expect requests.map(it => it.reason) == if length == 301 { [] } else { ["a".repeat(300)] }
    }
  })
}

fn ask_for(tab: BrowserTab, noun: Str) {
  tab.click("Ask for their {noun}")
  tab.type("Why would it help?", "It varies.")
  tab.click("Send request")
}

test "an adviser asks for details, keeps a note, replies and closes" {
  play_with_lists(() => {
    inquiry = ann_asks_among_eight()
    tab = inquiry.adviser.open_tab("/")
    tab.click("Overtime")
    ask_for(tab, "site")
    ask_for(tab, "department")
    expect tab.texts(css("dd")) == ["Requested", "Requested", "Check Ask"]

    inquiry.share(:site)
    inquiry.decline(:department)
    expect becomes_true(15s, () => tab.texts(css("dd")) == ["Check Ask", "Leeds", "Check Ask"])
    tab.type("New note", "Ask payroll.")
    tab.click("Add note")
    tab.type("Your reply", "It's paid monthly.")
    expect tab.is_disabled("Close question")
    tab.click("Send")
    tab.click("Close question")
    expect tab.texts(css(".said")) == [
      "How does it work?",
      "pat asked for their site: “It varies.”",
      "pat asked for their department: “It varies.”",
      "The asker shared their site: Leeds",
      "The asker didn't share their department",
      "It's paid monthly.",
      "pat closed the question",
    ]
    expect tab.texts(css(".note > *")) == ["Ask payroll.", "pat · Mar 1, 2027"]
    expect tab.texts(css("dd")) == ["Not shared", "Leeds", "Not shared"]
    expect not tab.is_visible("Send")
    tab.click("Reopen")
    tab.click("All questions")
    expect subjects(tab) == ["Overtime"]
  })
}

test "the browser asks before a reload loses what an adviser has typed" {
  play_with(four_colleagues, () => {
    (_, pat) = (ask_about(enrolled("ann"), "Overtime"), adviser("pat"))
    tab = pat.open_tab("/desk/{id_of(pat, "Overtime")}")
    (field, send) = each(
      ("Your reply", "Send"),
      ("New note", "Add note"),
      ("Why would it help?", "Send request"),
      ("Why would it help?", "Send check"),
    )
    if send == "Send request" { tab.click("Ask for their site") }
    if send == "Send check" {
      tab.click("Check their length of service")
      tab.type("Served at least", "2")
    }

    tab.type(field, "It varies.")

    is_sent = each(false, true)
    if is_sent { tab.click(send) }
    tab.reload()
    expect tab.browser_messages().has("Leave site?") == (not is_sent)
  })
}

test "two advisers see each other take a question and hand it back" {
  play_with_lists(() => {
    inquiry = ann_asks_among_eight()
    (pat, raj) = (
      inquiry.adviser.open_tab("/desk/{inquiry.id}"),
      adviser("raj").open_tab("/desk/{inquiry.id}"),
    )
    pat.click("Take it")
    expect becomes_true(15s, () => raj.is_visible("pat has taken this"))

    // Raj's button has just changed from "Take it", so his first press only tells him that.
    raj.click("Take over")
    expect raj.has_text(css("body"), "has changed since") and pat.is_visible("You've taken this")
    raj.click("Take over")
    expect becomes_true(15s, () => pat.is_visible("raj has taken this"))
    raj.click("Hand back")
    expect becomes_true(15s, () => pat.is_visible("Nobody has taken this"))
  })
}

test "anyone else who opens the desk is told that it's for advisers" {
  play_with_lists(() => {
    tab = signed_in("admin").open_tab("/desk")
    expect tab.is_visible("Only advisers can use the desk.")
  })
}
