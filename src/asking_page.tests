// An employee's screens, against the real server.
import calls { Seen }
import test_tabs { BrowserTab, css }
import server/scenarios { TestClient, becomes_true, wait }
import ./asking
import ./desk
import ./helpers {
  Departure, Inquiry, adviser, ann_asks_among_eight, ann_asks_three, ask_about, come_back, depart,
  enrolled, events_of, four_colleagues, id_of, invited, play_with, play_with_lists, sign_in_by_form,
  signed_in, two_teams,
}
import ./profile

with scenarios, test_tabs

fn fill_in_question(tab: BrowserTab) {
  tab.click("Ask a question")
  tab.type("Topic", "Leave and hours")
  tab.type("Subject", "Sabbaticals")
  tab.type("Your question", "Can I take one?")
}

test "a newcomer is sent to enroll before they can ask" {
  play_with_lists(() => {
    tab = invited("ann").0.open_tab(each("/", "/questions/new"))
    expect tab.count(css("form")) == 0
    tab.click("Fill in your profile")
    expect tab.address() == "/profile"
  })
}

test "an employee asks, sees the reply arrive, follows up, closes and reopens" {
  play_with(four_colleagues, () => {
    (tab, pat) = (enrolled("ann").open_tab("/"), adviser("pat"))
    expect tab.is_visible("You haven't asked anything yet")
    fill_in_question(tab)
    expect tab.texts(css(".caption")) == ["Everyone enrolled 5 people"]
    tab.click("Send without my name")
    expect tab.address() == "/questions/1" and tab.is_visible("Waiting for an adviser")

    pat.send(Server.desk.reply(id_of(pat, "Sabbaticals"), "After five years."))
    expect becomes_true(15s, () => tab.is_visible("Answered"))
    tab.type("Add a message", "Thank you.")
    tab.click("Send")
    expect tab.value("Add a message") == ""
    tab.click("Close question")
    tab.click("Reopen")
    expect tab.texts(css(".byline strong")) == ["You", "pat", "You"]
    expect tab.texts(css(".said")) == [
      "Can I take one?",
      "After five years.",
      "Thank you.",
      "You closed the question",
      "You reopened the question",
    ]
  })
}

test "the form says how many have enrolled, until asking opens at five" {
  play_with_lists(() => {
    tab = enrolled("ann").open_tab("/questions")
    fill_in_question(tab)
    expect tab.texts(css(".alert"))
      == ["Only 1 employee has enrolled. Asking opens at five, so that you don't stand out."]

    _ = (enrolled("bo"), enrolled("cy"), enrolled("di"), invited("flo"))
    expect becomes_true(15s, () => tab.has_text(css(".alert"), "Only 4 employees have enrolled."))
    expect tab.texts(css(".caption")) == ["Everyone enrolled 4 people"]
    expect tab.is_disabled("Send without my name")

    _ = enrolled("ed", "Finance")
    expect becomes_true(15s, () => tab.count(css(".alert")) == 0)
    wait(1s)
    tab.click("Send without my name")
    expect tab.address() == "/questions/1" and tab.texts(css(".said")) == ["Can I take one?"]
  })
}

test "if the count falls to four, a new question's words stay, and an earlier question goes on" {
  play_with(four_colleagues, () => {
    (ann, pat) = (enrolled("ann"), adviser("pat"))
    (_, id) = (ask_about(ann, "Overtime"), id_of(pat, "Overtime"))
    tab = ann.open_tab("/questions")
    fill_in_question(tab)
    depart("zoe", each(Departure.erased, :disabled, :made_adviser))
    expect becomes_true(15s, () => tab.is_disabled("Send without my name"))
    expect tab.value("Subject") == "Sabbaticals" and tab.value("Your question") == "Can I take one?"

    pat.send(Server.desk.reply(id, "It's paid monthly."))
    pat.send(Server.desk.request_detail(id, :site, "It varies."))
    tab.visit("/questions/1")
    tab.type("Add a message", "Thank you.")
    for step in ["Send", "Don't share my site", "Close question", "Reopen"] { tab.click(step) }
    expect tab.is_visible("It's paid monthly.")
    expect events_of(ann)[3..] == [:wrote("Thank you."), :declined(:site), :closed, :reopened]
  })
}

test "if a colleague leaves while a question is on its way, it's refused and its words stay" {
  play_with(four_colleagues, () => {
    (tab, zoe) = (enrolled("ann").open_tab("/questions"), signed_in("zoe"))
    fill_in_question(tab)
    tab.set_network(:late_request(2s))
    tab.click("Send without my name")
    zoe.send(Server.profile.erase())
    refusal = "That wasn't sent, since fewer than five employees are enrolled."
    expect becomes_true(15s, () => tab.is_visible(refusal))
    expect tab.value("Your question") == "Can I take one?"
  })
}

test "a question is sent once, whatever the network does" {
  play_with(four_colleagues, () => {
    ann = enrolled("ann")
    tab = ann.open_tab("/")
    fill_in_question(tab)
    tab.set_network(each(:lost_request(1), :lost_reply(1), :repeat(5s)))
    tab.click("Send without my name")
    wait(45s)
    expect ann.send(Server.asking.mine()).size == 1 and tab.address() == "/questions/1"
  })
}

test "the list has open and unread questions first, and marks each until it's read" {
  play_with(four_colleagues, () => {
    ann = enrolled("ann")
    _ = (ask_about(ann, "Overtime"), ask_about(ann, "Pension"), ask_about(ann, "Stress", :health))
    _ = ask_about(enrolled("bo"), "Bonus")
    wait(24h)
    var pat = adviser("pat")
    pat.send(Server.desk.request_detail(id_of(pat, "Overtime"), :site, "It varies."))
    wait(24h)
    pat = signed_in("pat")
    pat.send(Server.desk.set_closed(id_of(pat, "Pension"), Seen.of(1), true))

    tab = signed_in("ann").open_tab("/")
    expect tab.texts(css("li strong")) == ["Pension", "Overtime", "Stress"]
    expect tab.texts(css("li .badge"))
      == ["New", "Closed", "New", "Detail requested", "Waiting for an adviser"]
    expect tab.texts(css("li small"))[1] == "Pay and benefits · Mar 2, 2027 · No details shared"
    tab.click(css("li strong", text: "Pension"))
    tab.back()
    expect tab.texts(css("li strong")) == ["Overtime", "Stress", "Pension"]
    expect tab.count(css(".news")) == 1
  })
}

test "a reply that came while she was signed out is new until she opens it" {
  play_with(four_colleagues, () => {
    (ann, pat) = (enrolled("ann"), adviser("pat"))
    _ = ask_about(ann, "Overtime")
    tab = ann.open_tab("/questions/1")
    for step in ["Your account", "Sign out"] { tab.click(step) }
    pat.send(Server.desk.reply(id_of(pat, "Overtime"), "It's paid monthly."))
    sign_in_by_form(tab, "ann", "a-password")
    expect tab.texts(css("li .badge")) == ["New", "Answered"]
    tab.click(css("li strong"))
    expect not signed_in("ann").send(Server.asking.one(1)).has_news
    tab.back()
    expect tab.texts(css("li .badge")) == ["Answered"]
  })
}

test "what arrives on an open question is new until she next loads a screen or saves something" {
  play_with_lists(() => {
    inquiry = ann_asks_among_eight()
    tab = inquiry.asker.open_tab("/questions")
    tab.click(css("li strong"))
    inquiry.request([:site])
    wait(5s)
    step = each(
      "Send",
      "Close question",
      "Share “Leeds”",
      "Don't share my site",
      "Your questions",
      "Profile",
      "back",
      "reload",
    )
    if step == "Send" { tab.type("Add a message", "Why?") }
    expect inquiry.asker.send(Server.asking.one(1)).has_news
    match step {
      "back" => tab.back()
      "reload" => tab.reload()
      else => tab.click(step)
    }

    expect not inquiry.asker.send(Server.asking.one(1)).has_news and not tab.is_visible("New")
  })
}

test "a reply that comes after she has left is new, until she returns by Back" {
  play_with_lists(() => {
    inquiry = ann_asks_among_eight()
    tab = inquiry.asker.open_tab("/questions/1")
    tab.click("Your questions")
    inquiry.request([:site])
    expect becomes_true(15s, () => tab.is_visible("New"))
    tab.back()
    expect becomes_true(15s, () => not inquiry.asker.send(Server.asking.one(1)).has_news)
  })
}

fn subjects_with_news(asker: TestClient) -> List<Text> {
  asker.send(Server.asking.mine()).filter(it => it.has_news).map(it => it.subject).sorted()
}

test "a screen that comes back by itself with her role marks nothing as read" {
  play_with(two_teams, () => {
    Inquiry { asker: ann, adviser: pat, id } = ann_asks_three()
    pat.send(Server.desk.reply(id_of(pat, "Stress"), "Take some leave."))
    tab = ann.open_tab("/questions/1")
    pat.send(Server.desk.reply(id, "It's paid monthly."))
    expect becomes_true(15s, () => tab.is_visible("It's paid monthly."))

    depart("ann", :made_adviser)
    expect becomes_true(15s, () => tab.has_text(css("h1"), "only for employees"))
    if each(false, true) { tab.reload() }
    come_back("ann", :made_adviser)
    expect becomes_true(15s, () => tab.is_visible("It's paid monthly."))
    expect subjects_with_news(ann) == ["Overtime", "Stress"]

    tab.click("Your questions")
    expect subjects_with_news(ann) == ["Stress"] and tab.texts(css(".news strong")) == ["Stress"]
  })
}

test "a save that's refused marks nothing as read" {
  play_with_lists(() => {
    (inquiry, bo) = (ann_asks_among_eight(), signed_in("bo"))
    tab = inquiry.asker.open_tab("/questions/1")
    inquiry.request([:department])
    wait(5s)
    tab.set_network(:late_request(2s))
    tab.click("Share “Sales”")
    bo.send(Server.profile.erase())
    wait(15s)
    expect tab.screen().contains("That wasn't shared")
    expect subjects_with_news(inquiry.asker) == ["Overtime"]
  })
}

test "a question that isn't hers leads back to her list, where opening one marks it as read" {
  play_with(two_teams, () => {
    Inquiry { asker: ann, adviser: pat, id } = ann_asks_three()
    pat.send(Server.desk.reply(id, "It's paid monthly."))
    tab = ann.open_tab("/questions/9")
    expect tab.is_visible("You have no such question.")
    tab.click("Back to the start")
    expect tab.address() == "/questions" and tab.count(css("li strong")) == 3
    tab.click(css("li strong", text: "Overtime"))
    expect subjects_with_news(ann).is_empty()
  })
}

test "a message that's being typed isn't lost when the adviser closes the question" {
  play_with(four_colleagues, () => {
    (ann, pat) = (enrolled("ann"), adviser("pat"))
    tab = ann.open_tab("/questions/{ask_about(ann, "Overtime")}")
    tab.type("Add a message", "One more thing.")
    pat.send(Server.desk.set_closed(id_of(pat, "Overtime"), Seen.of(1), true))
    expect becomes_true(15s, () => tab.is_visible("Reopen"))
    tab.click("Reopen")
    tab.click("Send")
    expect events_of(ann).last() is some(:wrote("One more thing."))
  })
}

test "a question that's being typed isn't kept on the device" {
  play_with_lists(() => {
    tab = enrolled("ann").open_tab("/questions")
    fill_in_question(tab)
    wait(5s)
    tab.reload()
    expect tab.value("Subject") == "" and tab.value("Your question") == ""
  })
}

test "the browser asks before a reload loses what an employee has typed" {
  play_with(four_colleagues, () => {
    ann = enrolled("ann")
    _ = ask_about(ann, "Overtime")
    (tab, send) = (ann.open_tab("/questions"), each("Send without my name", "Send"))
    if send == "Send" {
      tab.visit("/questions/1")
      tab.type("Add a message", "One more thing.")
    } else {
      fill_in_question(tab)
    }

    is_sent = each(false, true)
    tab.click(if is_sent { send } else { "Profile" })
    expect tab.address() != "/profile"  // A test's tab says no when it's asked at a link.
    tab.reload()
    expect tab.browser_messages().has("Leave site?") == (not is_sent)
  })
}

test "an employee is warned if they type their name, or a detail that they haven't shared" {
  play_with_lists(() => {
    inquiry = ann_asks_among_eight()
    inquiry.request([:site])
    tab = inquiry.asker.open_tab("/questions/new")
    tab.type("Subject", "Parking in leeds")
    expect tab.has_text(css(".alert"), "You've written “Leeds”, which could point to you.")
    tab.type("Subject", "")
    expect tab.count(css(".alert")) == 0

    tab.visit("/questions/1")
    tab.click("Share “Leeds”")
    tab.type("Add a message", "It's ann, from Sales in Leeds.")
    expect tab.has_text(css(".alert"), "You've written “ann” and “Sales”, which")
  })
}

// ## Requests for details

test "an employee sees each crowd before agreeing, and a share that's too narrow is blocked" {
  play_with_lists(() => {
    inquiry = ann_asks_among_eight()
    inquiry.request([:department, :site])
    tab = inquiry.asker.open_tab("/questions/1")
    expect tab.texts(css("#request-department .caption"))
      == ["Everyone enrolled 8 people", "Sales 5 people"]
    expect tab.texts(css("#request-site .caption"))
      == ["Everyone enrolled 8 people", "Leeds 6 people"]

    tab.click("Share “Sales”")
    expect tab.texts(css("#request-site .caption")) == ["Sales 5 people", "Sales + Leeds 4 people"]
    expect tab.count(css("#request-site .person")) == 9 and tab.count(css(".vacancy")) == 1
    expect tab.has_text(css(".alert"), "blocked, because 4 people would fit")
    expect not tab.is_visible("Share “Leeds”")

    tab.click("Don't share my site")
    expect tab.count(css(".request")) == 0
    expect tab.texts(css(".said"))[3..]
      == ["You shared your department: Sales", "You didn't share your site"]
    expect tab.texts(css("aside dd")) == ["Sales", "Not shared", "Not shared"]
    expect tab.texts(css("aside .caption")) == ["Sales 5 people"] and inquiry.known() == ["Sales"]

    signed_in("bo").send(Server.profile.erase())
    expect becomes_true(15s, () => tab.texts(css("aside .caption")) == ["Sales 4 people"])
    expect tab.has_text(css(".alert"), "some have left")
  })
}

test "if a colleague leaves while the answer is on its way, nothing is shared" {
  play_with_lists(() => {
    (inquiry, bo) = (ann_asks_among_eight(), signed_in("bo"))
    inquiry.request([:department])
    tab = inquiry.asker.open_tab("/questions/1")
    tab.set_network(:late_request(2s))
    tab.click("Share “Sales”")
    bo.send(Server.profile.erase())
    expect becomes_true(
      15s,
      () => tab.is_visible("That wasn't shared, since fewer than five people would fit."),
    )
    expect inquiry.known().is_empty()
  })
}

test "if the crowd changes on the screen, the employee has to press again" {
  play_with_lists(() => {
    inquiry = ann_asks_among_eight()
    inquiry.request([:site])
    tab = inquiry.asker.open_tab("/questions/1")
    signed_in("bo").send(Server.profile.erase())
    expect becomes_true(15s, () => tab.texts(css(".caption")).has("Leeds 5 people"))
    tab.click("Share “Leeds”")
    expect inquiry.known().is_empty()
    tab.click("Share “Leeds”")
    expect inquiry.known() == ["Leeds"]
  })
}

test "someone who has erased their profile can only decline" {
  play_with_lists(() => {
    inquiry = ann_asks_among_eight()
    inquiry.request([:site])
    inquiry.asker.send(Server.profile.erase())
    tab = inquiry.asker.open_tab("/questions/1")
    expect tab.texts(css(".request button")) == ["Don't share"]
    tab.click("Don't share my site")
    expect events_of(inquiry.asker).last() is some(:declined(:site))
  })
}
