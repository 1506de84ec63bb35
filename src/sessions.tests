// When a sign-in ends, and what's left in the browser once it has.
import calls { Seen }
import cores
import test_tabs { BrowserTab, css }
import server/scenarios { TestClient, becomes_true, consistently, kill, served_routes, start, wait }
import ./account
import ./asking
import ./desk
import ./helpers {
  account_id, adviser, ask_about, enrolled, events_of, four_colleagues, id_of, invited, play_with,
  rename_to, sign_in_by_form, signed_in,
}
import ./main { play }
import ./people
import ./profile
import ./roles { Role }
import ./organization

with scenarios, test_tabs

test "a sign-in ends half an hour after its last use" {
  play(() => {
    (role, address) = each(
      (Role.employee, "/questions"),
      (Role.employee, "/profile"),
      (Role.adviser, "/desk"),
      (Role.admin, "/people"),
    )

    (ann, _) = invited("ann", role)
    for gap in [25m, 25m] {
      wait(gap)
      expect can_load(ann, address)
    }

    wait(35m)
    expect not can_load(ann, address)
  })
}

test "a sign-in ends after twelve hours, however much it's used" {
  set_time_limit(2m)
  play(() => {
    (ann, _) = invited("ann")
    for _ in 0..35 {
      wait(20m)
      expect can_load(ann, "/questions")
    }

    wait(25m)
    expect not can_load(ann, "/questions")
  })
}

fn can_load(person: TestClient, address: Str) -> Bool {
  tab = person.open_tab(address)
  is_loaded = tab.is_visible("Your account")
  expect tab.is_visible("Sign in") == (not is_loaded)
  tab.close()
  is_loaded
}

type Minutes = Int where 1 <= it <= 40
data Use { after: Minutes, is_save: Bool, follows_crash: Bool }
type Uses = List<Use> where it.size <= 8

test "each use works just if a plain model says that the sign-in lasts" (
  is_late: Bool,
  drawn: Uses,
) {
  // These take it to 11 hours and 36 minutes.
  earlier = List.filled(if is_late { 24 } else { 0 }, Use {
    after: 29,
    is_save: false,
    follows_crash: false,
  })

  play(() => {
    (ann, _) = invited("ann")
    var age = 0, has_ended = false
    for use in earlier + drawn {
      wait(1m * use.after)
      if use.follows_crash {
        kill()
        start([])
      }

      age += use.after
      has_ended = has_ended or use.after >= 30 or age >= 12 * 60
      reply = if use.is_save {
        ann.post_call(Server.profile.erase())
      } else {
        ann.post_call(Server.asking.mine())
      }

      expect reply.status() == if has_ended { 401 } else { 200 }
    }
  })
}

const for_visitors: List<Text> = [
  "/_calls/account/sign_in", "/_calls/reset/send_link", "/_calls/reset/set_password",
]

// This finds each export by itself.
test "a sign-in that has ended can't call anything that a visitor can't" {
  play(() => {
    (ann, _) = invited("ann", each(Role.all))
    wait(31m)
    exports = served_routes()
      .filter(((_, path)) => path.starts_with("/_calls/") and path.split('/').list().size == 4)
    allowed = exports.filter(((method, path)) => ann.call(method, path, `{}`).status() != 401)
    expect exports.size > 25 and allowed.all(((_, path)) => for_visitors.has(path))
  })
}

// ## A screen that's left open

// A page that nobody has touched may reload as a visitor's, and show the welcome.
fn shows_only_sign_in(tab: BrowserTab) -> Bool {
  tab.is_visible("Sign in") and not tab.is_visible(css("main:not(.welcome), nav"))
}

test "each screen that's left open hides itself, though it has been keeping up to date" {
  set_time_limit(2m)
  cores.at_most(1)
  play_with(four_colleagues, () => {
    _ = ask_about(enrolled("ann"), "Overtime")
    id = id_of(adviser("pat"), "Overtime")
    (name, address) = each(
      ("ann", "/questions"),
      ("ann", "/questions/new"),
      ("ann", "/questions/1"),
      ("ann", "/profile"),
      ("ann", "/account"),
      ("pat", "/desk"),
      ("pat", "/desk/ID"),
      ("admin", "/people"),
      ("admin", "/organization"),
    )

    tab = signed_in(name).open_tab(address.replace("ID", id))
    wait(28m)
    _ = ask_about(enrolled("bo"), "Bonus")
    signed_in("admin").send(Server.organization.add(:sites, "Hull"))
    expect tab.is_visible(css("main"))
    wait(3m)
    expect shows_only_sign_in(tab)
  })
}

test "a reply and unsent words are there for the same person who signs in, and nobody else" {
  set_time_limit(2m)
  cores.at_most(1)
  play_with(four_colleagues, () => {
    (ann, pat) = (enrolled("ann"), adviser("pat"))
    tab = ann.open_tab("/questions/{ask_about(ann, "Overtime")}")
    tab.type("Add a message", "One more th")
    wait(5m)
    pat.send(Server.desk.reply(id_of(pat, "Overtime"), "It's paid monthly."))
    wait(20m)
    _ = ask_about(enrolled("ben"), "Bonus")
    wait(20m)
    secrets: [Str] = ["Overtime", "paid monthly", "One more th"]
    expect shows_only_sign_in(tab) and not secrets.any(it => tab.screen().contains(it))

    name = each("ann", "ben")
    sign_in_by_form(tab, name, "a-password")
    expect secrets.all(it => tab.screen().contains(it) == (name == "ann"))
    if name == "ann" {
      tab.click("Send")
      expect events_of(signed_in("ann")).last() is some(:wrote("One more th"))
    } else {
      // If the browser asked before leaving Ann's screen, he could choose to stay on it.
      expect tab.is_visible("Bonus") and tab.browser_messages().is_empty()
    }
  })
}

test "a screen hides itself even if it can't reach the server, but not before its time" {
  set_time_limit(2m)
  cores.at_most(1)
  play_with(four_colleagues, () => {
    ann = enrolled("ann")
    tab = ann.open_tab("/questions/{ask_about(ann, "Overtime")}")
    wait(15m)
    tab.type("Add a message", "On Sundays, I mean.")
    tab.click("Send")
    tab.type("Add a message", "One more th")
    wait(15m)

    is_offline = each(true, false)
    if is_offline { tab.set_network(:offline) } else { kill() }
    wait(14m)
    expect tab.is_visible("Overtime")
    wait(2m)
    expect shows_only_sign_in(tab)

    if is_offline { tab.set_network(:ok) } else { start([]) }
    expect consistently(1m, () => shows_only_sign_in(tab))
    sign_in_by_form(tab, "ann", "a-password")
    expect tab.is_visible("Overtime") and tab.value("Add a message") == "One more th"
  })
}

type Prod = escape | click | guess | go_back | switch_tabs

test "a passer-by can't bring back a screen that hid itself while it was offline" {
  set_time_limit(2m)
  cores.at_most(1)
  play_with(four_colleagues, () => {
    ann = enrolled("ann")
    (_, tab) = (ask_about(ann, "Overtime"), ann.open_tab("/questions"))
    tab.click(css("li strong"))
    tab.set_network(:offline)
    wait(31m)

    prod = each(Prod.all)
    always(
      () => not tab.screen().contains("Overtime"),
      () => {
        match prod {
          :escape => for _ in 0..3 { tab.press("escape") }
          :click => tab.click("Password")
          :guess => sign_in_by_form(tab, "ann", "a-wrong-one")
          :go_back => tab.back()
          :switch_tabs => {
            tab.hide()
            wait(1m)
            tab.show()
          }
        }

        wait(1m)
        tab.set_network(:ok)
        wait(1m)
      },
    )
  })
}

test "a refusal is hidden with its screen, though the sign-in still shows its own" {
  set_time_limit(2m)
  cores.at_most(1)
  play_with(four_colleagues, () => {
    ann = enrolled("ann")
    number = ask_about(ann, "Overtime")
    for _ in 1..20 { ann.send(Server.asking.write(number, "Also…")) }
    tab = ann.open_tab("/questions/{number}")
    tab.type("Add a message", "One more thing.")
    tab.click("Send")
    expect tab.screen().contains("20 times in a row")

    wait(31m)
    expect shows_only_sign_in(tab) and not tab.screen().contains("20 times in a row")
    sign_in_by_form(tab, "ann", "a-wrong-one")
    expect tab.is_visible("Those details don't match an account.")
  })
}

// ## What others do meanwhile

test "a reply appears on an untouched screen, and only the asker's own message keeps that open" {
  set_time_limit(2m)
  cores.at_most(1)
  play_with(four_colleagues, () => {
    (ann, pat) = (enrolled("ann"), adviser("pat"))
    tab = ann.open_tab("/questions/{ask_about(ann, "Overtime")}")
    wait(25m)
    pat.send(Server.desk.reply(id_of(pat, "Overtime"), "It's paid monthly."))
    expect becomes_true(5s, () => tab.is_visible("It's paid monthly."))
    wait(1m)
    tab.type("Add a message", "Thank you.")
    if each(false, true) {
      tab.click("Send")
      wait(24m)
      expect tab.is_visible("It's paid monthly.")
    } else {
      wait(5m)
      expect shows_only_sign_in(tab)
      expect ann.post_call(Server.asking.one(1)).status() == 401
    }
  })
}

// Does each kind of thing that can change a screen, to Ann's question and all round it.
fn keep_busy(id: Str) {
  (admin, raj, zoe) = (signed_in("admin"), adviser("raj"), signed_in("zoe"))
  for call in [
    Server.desk.reply(id, "It's paid monthly."),
    Server.desk.request_detail(id, :site, "It varies."),
    Server.desk.request_check(id, :department(["Sales"]), "It varies."),
    Server.desk.add_note(id, "Ask payroll."),
    Server.desk.set_closed(id, Seen.of(4), true),
    Server.desk.set_closed(id, Seen.of(5), false),
    Server.desk.request_detail(id, :service, "It varies."),
  ] {
    raj.send(call)
    wait(5s)
  }

  _ = ask_about(zoe, "Bonus")
  wait(5s)
  zoe.send(Server.profile.erase())
  wait(5s)
  _ = enrolled("bo")
  wait(5s)
  rename_to(:departments, "Sales", "Trade")
  wait(5s)
  for site in ["Leeds", "York"] { admin.send(Server.organization.remove(:sites, site)) }
  wait(5s)
  admin.send(Server.organization.add(:sites, "Hull"))
}

// What an administrator, or whoever runs the server, does last.
type Upheaval = nothing | new_role | role_and_back | restart

test "whatever others do, each screen that's left open hides itself on time" {
  set_time_limit(5m)
  cores.at_most(1)
  play_with(four_colleagues, () => {
    _ = (ask_about(enrolled("ann"), "Overtime"), invited("ada", :admin))
    id = id_of(adviser("pat"), "Overtime")
    (name, role, address) = each(
      ("ann", Role.employee, "/questions"),
      ("ann", Role.employee, "/questions/new"),
      ("ann", Role.employee, "/questions/1"),
      ("ann", Role.employee, "/profile"),
      ("ann", Role.employee, "/account"),
      ("pat", Role.adviser, "/desk"),
      ("pat", Role.adviser, "/desk/ID"),
      ("ada", Role.admin, "/people"),
      ("ada", Role.admin, "/organization"),
    )

    owner = signed_in(name)
    tab = owner.open_tab(address.replace("ID", id))
    deadline = Clock.now() + 31m
    wait(25m)
    keep_busy(id)
    expect tab.is_visible(css("main"))
    (admin, upheaval) = (signed_in("admin"), each(Upheaval.all))
    if upheaval is :new_role | :role_and_back {
      admin.send(
        Server.people.set_role(
          account_id(admin, name),
          if role is :adviser { :employee } else { :adviser },
        )
      )
      wait(5s)
    }

    if upheaval is :role_and_back {
      admin.send(Server.people.set_role(account_id(admin, name), role))
    }

    if upheaval is :restart {
      kill()
      wait(1m)
      start([])
    }

    wait(deadline - Clock.now())
    expect shows_only_sign_in(tab) and owner.post_call(Server.account.me()).status() == 401
  })
}
