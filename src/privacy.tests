// Most of these play a scene twice, changing only a secret. They fail if any route, including one
// that's added later, then sends an outsider something different.
import calls { Seen }
import server/scenarios { Call, Reply, TestClient, anonymous, checkpoint }
import server/two_worlds
import ../share/conversations { Subject }
import ./asking { NewQuestion }
import ./desk { Handler }
import ./disclosure
import ./helpers {
  Inquiry, adviser, agree, ann_asks_among_eight, ask_about, enrolled, four_colleagues, id_of,
  invited, offered, opened_on, play_with, play_with_lists, profile_change, set_profile, signed_in,
  try_to_answer, try_to_rename,
}
import ./organization
import ./people
import ./profile

with scenarios

// The test can't make up calls whose arguments have to agree with what's saved.
fn take_and_close(pat: TestClient, id: Str) {
  seen = pat.send(Server.desk.one(id))
  pat.send(Server.desk.set_taken(id, Seen.of(seen.handler), true))
  pat.send(Server.desk.set_closed(id, Seen.of(Int(seen.conversation.lines.size)), true))
}

test "the office can't tell who asked a question, or whether two share an author" {
  set_time_limit(5m)
  two_worlds.run(
    scene => play_with(four_colleagues, scene),
    worlds => {
      (ann, bo, pat) = (enrolled("ann"), enrolled("bo", "Finance", "York", 2010), adviser("pat"))
      _ = ask_about(ann, "Overtime")
      call = Server.asking.ask(NewQuestion { topic: :pay, subject: "Pension", message: "When?" })
      _ = worlds.secretly_either(
        owner: ann,
        outsiders: [copy pat, signed_in("admin"), anonymous()],
        () => ann.post_call(call),
        () => bo.post_call(call),
      )
      take_and_close(pat, id_of(pat, "Pension"))
      try_to_answer(pat, 403)
      try_to_answer(signed_in("admin"), 403)
      try_to_answer(anonymous(), 401)
    },
  )
}

// Takes a new question through all that an asker can do, and returns the last reply.
fn converse(asker: TestClient, replier: TestClient, subject: Subject) -> Reply {
  (number, id) = (ask_about(asker, subject), id_of(replier, subject))
  inquiry = Inquiry { asker: asker, adviser: replier, id }
  inquiry.check(:site(["Leeds", "York"]))
  agree(asker, offered(asker, :site, number), number)
  inquiry.request([:site, :service, :department])
  asker.send(Server.asking.mark_read(number, 6))
  agree(asker, offered(asker, :site, number), number)
  agree(asker, offered(asker, :service, number), number)
  asker.send(Server.disclosure.decline(number, :department))
  asker.send(Server.asking.write(number, "I'd rather not say."))
  asker.send(Server.asking.set_closed(number, Seen.of(10), true))
  reopened = asker.post_call(Server.asking.set_closed(number, Seen.of(11), false))
  expect reopened.status() == 200
  reopened
}

test "the office can't tell who shared, declined, followed up, closed or reopened" {
  set_time_limit(5m)
  two_worlds.run(play_with_lists, worlds => {
    // Ivy has Ann's site and band, but another department and start, and no earlier question.
    (inquiry, ivy, raj) =
      (ann_asks_among_eight(), enrolled("ivy", "Finance", year: 2022), adviser("raj"))
    _ = worlds.secretly_either(
      owner: inquiry.asker,
      outsiders: [copy inquiry.adviser, signed_in("admin")],
      () => converse(inquiry.asker, raj, "Pension"),
      () => converse(ivy, raj, "Pension"),
    )
    take_and_close(inquiry.adviser, id_of(inquiry.adviser, "Pension"))
  })
}

test "the office can't tell what's in a profile, or a blocked detail from one that's declined" {
  set_time_limit(5m)
  two_worlds.run(play_with_lists, worlds => {
    inquiry = ann_asks_among_eight()
    _ = worlds.secretly_either(
      owner: inquiry.asker,
      outsiders: [copy inquiry.adviser, signed_in("admin")],
      () => inquiry.asker.post_call(
        profile_change(inquiry.asker, "Sales", "Leeds", 2023, month: 1)
      ),
      () => inquiry.asker.post_call(
        profile_change(inquiry.asker, "Finance", "Leeds", 2026, month: 1)
      ),
    )

    // Her length of service fits six people in the first world, and only her in the second.
    inquiry.request([:site, :service])
    inquiry.share(:site)
    inquiry.decline(:service)
    take_and_close(inquiry.adviser, inquiry.id)
    for outsider in [copy inquiry.adviser, signed_in("admin")] { try_to_rename(outsider) }
  })
}

test "the office can't tell a check's answer, or whether it's blocked, unless it's shared" {
  set_time_limit(5m)
  secret = each("her answer", "the other crowd")
  two_worlds.run(play_with_lists, worlds => {
    (inquiry, ivy) = (ann_asks_among_eight(), enrolled("ivy"))
    _ = enrolled("jo", "Finance", "York")

    // Six are in Sales and four aren't, which blocks Ann. If she or Ivy moves, it's five and five.
    mover = if secret == "her answer" { copy inquiry.asker } else { ivy }
    _ = worlds.secretly_either(
      owner: mover,
      outsiders: [copy inquiry.adviser, signed_in("admin")],
      () => mover.post_call(profile_change(mover, "Sales", "Leeds", 2023, month: 1)),
      () => mover.post_call(profile_change(mover, "Finance", "Leeds", 2023, month: 1)),
    )

    inquiry.check(:department(["Sales"]))
    inquiry.decline(:department)
    inquiry.check(:department(["Sales"]))
    agree(inquiry.asker, inquiry.checked(:site(["Leeds", "York"])))
    take_and_close(inquiry.adviser, inquiry.id)
    for outsider in [copy inquiry.adviser, signed_in("admin")] { try_to_rename(outsider) }
  })
}

test "renaming doesn't tell the office who has a name, or whether anyone kept a removed one" {
  set_time_limit(5m)
  two_worlds.run(play_with_lists, worlds => {
    (inquiry, admin) = (ann_asks_among_eight(), signed_in("admin"))
    admin.send(Server.organization.add(:departments, "Legal"))
    _ = worlds.secretly_either(
      owner: inquiry.asker,
      outsiders: [copy inquiry.adviser, copy admin],
      () => inquiry.asker.post_call(
        profile_change(inquiry.asker, "Sales", "Leeds", 2023, month: 1)
      ),
      () => inquiry.asker.post_call(
        profile_change(inquiry.asker, "Legal", "Leeds", 2023, month: 1)
      ),
    )

    inquiry.check(:department(["Sales", "Legal"]))
    admin.send(Server.organization.remove(:departments, "Legal"))
    sales = opened_on(admin, :departments, "Sales")
    admin.send(Server.organization.rename(:departments, sales, "Legal"))
    inquiry.share_exact(:site)
    take_and_close(inquiry.adviser, inquiry.id)
    for outsider in [copy inquiry.adviser, copy admin] { try_to_answer(outsider, 403) }
  })
}

test "the office can't tell whether someone has enrolled" {
  set_time_limit(5m)
  two_worlds.run(
    scene => play_with(four_colleagues, scene),
    worlds => {
      ((ann, ann_id), admin) = (invited("ann"), signed_in("admin"))
      outsiders = [adviser("pat"), copy admin]
      _ = worlds.secretly(
        owner: ann,
        outsiders: outsiders,
        () => ann.post_call(profile_change(ann, "Sales", "Leeds", 2023, month: 1)),
      )
      _ = admin.post_call(Server.people.withdraw(ann_id))
      _ = admin.post_call(Server.people.invite("ann", "ann@example.com", :adviser))
      _ = admin.post_call(Server.people.invite_employees(["ann@example.com"]))
      for outsider in outsiders {
        try_to_answer(outsider, 403)
        _ = outsider.post_call(Server.desk.request_check("0000-0000", :site(["Leeds"]), "Why"))
      }
    },
  )
}

test "the office can't tell whether a reply has been read" {
  set_time_limit(5m)
  two_worlds.run(
    scene => play_with(four_colleagues, scene),
    worlds => {
      (ann, pat) = (enrolled("ann"), adviser("pat"))
      (number, id) = (ask_about(ann, "Overtime"), id_of(pat, "Overtime"))
      pat.send(Server.desk.reply(id, "It's paid monthly."))
      for seen in [2, 3] {
        pat.send(Server.desk.set_closed(id, Seen.of(seen), seen == 2))
      }

      _ = worlds.secretly(
        owner: ann,
        outsiders: [copy pat],
        () => ann.post_call(Server.asking.mark_read(number, 4)),
      )
      pat.send(Server.desk.set_taken(id, Seen.of(Handler.me), false))
      try_to_answer(pat, 403)
    },
  )
}

test "an employee can't tell that a colleague has asked anything" {
  set_time_limit(5m)
  two_worlds.run(play_with_lists, worlds => {
    (inquiry, bo) = (ann_asks_among_eight(), signed_in("bo"))
    _ = worlds.secretly(
      owner: bo,
      outsiders: [copy inquiry.asker],
      () => converse(bo, inquiry.adviser, "Bonus"),
    )
    _ = converse(inquiry.asker, inquiry.adviser, "Pension")
    set_profile(inquiry.asker, "Sales", "York", 2023)
  })
}

test "only advisers can tell that there's a desk note" {
  set_time_limit(5m)
  two_worlds.run(play_with_lists, worlds => {
    inquiry = ann_asks_among_eight()
    _ = worlds.secretly(
      owner: inquiry.adviser,
      outsiders: [copy inquiry.asker, signed_in("admin")],
      () => inquiry.adviser.post_call(Server.desk.add_note(inquiry.id, "Ask payroll.")),
    )
    inquiry.request([:site])
    inquiry.share(:site)
    inquiry.asker.send(Server.asking.set_closed(1, Seen.of(3), true))
    for outsider in [copy inquiry.asker, signed_in("admin")] {
      expect outsider.post_call(Server.desk.set_taken(inquiry.id, Seen.of(Handler.me), false))
          .status()
        == 403
    }

    set_profile(inquiry.asker, "Sales", "York", 2023)
    for outsider in [copy inquiry.asker, signed_in("admin")] { try_to_rename(outsider) }
  })
}

test "an employee's questions leave nothing in the log, and nobody is mailed about them" {
  play_with_lists(() => {
    (inquiry, joining) = (ann_asks_among_eight(), checkpoint())
    (ivy, ivy_id) = invited("ivy")
    scenarios.wait(5m)

    // Joining is logged and mailed, which shows that the searches below can find something.
    expect joining.places_reached(ivy_id).has(:log)
      and not joining.outgoing_calls("MAIL").is_empty()

    since = checkpoint()
    set_profile(ivy, "Finance", "Leeds", 2023)
    _ = converse(ivy, inquiry.adviser, "Pension")
    id = id_of(inquiry.adviser, "Pension")
    inquiry.adviser.send(Server.desk.reply(id, "It vests in June."))
    inquiry.adviser.send(Server.desk.add_note(id, "Ask payroll."))
    expect ivy.send(Server.asking.mine())[0].has_news
    ivy.send(Server.asking.mark_read(1, ivy.send(Server.asking.one(1)).conversation.lines.size))

    // A call that fails is the likeliest to be logged.
    inquiry.adviser.send(Server.desk.request_detail(id, :department, "It varies."))
    expect agree(ivy, offered(ivy, :department)) fails e and e.message.contains("fewer than five")
    ivy.send(Server.disclosure.decline(1, :department))
    inquiry.adviser.send(Server.desk.request_check(id, :department(["Finance"]), "It varies."))
    expect agree(ivy, offered(ivy, :department)) fails e and e.message.contains("fewer than five")
    expect ivy.post("/_calls/asking/write", `{"number":1,"message":" "}`).status() == 400
    scenarios.set_disk_fault(:full)
    expect ivy.post_call(Server.asking.write(1, "I'd rather not say.")).status() == 507
    scenarios.set_disk_fault(:ok)
    scenarios.wait(1m)
    take_and_close(inquiry.adviser, id)
    expect ivy.send(Server.asking.write(1, "I'd rather not say.")) fails e and e.kind is :invalid
    ivy.send(Server.profile.erase())
    scenarios.wait(5m)

    // Her name is also the start of her address.
    who: [Str] = [ivy_id, "ivy", "Finance", "Leeds"]
    what: [Str] = [id, "Pension", "How does it work", "rather not", "It vests", "payroll"]
    expect (who + what).filter(text => not since.places_reached(text).is_empty()) == []
    expect since.output().is_empty() and since.outgoing_calls("MAIL").is_empty()
  })
}

test "the log doesn't name an employee who writes after their sign-in has ended" {
  play_with_lists(() => {
    (ivy, ivy_id) = invited("ivy")
    scenarios.wait(5m)

    since = checkpoint()
    scenarios.wait(25m)
    expect ivy.post_call(Server.asking.write(1, "Hello")).status() == 401
    scenarios.wait(5m)
    expect since.places_reached(ivy_id) == []
  })
}

// What can go wrong with a request before the app's own code sees it.
table Mishap    | status: Int {
  too_large     | 413
  other_account | 412
  other_site    | 403
  not_json      | 400
  out_of_date   | 400
}

fn Mishap.spoil(self, edit call: Call) {
  match self {
    :too_large => call.body += " ".repeat(2_000_000)
    :other_account => call.headers.push(("stet-owner", "someone-else"))
    :other_site => call.headers.push(("sec-fetch-site", "cross-site"))
    :not_json => call.body += "]"
    :out_of_date => call.path += "?stet-names=123456"
  }
}

test "the log doesn't name an employee whose request is turned away" {
  play_with_lists(() => {
    (ivy, ivy_id) = invited("ivy")
    scenarios.wait(5m)

    (since, mishap) = (checkpoint(), each(Mishap.all))
    new = NewQuestion { topic: :pay, subject: "Pension", message: "When?" }
    offer = disclosure.Offer { detail: :site("Leeds"), released: [], crowd: 5 }
    var requests = [
      ivy.new_call(Server.asking.ask(new)),
      ivy.new_call(Server.asking.write(1, "Hello")),
      ivy.new_call(Server.asking.set_closed(1, Seen.of(1), true)),
      ivy.new_call(Server.asking.mark_read(1, 1)),
      ivy.new_call(Server.disclosure.share(1, Seen.of(offer))),
      ivy.new_call(Server.disclosure.decline(1, :site)),
      ivy.new_call(Server.profile.erase()),
    ]

    for edit request in requests {
      mishap.spoil(edit request)
      expect request.send().status() == mishap.status
    }

    scenarios.wait(5m)
    expect since.places_reached(ivy_id) == []
  })
}
