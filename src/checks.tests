// Yes-or-no checks, from the adviser's request to the asker's answer.
import calls { Seen }
import json
import tasks
import server/scenarios { kill, move_clock, start }
import ../share/details { Check, DetailKind }
import ./asking
import ./desk
import ./disclosure { Offer }
import ./helpers {
  Inquiry, agree, ann_asks_among_eight, asked_by, enrolled, firm, in_legal, move_to, offered,
  perth_or_oban, play_with, play_with_lists, signed_in, two_years,
}
import ./profile
import ./organization

with scenarios

// The answer, how many would give it, and how many would give the other.
fn Offer.summary(self) -> Text {
  "{@detail.text()} ({@crowd} to {@others else panic("not a check")})"
}

fn expect_blocked(inquiry: Inquiry, offer: Offer, why: Str) {
  expect agree(inquiry.asker, offer) fails e and e.kind is :forbidden and e.message.contains(why)
  inquiry.decline(offer.detail.kind())
}

test "a check can be shared where the exact site is blocked, whichever the answer is" {
  play_with(firm, () => {
    anns = asked_by("ann")
    anns.share_exact(:department)
    anns.request([:site])
    expect anns.crowd() == 11 and offered(anns.asker, :site).crowd == 3
    expect_blocked(anns, offered(anns.asker, :site), "fewer than five")
    no = anns.checked(perth_or_oban)
    expect no.summary() == "Site: not Perth or Oban (6 to 5)"
    agree(anns.asker, no)
    expect anns.known() == ["Sales", "Site: not Perth or Oban"] and anns.crowd() == 6

    bens = asked_by("ben", "Pension")
    bens.share_exact(:department)
    yes = bens.checked(perth_or_oban)
    expect yes.summary() == "Site: Perth or Oban (5 to 6)"
    agree(bens.asker, yes)
    expect bens.known() == ["Sales", "Site: Perth or Oban"]
  })
}

test "a check that would point to two people is blocked for both answers" {
  play_with(firm, () => {
    (name, summary, why) = each(
      ("lee", "Department: Legal (2 to 17)", "fewer than five people would fit"),
      ("ann", "Department: not Legal (17 to 2)", "would give the other answer"),
    )
    inquiry = asked_by(name)
    offer = inquiry.checked(in_legal)
    expect offer.summary() == summary
    expect agree(inquiry.asker, Offer { ..offer, crowd: 14, others: 5 }) fails e
      and e.message.contains(why)
    expect_blocked(inquiry, offer, why)
    expect inquiry.known().is_empty()
  })
}

test "the exact site may follow a check, but no check follows the exact site or department" {
  play_with(firm, () => {
    inquiry = asked_by("fay")
    inquiry.share_exact(:department)
    offer = inquiry.checked(:site(["Leeds", "York"]))
    expect offer.summary() == "Site: Leeds or York (6 to 0)"
    agree(inquiry.asker, offer)
    inquiry.share_exact(:site)
    expect inquiry.known() == ["Finance", "Site: Leeds or York", "Leeds"] and inquiry.crowd() == 6
    for check in [perth_or_oban, in_legal] {
      expect inquiry.check(check) fails e and e.message.contains("already shared")
    }
  })
}

test "a check on service may follow a band, in years or in months" {
  play_with(firm, () => {
    inquiry = asked_by("ben")
    inquiry.share_exact(:service)
    expect inquiry.known() == ["1–2 years"] and inquiry.crowd() == 11
    (check, text) = each((two_years, "2 years"), (Check.service(:months(24)), "24 months"))
    offer = inquiry.checked(check)
    expect offer.summary() == "At least {text}, as of March 2027 (5 to 6)"
    agree(inquiry.asker, offer)
    expect inquiry.crowd() == 5
    expect inquiry.request([:service]) fails e and e.message.contains("already shared")
  })
}

test "an answer on service is for the month in which it's shared, and stays so" {
  play_with(firm, () => {
    in_march = asked_by("fay")
    offer = in_march.checked(two_years)
    expect offer.summary() == "Under 2 years, as of March 2027 (6 to 13)"
    is_shared = each(true, false)
    if is_shared { agree(in_march.asker, offer) }

    move_clock(24h * 31)
    inquiry = Inquiry { ..in_march, asker: signed_in("fay"), adviser: signed_in("pat") }
    if is_shared {
      expect inquiry.crowd() == 6
      _ = enrolled("new", "Finance", year: 2027)
      expect inquiry.known() == ["Under 2 years, as of March 2027"] and inquiry.crowd() == 6
    } else {
      expect agree(inquiry.asker, offer) fails e and e.code == "changed_elsewhere"
      expect offered(inquiry.asker, :service).summary()
        == "At least 2 years, as of April 2027 (19 to 0)"
    }
  })
}

test "each answer narrows every later count, for exact details too" {
  play_with(firm, () => {
    inquiry = asked_by("ann")
    for (check, summary) in [
      (perth_or_oban, "Site: not Perth or Oban (14 to 5)"),
      (Check.site(["Leeds"]), "Site: Leeds (9 to 5)"),
    ] {
      offer = inquiry.checked(check)
      expect offer.summary() == summary
      agree(inquiry.asker, offer)
    }

    inquiry.request([:department])
    expect offered(inquiry.asker, :department).crowd == 3
    expect_blocked(inquiry, offered(inquiry.asker, :department), "fewer than five")
    narrow = inquiry.checked(:department(["Sales", "Legal"]))
    expect narrow.summary() == "Department: Sales or Legal (3 to 6)"
    expect_blocked(inquiry, narrow, "fewer than five")
    expect inquiry.known() == ["Site: not Perth or Oban", "Site: Leeds"]
  })
}

test "nothing is released if the answer, a count or what's released isn't what the asker saw" {
  play_with(firm, () => {
    inquiry = asked_by("ann")
    inquiry.share_exact(:department)
    seen = inquiry.checked(perth_or_oban)
    change = each("others fall to four", "others grow", "crowd falls", "she moves", "she shares")
    match change {
      "others fall to four" => signed_in("oli").send(Server.profile.erase())
      "others grow" => _ = enrolled("new", site: "Oban")
      "crowd falls" => signed_in("yan").send(Server.profile.erase())
      "she moves" => move_to(inquiry.asker, "Perth")
      else => agree(inquiry.asker, inquiry.checked(:service(:months(1))))
    }

    on_desk = inquiry.adviser.send(Server.desk.one(inquiry.id))
    expect agree(inquiry.asker, seen) fails e
      and (e.code == "changed_elsewhere"
        or change == "others fall to four" and e.kind is :forbidden)
    expect inquiry.adviser.send(Server.desk.one(inquiry.id)) == on_desk
  })
}

test "an asker can't choose the answer, or give anything but what's requested" {
  play_with(firm, () => {
    inquiry = asked_by("ann")
    inquiry.request([:site])
    exact = offered(inquiry.asker, :site)
    inquiry.decline(:site)
    earlier = inquiry.checked(:site(["Leeds"]))
    inquiry.decline(:site)
    no = inquiry.checked(perth_or_oban)
    yes = Offer { ..no, detail: :site_in(["Perth", "Oban"], true), crowd: 5, others: 14 }
    expect agree(inquiry.asker, yes) fails e and e.code == "changed_elsewhere"
    for stale in [exact, earlier] {
      expect agree(inquiry.asker, stale) fails e and e.message.contains("for something else")
    }

    inquiry.decline(:site)
    inquiry.request([:site])
    expect agree(inquiry.asker, no) fails e and e.message.contains("for something else")
    expect inquiry.known().is_empty()
  })
}

test "a check keeps a name that's removed from the list, and outlasts a restart" {
  play_with(firm, () => {
    inquiry = asked_by("ben")
    inquiry.check(:site(["Perth", "Oban", "Perth"]))
    signed_in("admin").send(Server.organization.remove(:sites, "Oban"))
    kill()
    start([])
    offer = offered(inquiry.asker, :site)
    expect offer.summary() == "Site: Perth or Oban (5 to 14)"
    agree(inquiry.asker, offer)
    kill()
    start([])
    expect inquiry.known() == ["Site: Perth or Oban"] and inquiry.crowd() == 5
    expect inquiry.check(perth_or_oban) fails e and e.message == "“Oban” isn't listed."
    expect inquiry.adviser.send(Server.desk.choices()).sites == ["Leeds", "Perth", "York"]
  })
}

// ## Refusals

// This can send what the types rule out.
fn Inquiry.post_check(self, check: Str, reason: Str = "Why") -> Int {
  var call = @adviser.new_call(Server.desk.request_check(@id, two_years, "Why"))
  call.body = json.fill(`{"id": ?, "reason": ?, "check": null}`, @id, reason).replace("null", check)
  call.send().status()
}

test "a check needs listed names or a length in range, and a reason" {
  play_with_lists(() => {
    inquiry = ann_asks_among_eight()
    before = inquiry.adviser.send(Server.desk.one(inquiry.id))
    for check in [
      `{"site": []}`,
      `{"department": []}`,
      `{"site": ["Leeds", "Hull"]}`,
      `{"site": ["leeds"]}`,
      `{"site": ["Sales"]}`,
      `{"department": ["Leeds"]}`,
      `{"service": {"months": 0}}`,
      `{"service": {"months": 25}}`,
      `{"service": {"years": 0}}`,
      `{"service": {"years": 41}}`,
      `{"service": {"years": 1.5}}`,
    ] {
      expect (check, inquiry.post_check(check)) == (check, 400)
    }

    expect inquiry.post_check(`{"site": ["Leeds"]}`, " ") == 400
    expect inquiry.adviser.send(Server.desk.one(inquiry.id)) == before
    for (check, kind) in [
      (`{"site": ["Leeds"]}`, DetailKind.site),
      (`{"department": ["Sales"]}`, DetailKind.department),
      (`{"service": {"months": 1}}`, DetailKind.service),
      (`{"service": {"months": 24}}`, DetailKind.service),
      (`{"service": {"years": 40}}`, DetailKind.service),
    ] {
      expect (check, inquiry.post_check(check)) == (check, 200)
      inquiry.decline(kind)
    }
  })
}

test "each detail has one open request at most, and closing ends the checks" {
  play_with_lists(() => {
    (inquiry, in_leeds) = (ann_asks_among_eight(), Check.site(["Leeds"]))
    if each(true, false) { inquiry.check(in_leeds) } else { inquiry.request([:site]) }
    expect inquiry.check(:site(["York"])) fails e and e.message.contains("already been asked")
    expect inquiry.request([:site]) fails e and e.message.contains("already been asked")
    offer = inquiry.checked(two_years)

    inquiry.adviser.send(Server.desk.set_closed(inquiry.id, Seen.of(3), true))
    expect inquiry.check(in_leeds) fails e and e.message.contains("closed")
    inquiry.adviser.send(Server.desk.set_closed(inquiry.id, Seen.of(4), false))
    expect inquiry.asker.send(Server.asking.one(1)).requests.is_empty()
    expect agree(inquiry.asker, offer) fails e and e.message.contains("no open request")
  })
}

test "a clock that's set back to before the asker started leaves them neither answer" {
  play_with(firm, () => {
    move_clock(24h * 31)
    _ = enrolled("new", year: 2027)
    asked_by("new").check(:service(:months(24)))

    // Six people are under 24 months in March, and thirteen aren't.
    move_clock(-24h)
    offer = offered(signed_in("new"), :service)
    expect (offer.crowd, offer.others) == (6, some(13))
    expect agree(signed_in("new"), offer) fails e and e.message.contains("haven't started yet")
  })
}

// ## At the same time

test "of the requests about one detail that are sent at once, one is saved" {
  play_with_lists(() => {
    inquiry = ann_asks_among_eight()
    requests = [
      Server.desk.request_check(inquiry.id, :site(["Leeds"]), "Why"),
      Server.desk.request_check(inquiry.id, :site(["York"]), "Why"),
      Server.desk.request_detail(inquiry.id, :site, "Why"),
    ]

    simulate(only: [], () => {
      statuses = tasks.map_index(3, i => inquiry.adviser.post_call(requests[i]).status())
      expect statuses.sorted() == [200, 400, 400]
    })

    expect inquiry.asker.send(Server.asking.one(1)).requests.size == 1
  })
}

test "of two answers that are only safe apart, and are sent at once, one is released" {
  play_with(firm, () => {
    inquiry = asked_by("ann")
    offers = [inquiry.checked(:site(["Leeds"])), inquiry.checked(two_years)]
    simulate(only: [], () => {
      statuses = tasks.map_index(
        2,
        i => inquiry.asker.post_call(Server.disclosure.share(1, Seen.of(offers[i]))).status(),
      )
      expect statuses.sorted() == [200, 403]
    })

    expect inquiry.known().size == 1
  })
}

test "an answer that's sent as a colleague leaves is released whole, or refused" {
  play_with(firm, () => {
    (inquiry, oli) = (asked_by("ann"), signed_in("oli"))
    call = Server.disclosure.share(1, Seen.of(inquiry.checked(perth_or_oban)))
    simulate(only: [], () => {
      (reply, _) =
        tasks.all(() => inquiry.asker.post_call(call), () => oli.send(Server.profile.erase()))
      on_desk = inquiry.adviser.send(Server.desk.one(inquiry.id))
      expect (reply.status(), inquiry.known().size, on_desk.requested.size) is (200, 1, 0)
        | (403, 0, 1)
    })
  })
}
