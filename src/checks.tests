// Yes-or-no checks, from the adviser's request to the asker's answer.
import calls { Seen }
import json
import tasks
import server/scenarios { kill, move_clock, start }
import ../share/details { Check, DetailKind }
import ./asking
import ./desk
import ./disclosure { Offer }
import ./helpers {
  Office, agree, asked_by, enrolled, firm, in_legal, move_to, offered, open_office, perth_or_oban,
  play_with, play_with_lists, signed_in, two_years,
}
import ./profile
import ./organization

with scenarios

// The answer, how many would give it, and how many would give the other.
fn Offer.summary(self) -> Text {
  "{@detail.text()} ({@crowd} to {@others else panic("not a check")})"
}

fn expect_blocked(office: Office, offer: Offer, why: Str) {
  expect agree(office.ann, offer) fails e and e.kind is :forbidden and e.message.contains(why)
  office.ann.send(Server.disclosure.decline(1, offer.detail.kind()))
}

test "a check can be shared where the exact site is blocked, whichever the answer is" {
  play_with(firm, () => {
    ann = asked_by("ann")
    ann.share_exact(:department)
    ann.request([:site])
    expect ann.crowd() == 11 and offered(ann.ann, :site).crowd == 3
    expect_blocked(ann, offered(ann.ann, :site), "fewer than five")
    no = ann.checked(perth_or_oban)
    expect no.summary() == "Site: not Perth or Oban (6 to 5)"
    agree(ann.ann, no)
    expect ann.known() == ["Sales", "Site: not Perth or Oban"] and ann.crowd() == 6

    ben = asked_by("ben", "Pension")
    ben.share_exact(:department)
    yes = ben.checked(perth_or_oban)
    expect yes.summary() == "Site: Perth or Oban (5 to 6)"
    agree(ben.ann, yes)
    expect ben.known() == ["Sales", "Site: Perth or Oban"]
  })
}

test "a check that would point to two people is blocked for both answers" {
  play_with(firm, () => {
    (name, summary, why) = each(
      ("lee", "Department: Legal (2 to 17)", "fewer than five people would fit"),
      ("ann", "Department: not Legal (17 to 2)", "would give the other answer"),
    )
    office = asked_by(name)
    offer = office.checked(in_legal)
    expect offer.summary() == summary
    expect agree(office.ann, Offer { ..offer, crowd: 14, others: 5 }) fails e
      and e.message.contains(why)
    expect_blocked(office, offer, why)
    expect office.known().is_empty()
  })
}

test "the exact site may follow a check, but no check follows the exact site or department" {
  play_with(firm, () => {
    fay = asked_by("fay")
    fay.share_exact(:department)
    offer = fay.checked(:site(["Leeds", "York"]))
    expect offer.summary() == "Site: Leeds or York (6 to 0)"
    agree(fay.ann, offer)
    fay.share_exact(:site)
    expect fay.known() == ["Finance", "Site: Leeds or York", "Leeds"] and fay.crowd() == 6
    for check in [perth_or_oban, in_legal] {
      expect fay.check(check) fails e and e.message.contains("already shared")
    }
  })
}

test "a check on service may follow a band, in years or in months" {
  play_with(firm, () => {
    ben = asked_by("ben")
    ben.share_exact(:service)
    expect ben.known() == ["1–2 years"] and ben.crowd() == 11
    (check, text) = each((two_years, "2 years"), (Check.service(:months(24)), "24 months"))
    offer = ben.checked(check)
    expect offer.summary() == "At least {text}, as of March 2027 (5 to 6)"
    agree(ben.ann, offer)
    expect ben.crowd() == 5
    expect ben.request([:service]) fails e and e.message.contains("already shared")
  })
}

test "an answer on service is for the month in which it's shared, and stays so" {
  play_with(firm, () => {
    in_march = asked_by("fay")
    offer = in_march.checked(two_years)
    expect offer.summary() == "Under 2 years, as of March 2027 (6 to 13)"
    is_shared = each(true, false)
    if is_shared { agree(in_march.ann, offer) }

    move_clock(24h * 31)
    fay = Office { ..in_march, ann: signed_in("fay"), pat: signed_in("pat") }
    if is_shared {
      expect fay.crowd() == 6
      _ = enrolled("new", "Finance", year: 2027)
      expect fay.known() == ["Under 2 years, as of March 2027"] and fay.crowd() == 6
    } else {
      expect agree(fay.ann, offer) fails e and e.code == "changed_elsewhere"
      expect offered(fay.ann, :service).summary() == "At least 2 years, as of April 2027 (19 to 0)"
    }
  })
}

test "each answer narrows every later count, for exact details too" {
  play_with(firm, () => {
    ann = asked_by("ann")
    for (check, summary) in [
      (perth_or_oban, "Site: not Perth or Oban (14 to 5)"),
      (Check.site(["Leeds"]), "Site: Leeds (9 to 5)"),
    ] {
      offer = ann.checked(check)
      expect offer.summary() == summary
      agree(ann.ann, offer)
    }

    ann.request([:department])
    expect offered(ann.ann, :department).crowd == 3
    expect_blocked(ann, offered(ann.ann, :department), "fewer than five")
    narrow = ann.checked(:department(["Sales", "Legal"]))
    expect narrow.summary() == "Department: Sales or Legal (3 to 6)"
    expect_blocked(ann, narrow, "fewer than five")
    expect ann.known() == ["Site: not Perth or Oban", "Site: Leeds"]
  })
}

test "nothing is released if the answer, a count or what's released isn't what the asker saw" {
  play_with(firm, () => {
    ann = asked_by("ann")
    ann.share_exact(:department)
    seen = ann.checked(perth_or_oban)
    change = each("others fall to four", "others grow", "crowd falls", "she moves", "she shares")
    match change {
      "others fall to four" => signed_in("oli").send(Server.profile.erase())
      "others grow" => _ = enrolled("new", site: "Oban")
      "crowd falls" => signed_in("yan").send(Server.profile.erase())
      "she moves" => move_to(ann.ann, "Perth")
      else => agree(ann.ann, ann.checked(:service(:months(1))))
    }

    on_desk = ann.pat.send(Server.desk.one(ann.id))
    expect agree(ann.ann, seen) fails e
      and (e.code == "changed_elsewhere"
        or change == "others fall to four" and e.kind is :forbidden)
    expect ann.pat.send(Server.desk.one(ann.id)) == on_desk
  })
}

test "an asker can't choose the answer, or give anything but what's requested" {
  play_with(firm, () => {
    ann = asked_by("ann")
    ann.request([:site])
    exact = offered(ann.ann, :site)
    ann.ann.send(Server.disclosure.decline(1, :site))
    earlier = ann.checked(:site(["Leeds"]))
    ann.ann.send(Server.disclosure.decline(1, :site))
    no = ann.checked(perth_or_oban)
    yes = Offer { ..no, detail: :site_in(["Perth", "Oban"], true), crowd: 5, others: 14 }
    expect agree(ann.ann, yes) fails e and e.code == "changed_elsewhere"
    for stale in [exact, earlier] {
      expect agree(ann.ann, stale) fails e and e.message.contains("for something else")
    }

    ann.ann.send(Server.disclosure.decline(1, :site))
    ann.request([:site])
    expect agree(ann.ann, no) fails e and e.message.contains("for something else")
    expect ann.known().is_empty()
  })
}

test "a check keeps a name that's removed from the list, and outlasts a restart" {
  play_with(firm, () => {
    ben = asked_by("ben")
    ben.check(:site(["Perth", "Oban", "Perth"]))
    signed_in("admin").send(Server.organization.remove(:sites, "Oban"))
    kill()
    start([])
    offer = offered(ben.ann, :site)
    expect offer.summary() == "Site: Perth or Oban (5 to 14)"
    agree(ben.ann, offer)
    kill()
    start([])
    expect ben.known() == ["Site: Perth or Oban"] and ben.crowd() == 5
    expect ben.check(perth_or_oban) fails e and e.message == "“Oban” isn't listed."
    expect ben.pat.send(Server.desk.choices()).sites == ["Leeds", "Perth", "York"]
  })
}

// ## Refusals

// This can send what the types rule out.
fn Office.post_check(self, check: Str, reason: Str = "Why") -> Int {
  var call = @pat.new_call(Server.desk.request_check(@id, two_years, "Why"))
  call.body = json.fill(`{"id": ?, "reason": ?, "check": null}`, @id, reason).replace("null", check)
  call.send().status()
}

test "a check needs listed names or a length in range, and a reason" {
  play_with_lists(() => {
    office = open_office()
    before = office.pat.send(Server.desk.one(office.id))
    for check in [
      `{"site": []}`,
      `{"department": []}`,
      `{"site": ["Leeds", "Hull"]}`,
      `{"site": ["leeds"]}`,
      `{"site": ["Sales"]}`,
      `{"department": ["Leeds"]}`,
      `{"service": {"months": 0}}`,
      `{"service": {"months": 25}}`,
      `{"service": {"years": 0}}`,
      `{"service": {"years": 41}}`,
      `{"service": {"years": 1.5}}`,
    ] {
      expect (check, office.post_check(check)) == (check, 400)
    }

    expect office.post_check(`{"site": ["Leeds"]}`, " ") == 400
    expect office.pat.send(Server.desk.one(office.id)) == before
    for (check, kind) in [
      (`{"site": ["Leeds"]}`, DetailKind.site),
      (`{"department": ["Sales"]}`, DetailKind.department),
      (`{"service": {"months": 1}}`, DetailKind.service),
      (`{"service": {"months": 24}}`, DetailKind.service),
      (`{"service": {"years": 40}}`, DetailKind.service),
    ] {
      expect (check, office.post_check(check)) == (check, 200)
      office.ann.send(Server.disclosure.decline(1, kind))
    }
  })
}

test "each detail has one open request at most, and closing ends the checks" {
  play_with_lists(() => {
    (office, in_leeds) = (open_office(), Check.site(["Leeds"]))
    if each(true, false) { office.check(in_leeds) } else { office.request([:site]) }
    expect office.check(:site(["York"])) fails e and e.message.contains("already been asked")
    expect office.request([:site]) fails e and e.message.contains("already been asked")
    offer = office.checked(two_years)

    office.pat.send(Server.desk.set_closed(office.id, Seen.of(3), true))
    expect office.check(in_leeds) fails e and e.message.contains("closed")
    office.pat.send(Server.desk.set_closed(office.id, Seen.of(4), false))
    expect office.ann.send(Server.asking.one(1)).requests.is_empty()
    expect agree(office.ann, offer) fails e and e.message.contains("no open request")
  })
}

test "a clock that's set back to before the asker started leaves them neither answer" {
  play_with(firm, () => {
    move_clock(24h * 31)
    _ = enrolled("new", year: 2027)
    asked_by("new").check(:service(:months(24)))

    // Six people are under 24 months in March, and thirteen aren't.
    move_clock(-24h)
    offer = offered(signed_in("new"), :service)
    expect (offer.crowd, offer.others) == (6, some(13))
    expect agree(signed_in("new"), offer) fails e and e.message.contains("haven't started yet")
  })
}

// ## At the same time

test "of the requests about one detail that are sent at once, one is saved" {
  play_with_lists(() => {
    office = open_office()
    requests = [
      Server.desk.request_check(office.id, :site(["Leeds"]), "Why"),
      Server.desk.request_check(office.id, :site(["York"]), "Why"),
      Server.desk.request_detail(office.id, :site, "Why"),
    ]

    simulate(only: [], () => {
      statuses = tasks.map_index(3, i => office.pat.post_call(requests[i]).status())
      expect statuses.sorted() == [200, 400, 400]
    })

    expect office.ann.send(Server.asking.one(1)).requests.size == 1
  })
}

test "of two answers that are only safe apart, and are sent at once, one is released" {
  play_with(firm, () => {
    ann = asked_by("ann")
    offers = [ann.checked(:site(["Leeds"])), ann.checked(two_years)]
    simulate(only: [], () => {
      statuses = tasks.map_index(
        2,
        i => ann.ann.post_call(Server.disclosure.share(1, Seen.of(offers[i]))).status(),
      )
      expect statuses.sorted() == [200, 403]
    })

    expect ann.known().size == 1
  })
}

test "an answer that's sent as a colleague leaves is released whole, or refused" {
  play_with(firm, () => {
    (ann, oli) = (asked_by("ann"), signed_in("oli"))
    call = Server.disclosure.share(1, Seen.of(ann.checked(perth_or_oban)))
    simulate(only: [], () => {
      (reply, _) = tasks.all(() => ann.ann.post_call(call), () => oli.send(Server.profile.erase()))
      on_desk = ann.pat.send(Server.desk.one(ann.id))
      expect (reply.status(), ann.known().size, on_desk.requested.size) is (200, 1, 0) | (403, 0, 1)
    })
  })
}
