import tasks
import server/scenarios { kill, move_clock, start, wait }
import ./desk
import ./helpers {
  Inquiry, adviser, agree, ann_asks_among_eight, ask_about, enrolled, id_of, inquire, offered,
  play_with_lists, set_profile, signed_in,
}
import ./profile

with scenarios

test "five people are enough, and four aren't, counting all that's been released" {
  play_with_lists(() => {
    inquiry = ann_asks_among_eight()
    ann = inquiry.asker
    inquiry.request(DetailKind.all)
    expect DetailKind.all.map(kind => offered(ann, kind).crowd) == [5, 6, 7]
    agree(ann, offered(ann, :department))
    kill()
    start([])
    expect offered(ann, :site).crowd == 4
    expect agree(ann, offered(ann, :site)) fails e and e.message.contains("fewer than five")
    agree(ann, offered(ann, :service))
    expect inquiry.known() == ["Sales", "3–5 years"]
  })
}

test "what's released on one question doesn't count against another" {
  play_with_lists(() => {
    inquiry = ann_asks_among_eight()
    inquiry.request([:department])
    inquiry.share(:department)
    number = ask_about(inquiry.asker, "Pension")
    second = Inquiry { ..inquiry, id: id_of(inquiry.adviser, "Pension") }
    second.request([:site])
    agree(inquiry.asker, offered(inquiry.asker, :site, number), number)
    expect inquiry.known() == ["Sales"] and second.known() == ["Leeds"]
  })
}

test "of two details that are only safe apart, and are sent at once, one is released" {
  play_with_lists(() => {
    inquiry = ann_asks_among_eight()
    inquiry.request([:department, :site])
    offers = [offered(inquiry.asker, :department), offered(inquiry.asker, :site)]
    simulate(only: [], () => {
      _ = tasks.map_index(
        2,
        i => inquiry.asker.post_call(Server.disclosure.share(1, Seen.of(offers[i]))),
      )
    })

    expect inquiry.known().size == 1
  })
}

test "an offer that's forged or out of date releases nothing" {
  play_with_lists(() => {
    inquiry = ann_asks_among_eight()
    ann = inquiry.asker
    expect agree(ann, Offer { detail: :site("Leeds"), released: [], crowd: 6 }) fails e
      and e.message.contains("no open request")

    inquiry.request([:department, :site])
    (department, site) = (offered(ann, :department), offered(ann, :site))
    expect agree(ann, Offer { ..site, detail: :site("York") }) fails e
      and e.code == "changed_elsewhere"
    signed_in("bo").send(Server.profile.erase())
    expect agree(ann, department) fails e and e.message.contains("fewer than five")
    expect agree(ann, site) fails e and e.code == "changed_elsewhere"
    ann.send(Server.profile.erase())
    expect agree(ann, site) fails e and e.message.contains("profile first")
    expect inquiry.known().is_empty()
  })
}

test "a released detail stays as it was when the asker moves, and still narrows the crowd" {
  play_with_lists(() => {
    inquiry = ann_asks_among_eight()
    inquiry.request([:site, :department])
    inquiry.share(:site)
    set_profile(inquiry.asker, "Sales", "York", 2023)
    expect inquiry.known() == ["Leeds"] and offered(inquiry.asker, :department).crowd == 3
  })
}

test "someone who reaches a band after it was released doesn't add to its crowd" {
  play_with_lists(() => {
    inquiry = ann_asks_among_eight()
    set_profile(signed_in("bo"), "Sales", "Leeds", 2024)
    inquiry.request([:service, :department])
    inquiry.share(:service)
    wait(24h * 31)
    expect offered(signed_in("ann"), :department).crowd == 4
  })
}

test "a request ends when it's answered or the question is closed, and is never made twice at once" {
  play_with_lists(() => {
    inquiry = ann_asks_among_eight()
    inquiry.request([:site])
    site = offered(inquiry.asker, :site)
    expect inquiry.request([:site]) fails e and e.message.contains("already been asked")
    if each(true, false) {
      inquiry.decline(:site)
    } else {
      inquiry.adviser.send(Server.desk.set_closed(inquiry.id, Seen.of(2), true))
      inquiry.adviser.send(Server.desk.set_closed(inquiry.id, Seen.of(3), false))
    }

    expect agree(inquiry.asker, site) fails e and e.message.contains("no open request")
    expect inquiry.decline(:site) fails e and e.kind is :invalid
    inquiry.request([:site])
    agree(inquiry.asker, site)
    expect inquiry.request([:site]) fails e and e.message.contains("already shared")
  })
}

test "a clock that's set back doesn't give away the month that the asker started in" {
  play_with_lists(() => {
    move_clock(24h * 31)  // It's now April 1, and these five have just started.
    newcomers = ["ann", "bo", "cy", "di", "ed"].map(name => enrolled(name, year: 2027))
    for name in ["flo", "gus", "hal", "ivy", "jo"] { _ = enrolled(name, year: 2026) }
    inquiry = inquire(newcomers[0], adviser("pat"))
    inquiry.request([:service])

    move_clock(-24h)  // This ends the sign-ins, which now seem to begin tomorrow.
    in_march = offered(signed_in("ann"), :service)
    expect in_march.detail == :service(:under_one, YearMonth { year: 2027, month: 3 })
    expect agree(signed_in("ann"), in_march) fails e and e.message.contains("haven't started yet")
    move_clock(24h)
    next_day = Inquiry { ..inquiry, asker: signed_in("ann"), adviser: signed_in("pat") }
    next_day.share(:service)
    expect next_day.known() == ["Under 1 year"]
  })
}
