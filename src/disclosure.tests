import tasks
import server/scenarios { kill, move_clock, start, wait }
import ./desk
import ./helpers {
  Office, adviser, agree, ask_about, enrolled, id_of, offered, open_office, play_with_lists,
  set_profile, signed_in,
}
import ./profile

with scenarios

test "five people are enough, and four aren't, counting all that's been released" {
  play_with_lists(() => {
    office = open_office()
    ann = office.ann
    office.request(DetailKind.all)
    expect DetailKind.all.map(kind => offered(ann, kind).crowd) == [5, 6, 7]
    agree(ann, offered(ann, :department))
    kill()
    start([])
    expect offered(ann, :site).crowd == 4
    expect agree(ann, offered(ann, :site)) fails e and e.message.contains("fewer than five")
    agree(ann, offered(ann, :service))
    expect office.known() == ["Sales", "3–5 years"]
  })
}

test "what's released on one question doesn't count against another" {
  play_with_lists(() => {
    office = open_office()
    office.request([:department])
    agree(office.ann, offered(office.ann, :department))
    number = ask_about(office.ann, "Pension")
    second = Office { ..office, id: id_of(office.pat, "Pension") }
    second.request([:site])
    agree(office.ann, offered(office.ann, :site, number), number)
    expect office.known() == ["Sales"] and second.known() == ["Leeds"]
  })
}

test "of two details that are only safe apart, and are sent at once, one is released" {
  play_with_lists(() => {
    office = open_office()
    office.request([:department, :site])
    offers = [offered(office.ann, :department), offered(office.ann, :site)]
    simulate(only: [], () => {
      _ = tasks.map_index(
        2,
        i => office.ann.post_call(Server.disclosure.share(1, Seen.of(offers[i]))),
      )
    })

    expect office.known().size == 1
  })
}

test "an offer that's forged or out of date releases nothing" {
  play_with_lists(() => {
    office = open_office()
    ann = office.ann
    expect agree(ann, Offer { detail: :site("Leeds"), released: [], crowd: 6 }) fails e
      and e.message.contains("no open request")

    office.request([:department, :site])
    (department, site) = (offered(ann, :department), offered(ann, :site))
    expect agree(ann, Offer { ..site, detail: :site("York") }) fails e
      and e.code == "changed_elsewhere"
    signed_in("bo").send(Server.profile.erase())
    expect agree(ann, department) fails e and e.message.contains("fewer than five")
    expect agree(ann, site) fails e and e.code == "changed_elsewhere"
    ann.send(Server.profile.erase())
    expect agree(ann, site) fails e and e.message.contains("profile first")
    expect office.known().is_empty()
  })
}

test "a released detail stays as it was when the asker moves, and still narrows the crowd" {
  play_with_lists(() => {
    office = open_office()
    office.request([:site, :department])
    agree(office.ann, offered(office.ann, :site))
    set_profile(office.ann, "Sales", "York", 2023)
    expect office.known() == ["Leeds"] and offered(office.ann, :department).crowd == 3
  })
}

test "someone who reaches a band after it was released doesn't add to its crowd" {
  play_with_lists(() => {
    office = open_office()
    set_profile(signed_in("bo"), "Sales", "Leeds", 2024)
    office.request([:service, :department])
    agree(office.ann, offered(office.ann, :service))
    wait(24h * 31)
    expect offered(signed_in("ann"), :department).crowd == 4
  })
}

test "a request ends when it's answered or the question is closed, and is never made twice at once" {
  play_with_lists(() => {
    office = open_office()
    office.request([:site])
    site = offered(office.ann, :site)
    expect office.request([:site]) fails e and e.message.contains("already been asked")
    if each(true, false) {
      office.ann.send(Server.disclosure.decline(1, :site))
    } else {
      office.pat.send(Server.desk.set_closed(office.id, Seen.of(2), true))
      office.pat.send(Server.desk.set_closed(office.id, Seen.of(3), false))
    }

    expect agree(office.ann, site) fails e and e.message.contains("no open request")
    expect office.ann.send(Server.disclosure.decline(1, :site)) fails e and e.kind is :invalid
    office.request([:site])
    agree(office.ann, site)
    expect office.request([:site]) fails e and e.message.contains("already shared")
  })
}

test "a clock that's set back doesn't give away the month that the asker started in" {
  play_with_lists(() => {
    move_clock(24h * 31)  // It's now April 1, and these five have just started.
    newcomers = ["ann", "bo", "cy", "di", "ed"].map(name => enrolled(name, year: 2027))
    for name in ["flo", "gus", "hal", "ivy", "jo"] { _ = enrolled(name, year: 2026) }
    (ann, pat) = (newcomers[0], adviser("pat"))
    _ = ask_about(ann, "Overtime")
    office = Office { id: id_of(pat, "Overtime"), ann, pat }
    office.request([:service])

    move_clock(-24h)  // This ends the sign-ins, which now seem to begin tomorrow.
    in_march = offered(signed_in("ann"), :service)
    expect in_march.detail == :service(:under_one, YearMonth { year: 2027, month: 3 })
    expect agree(signed_in("ann"), in_march) fails e and e.message.contains("haven't started yet")
    move_clock(24h)
    next_day = Office { ..office, ann: signed_in("ann"), pat: signed_in("pat") }
    agree(next_day.ann, offered(next_day.ann, :service))
    expect next_day.known() == ["Under 1 year"]
  })
}
