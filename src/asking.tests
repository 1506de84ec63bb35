import tasks
import extra/data_table { Query }
import server/scenarios { wait }
import ./desk
import ./helpers {
  adviser, ann_asks_among_eight, ask_about, enrolled, events_of, four_colleagues, id_of, invited,
  play_with, play_with_lists, set_profile, signed_in,
}
import ./profile
import ./queue

with scenarios

test "an employee has to enroll to ask, but keeps their questions if they erase their profile" {
  play_with(four_colleagues, () => {
    expect ask_about(invited("bo").0, "Overtime") fails e and e.message.contains("profile first")
    ann = enrolled("ann")
    number = ask_about(ann, "Overtime")
    ann.send(Server.profile.erase())
    ann.send(Server.asking.write(number, "On Sundays, I mean."))
    expect events_of(ann) == [:wrote("How does it work?"), :wrote("On Sundays, I mean.")]
  })
}

test "asking opens when a fifth employee enrolls, and a refused question leaves nothing" {
  play_with_lists(() => {
    (ann, pat, (ed, _), _) = (enrolled("ann"), adviser("pat"), invited("ed"), invited("flo"))
    for name in ["bo", "cy", "di"] { _ = enrolled(name) }
    expect ask_about(ann, "Overtime") fails e and e.message.contains("fewer than five")
    expect ann.send(Server.asking.mine()).is_empty()
    expect pat.send(Server.queue.list(:with_desk, Query {})).counts == [0, 0, 0]

    set_profile(ed, "Finance", "York", 2010)
    for number in 1..=10 { expect ask_about(ann, "Overtime") == number }
    expect ask_about(ann, "Overtime") fails e and e.message.contains("10 questions today")
  })
}

test "a question that's sent as the fifth employee leaves is saved whole, or refused" {
  play_with(four_colleagues, () => {
    (ann, zoe, pat) = (enrolled("ann"), signed_in("zoe"), adviser("pat"))
    call = Server.asking.ask(NewQuestion { topic: :pay, subject: "Overtime", message: "When?" })
    simulate(only: [], () => {
      (reply, _) = tasks.all(() => ann.post_call(call), () => zoe.send(Server.profile.erase()))
      on_desk = pat.send(Server.queue.list(:with_desk, Query {})).counts[0]
      expect (reply.status(), ann.send(Server.asking.mine()).size, on_desk) is (200, 1, 1)
        | (400, 0, 0)
    })
  })
}

test "a number only ever leads to the caller's own question" {
  play_with(four_colleagues, () => {
    (ann, bo) = (enrolled("ann"), enrolled("bo"))
    expect (ask_about(ann, "Overtime"), ask_about(ann, "Pension"), ask_about(bo, "Bonus"))
      == (1, 2, 1)
    expect bo.send(Server.asking.one(1)).conversation.subject == "Bonus"
    for number in [Int.min_value(), -1, 0, 2, Int.max_value()] {
      expect bo.send(Server.asking.one(number)) fails e and e.kind is :not_found
      expect bo.send(Server.asking.write(number, "Hello")) fails e and e.kind is :not_found
    }
  })
}

// Random ids come out in either order once in a billion billion runs.
test "the desk's ids don't show the order in which questions were asked" {
  play_with(four_colleagues, () => {
    (askers, pat) = ([enrolled("ann"), enrolled("bo")], adviser("pat"))
    ids = List.filled_by(20, i => {
      subject = Subject.of("Question{i.zero_pad(2)}") else panic("not a subject")
      _ = ask_about(askers[i / 10], subject)
      id_of(pat, subject)
    })

    expect ids != ids.sorted() and ids != ids.sorted().reversed()
  })
}

test "a closed question takes no messages until it's reopened" {
  play_with(four_colleagues, () => {
    ann = enrolled("ann")
    number = ask_about(ann, "Overtime")
    expect ann.send(Server.asking.set_closed(number, Seen.of(1), false)) fails e
      and e.message == "This question is already open."
    ann.send(Server.asking.set_closed(number, Seen.of(1), true))
    expect ann.send(Server.asking.write(number, "Also…")) fails e and e.message.contains("closed")
    ann.send(Server.asking.set_closed(number, Seen.of(2), false))
    ann.send(Server.asking.write(number, "Also…"))
    expect events_of(ann)[1..] == [:closed, :reopened, :wrote("Also…")]
  })
}

test "each employee can ask ten questions a day" {
  play_with(four_colleagues, () => {
    ann = enrolled("ann")
    for _ in 0..10 { _ = ask_about(ann, "Overtime") }
    expect ask_about(ann, "Overtime") fails e and e.message.contains("10 questions today")
    expect ask_about(enrolled("bo"), "Bonus") == 1
    wait(13h + 50m)
    expect ask_about(signed_in("ann"), "Overtime") fails e
      and e.message.contains("10 questions today")
    wait(10m)  // It's now midnight in the server's zone, though not in UTC.
    expect ask_about(signed_in("ann"), "Overtime") == 11
  })
}

test "after twenty messages in a row, the asker has to wait for an adviser" {
  play_with(four_colleagues, () => {
    var ann = enrolled("ann")
    number = ask_about(ann, "Overtime")
    longest = Message.of("😀".repeat(5_000)) else panic("too long")
    for _ in 1..20 { ann.send(Server.asking.write(number, longest)) }
    wait(24h)
    ann = signed_in("ann")
    expect ann.send(Server.asking.write(number, "Also…")) fails e
      and e.message.contains("once an adviser has answered")

    pat = adviser("pat")
    pat.send(Server.desk.reply(id_of(pat, "Overtime"), "Go on."))
    ann.send(Server.asking.write(number, "Also…"))
    expect events_of(ann).size == 22
  })
}

test "an asker who has to wait can still share and decline" {
  play_with_lists(() => {
    inquiry = ann_asks_among_eight()
    inquiry.request([:site, :department])
    replies = tasks.map_index(25, _ => inquiry.asker.post_call(Server.asking.write(1, "Also…")))
    expect replies.count(reply => reply.status() == 200) == 20
    expect replies.count(reply => reply.status() == 400) == 5

    inquiry.share(:site)
    inquiry.decline(:department)
    expect events_of(inquiry.asker)[23..] == [:released(:site("Leeds")), :declined(:department)]
  })
}

test "closing and reopening count as steps, and stop with the question on the desk" {
  play_with(four_colleagues, () => {
    ann = enrolled("ann")
    number = ask_about(ann, "Overtime")
    for seen in 1..=20 {
      ann.send(Server.asking.set_closed(number, Seen.of(seen), seen % 2 == 1))
    }

    expect ann.send(Server.asking.set_closed(number, Seen.of(21), true)) fails e
      and e.message.contains("once an adviser has answered")
    expect ann.send(Server.asking.mine())[0].status is :with_desk
  })
}

test "a question is saved once, even if the server crashes or its disk fails" {
  play_with(four_colleagues, () => {
    ann = enrolled("ann")
    same_call = ann.with_header("idempotency-key", "first-question")
    call =
      Server.asking.ask(NewQuestion { topic: :pay, subject: "Overtime", message: "Is it paid?" })
    _ = simulate(() => same_call.post_call(call))
    expect same_call.send(call) == 1
    expect ann.send(Server.asking.mine()).size == 1 and events_of(ann) == [:wrote("Is it paid?")]
  })
}
