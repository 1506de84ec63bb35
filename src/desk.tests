import tasks
import extra/data_table { Query }
import server/scenarios { TestClient }
import ../share/conversations { Status }
import ./asking
import ./helpers {
  adviser, ask_about, enrolled, events_of, four_colleagues, id_of, play_with, signed_in,
}
import ./queue

with scenarios

fn status_of(reader: TestClient, id: Str) -> Status {
  reader.send(Server.desk.one(id)).conversation.status
}

test "a question passes between the desk and the asker, and the first to reply takes it" {
  play_with(four_colleagues, () => {
    (ann, pat, raj) = (enrolled("ann"), adviser("pat"), adviser("raj"))
    (number, id) = (ask_about(ann, "Overtime"), id_of(pat, "Overtime"))
    pat.send(Server.desk.reply(id, "It's paid monthly."))
    raj.send(Server.desk.reply(id, "In arrears."))
    expect status_of(pat, id) is :with_asker
    expect raj.send(Server.desk.one(id)).handler == :colleague("pat")

    ann.send(Server.asking.write(number, "Thanks."))
    expect status_of(pat, id) is :with_desk and pat.send(Server.desk.one(id)).handler is :me
    lines = ann.send(Server.asking.one(number)).conversation.lines
    expect lines.map(line => line.adviser else "-") == ["-", "pat", "raj", "-"]
  })
}

test "a question isn't closed over a message that the adviser hasn't seen" {
  play_with(four_colleagues, () => {
    (ann, pat) = (enrolled("ann"), adviser("pat"))
    (number, id) = (ask_about(ann, "Overtime"), id_of(pat, "Overtime"))
    ann.send(Server.asking.write(number, "It's urgent."))
    expect pat.send(Server.desk.set_closed(id, Seen.of(1), true)) fails e
      and e.code == "changed_elsewhere"
    pat.send(Server.desk.set_closed(id, Seen.of(2), true))
    expect pat.send(Server.desk.reply(id, "Also…")) fails e and e.message.contains("closed")
    expect events_of(ann).last() == Event.closed
  })
}

test "of three advisers who take a question at once, one gets it" {
  play_with(four_colleagues, () => {
    _ = ask_about(enrolled("ann"), "Overtime")
    advisers = ["pat", "raj", "sue"].map(name => adviser(name))
    taking = Server.desk.set_taken(id_of(advisers[0], "Overtime"), Seen.of(Handler.nobody), true)
    simulate(only: [], () => {
      replies = tasks.map_index(advisers.size, i => advisers[i].post_call(taking))
      expect replies.count(reply => reply.status() == 200) == 1
    })
  })
}

test "advisers share each question's desk notes, even once it's closed" {
  play_with(four_colleagues, () => {
    (ann, pat, raj) = (enrolled("ann"), adviser("pat"), adviser("raj"))
    _ = (ask_about(ann, "Overtime"), ask_about(ann, "Pension"))
    id = id_of(pat, "Overtime")
    pat.send(Server.desk.add_note(id, "Ask payroll."))
    pat.send(Server.desk.set_closed(id, Seen.of(1), true))
    raj.send(Server.desk.add_note(id, "They agree."))
    expect pat.send(Server.desk.one(id)).notes.map(note => "{note.adviser}: {note.text}")
      == ["pat: Ask payroll.", "raj: They agree."]
    expect pat.send(Server.desk.one(id_of(pat, "Pension"))).notes.is_empty()
  })
}

test "neither an administrator nor the asker can use the desk" {
  play_with(four_colleagues, () => {
    _ = ask_about(enrolled("ann"), "Overtime")
    (id, caller) = (id_of(adviser("pat"), "Overtime"), signed_in(each("ann", "admin")))
    expect caller.send(Server.queue.list(:with_desk, Query {})) fails e and e.kind is :forbidden
    expect caller.send(Server.desk.one(id)) fails e and e.kind is :forbidden
    expect caller.send(Server.desk.choices()) fails e and e.kind is :forbidden
    for call in [
      Server.desk.reply(id, "Hello"),
      Server.desk.request_detail(id, :site, "Why not?"),
      Server.desk.request_check(id, :site(["Leeds"]), "Why not?"),
      Server.desk.add_note(id, "Hello"),
      Server.desk.set_closed(id, Seen.of(1), true),
      Server.desk.set_taken(id, Seen.of(Handler.nobody), true),
    ] {
      expect caller.send(call) fails e and e.message == "Only advisers can use the desk."
    }
  })
}

test "a check takes a question that nobody has taken, and puts it with the asker" {
  play_with(four_colleagues, () => {
    (_, pat) = (ask_about(enrolled("ann"), "Overtime"), adviser("pat"))
    id = id_of(pat, "Overtime")
    pat.send(Server.desk.request_check(id, :site(["Leeds"]), "It varies."))
    expect status_of(pat, id) is :with_asker and pat.send(Server.desk.one(id)).handler is :me
  })
}
