// An adviser's screens, against the real server.
import calls { Seen }
import test_tabs { BrowserTab, css }
import server/scenarios { wait }
import ./account { signed_in }
import ./asking { ask_about }
import ./desk { Handler, adviser, id_of }
import ./disclosure { agree, offered, open_office }
import ./profile { play_with_lists }

with scenarios, test_tabs

fn subjects(tab: BrowserTab) -> List<Text> { tab.texts(css(".row-link")) }

test "an empty desk says so" {
  play_with_lists(() => {
    expect adviser("pat").open_tab("/").is_visible("Nobody is waiting for an answer.")
  })
}

test "the desk counts, sorts, filters, searches and pages its questions" {
  play_with_lists(() => {
    (office, raj, bo) = (open_office(), adviser("raj"), signed_in("bo"))
    for subject in ["Stress", "Bonus", "Pension", "Tax", "Car"] {
      wait(24h)
      _ = ask_about(bo, subject, if subject == "Stress" { :health } else { :pay })
    }

    office.request([:site])
    agree(office.ann, offered(office.ann, :site))
    raj.send(Server.desk.set_taken(id_of(raj, "Bonus"), Seen.of(Handler.nobody), true))
    for subject in ["Pension", "Car"] { raj.send(Server.desk.reply(id_of(raj, subject), "Yes.")) }
    raj.send(Server.desk.set_closed(id_of(raj, "Tax"), Seen.of(1), true))

    tab = office.pat.open_tab("/desk")
    expect tab.texts(css("[role=tab]")) == ["To answer 3", "With the asker 2", "Closed 1"]
    expect tab.texts(css("tbody tr:first-child > *"))
      == ["Overtime", "Pay and benefits", "Leeds", "pat", "Mar 1, 2027", "Mar 6, 2027"]
    tab.click("With the asker 2")
    expect subjects(tab) == ["Pension", "Car"]

    for (query, expected) in [
      ("", "Overtime Stress Bonus"),
      ("status=closed", "Tax"),
      ("sort=subject", "Bonus Overtime Stress"),
      ("sort=adviser", "Stress Overtime Bonus"),
      ("sort=-active_on", "Overtime Bonus Stress"),
      ("filter=topic:pay", "Overtime Bonus"),
      ("filter=adviser:me", "Overtime"),
      ("filter=adviser:nobody", "Stress"),
      ("filter=adviser:colleague,topic:pay", "Bonus"),
      ("search=leeds+OVER", "Overtime"),
      ("search=leeds+bonus", ""),
      ("page=2&page_size=2", "Bonus"),
    ] {
      tab.visit("/desk?" + query)
      expect (query, subjects(tab).join(" ")) == (query, expected)
    }
  })
}
