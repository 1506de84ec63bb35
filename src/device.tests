// A browser saves what's in a page's fields to its own files, unless they say `autocomplete="off"`.
// test/device.mjs looks in Chromium's.
import test_tabs { css }
import server/scenarios
import ./helpers { ann_asks_among_eight, play_with_lists, signed_in }

with scenarios, test_tabs

const fields = ":is(input, select, textarea)"

test "no field on an employee's screens, or beside a question on the desk, may be saved" {
  play_with_lists(() => {
    inquiry = ann_asks_among_eight()
    (name, address, button) = each(
      ("ann", "/questions/new", ""),
      ("ann", "/questions/1", ""),
      ("ann", "/profile", ""),
      ("pat", "/desk/ID", ""),
      ("pat", "/desk/ID", "Ask for their site"),
      ("pat", "/desk/ID", "Check their site"),
      ("pat", "/desk/ID", "Check their length of service"),
    )

    tab = signed_in(name).open_tab(address.replace("ID", inquiry.id))
    if button != "" { tab.click(button) }

    // A field goes by its form, unless it has the attribute itself.
    unsaved = tab.count(css("form[autocomplete=off] {fields}:not([autocomplete])"))
      + tab.count(css("{fields}[autocomplete=off]"))
    expect unsaved > 0 and unsaved == tab.count(css(fields))
  })
}
