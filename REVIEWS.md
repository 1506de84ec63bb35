# Reviews

## 2027-01-08, at 39ebc65

I used the built server by its calls and in Chromium, and played scenes for whatever needed a clock.

- **Renames:** swapped and reused names, forms that were open during one, and odd or long names.
- **Secrets:** what the office's live connection is sent when someone enrolls or reads a reply, Back
  and a second tab after signing out, printing a hidden screen, and the log.
- **Callers:** a stranger, a repeated call, 25 questions at once, two administrators dismissing each
  other, typing during a slow send, and a restart after `kill -9`.
- **Size:** 26,000 invitations, 5,000 profiles and 10,000 questions. The desk's list, the counts and a
  rename each took under 20 ms.

Nothing showed the office a name or a profile, released a detail that under five profiles fitted, or
lost saved data. I didn't try an older release's data, a real mail relay or the 2 MB limit on sharing.

### Bugs, worst first

1. **The giveaway warning misses someone's own full name and department.**
   - Input: tom.lee@example.com, who is in HR, types "thanks, tom lee (hr)" or "TOM LEE" in a new
     question. Or someone in the department 営業部 types "私は営業部で働いています".
   - Right: a warning. README.md says that the page warns an employee who types their own name,
     department or site, and neither it nor NOTES.md makes these an exception.
   - Seen: no warning for any of the three. "Tom Lee in HR" gets one.
2. **A listed name that ends in "(former)" can give a check the wrong answer.**
   - Input: Lee and Liv are in Legal. The administrator removes Legal, renames Finance to Legal, and
     lists "Legal (former)", in which five newcomers enroll. Lee saves their profile with "Legal
     (former)" chosen and asks a question. The adviser checks "Is your department Legal (former)?"
   - Right: the answer agrees with the profile that Lee sees. Either the two are one crowd, or they
     can be told apart, which is what the mark is for.
   - Seen: Lee's list has a single "Legal (former)", without "no longer listed". Lee is told that 2
     people fit it, and the newcomers that 5 do. The check says "Going by your profile, your answer is
     no". Lee shares that, and the desk reads "Department: not Legal (former)".
3. **Escape at "Your session has ended" can lose an adviser's unsent words.**
   - Input: in Chromium, an adviser types a reason under "Ask for their site", and their sign-in ends
     (I disabled and enabled the account). They press Escape three times, and sign in there.
   - Right: the reason is still in the form, as NOTES.md says.
   - Seen: the sign-in form stays up, but the form behind it has closed and the reason is gone. It
     survives one or two presses.
4. **A long name pushes the Share button off a phone's screen.**
   - Input: at 360 pixels wide, someone in "Research and Development, Medical Devices and Diagnostics
     EU" is asked for their exact department.
   - Right: the button fits, as the rest of the screen does.
   - Seen: it's 541 pixels wide, runs out of its card, and widens the page to 574.

### For the owner to decide

I saw each of these. Most follow from a rule or a gap that README.md or NOTES.md names.

- **Should people who joined after the asking count as cover?** The only March starter asked on 1
  March, and four people joined in May. "Under 3 months, as of May 2027" was then released with a crowd
  of 5. The desk shows the day of asking, when only one of the five worked there.
- **Should an adviser's replies keep an unattended screen signed in?** Ann left her question open, and
  the adviser replied every 25 minutes. It was still showing 3 hours 40 minutes later, since marking a
  reply as read counts as use. So an adviser could keep it up while looking for whose screen it is.
- **Should an exact request be blocked for all or none, as a check is?** With 6 in Sales, 5 in Finance
  and 1 in Legal, everyone can share their department but the one in Legal. So declining points to that
  person. README.md gives this very reason for blocking checks, and doesn't warn of it here.
- **What should happen when an asker moves after sharing?** Ann shared Sales and moved to Finance. She
  could then share Leeds with a crowd of 5 that she wasn't in, though README.md and NOTES.md say that
  the five include the asker. When she moved to York as well, "Is your site Leeds?" was blocked for her,
  while all five in Sales could have answered it.
- **Should employees see counts under five?** Ann set her profile to Legal, York and 2023, and watched
  the count go from 1 to 2 as Lee enrolled. That told her Lee's department, site and band.
- **Should a rename change what was already shared?** This is the open question in NOTES.md. Ann shared
  Sales, and Sales and Finance then swapped names. The desk read "The asker shared their department:
  Finance", with no sign of a change.
- **Should the giveaway warning know more names?** After Sales became Commercial, "I work in Sales" got
  no warning. Nor did "This is John Smith" from jsmith@example.com, since an employee's name is only
  ever made from their address.

## 2027-01-08, a second look, at 2d6c81b

The code hasn't changed since the review above, so I left its findings alone and looked elsewhere. I
used the built server by its calls and in Chromium, and played scenes for whatever needed a clock.

- **The device:** what Chromium keeps on disk, and what Back shows the next person who signs in.
- **Forms:** double clicks on Share with several requests open, the check's picker, pasting 2,000
  addresses, sending offline, reloading, a change of role under an open screen, and a month that ends
  while an offer is showing.
- **Saved data:** upgrades from the first release and from the last before renaming, with renames
  afterwards. Going back, a journal cut short and a second server on one folder were each refused.
- **Mail:** an SMTP relay on this machine that refused, deferred or dawdled, and `kill -9` while it was
  sending. Also expired, replaced and disabled people's links, and restarts with ADMIN_EMAIL naming an
  employee or a dismissed administrator.
- **Limits:** odd pages, sorts and searches on the desk, messages of 5,000 characters, and the 2 MB
  limit on sharing, which is a plain refusal after which the asker can still decline.

The server showed the office no name or profile, released nothing that under five profiles fitted, and
lost no saved data. I didn't try other browsers, a relay with TLS or a login, or out/backup.

### Bugs, worst first

1. **An asker's words stay on their computer's disk after they sign out.**
   - Input: in Chromium 156, in an ordinary window with default settings, Ann types "My manager bullies
     me" under "Your question", and sends it seven seconds later. She does the same with "It began after
     my diagnosis" under "Add a message". She signs out and quits the browser. Then run
     `strings -el Default/Sessions/Session_*` in the browser's profile folder.
   - Right: neither sentence is there. NOTES.md says that what someone is typing isn't stored on their
     device, and README.md names no such gap. It's their employer's computer, so whoever can read its
     disk could match her words to the desk's, and learn who asked.
   - Seen: both are printed in full, and were still in that file after the browser was opened and quit
     again. The same profile's autofill has her address. A question that was never sent is kept too, and
     so is an adviser's desk note. The subject isn't. Back didn't show the words to the next person. I
     ran Chromium headless, with a profile folder on disk.
2. **A check is sent without a name that's showing in its form.**
   - Input: an adviser opens "Check their site", types Leeds and Enter, and then York and Tab. Both are
     listed, and both now show under "Is their site one of these?". With a reason filled in, they press
     "Send check".
   - Right: the check is for Leeds or York, or the form says that York hasn't been picked. The form for
     invitations does count a last address that's only been typed.
   - Seen: "Is your site Leeds?" is sent with no warning. That asks the employee for more than was
     meant, and the adviser can only take it back by closing the question.
3. **Four forms lose what's typed at a reload, without asking.**
   - Input: on a desktop, change the year in a profile, paste addresses into "Invite employees", type a
     name in "Invite to the office", or edit one in Rename. Then reload.
   - Right: the browser asks first, as NOTES.md says, and as it does for a message.
   - Seen: it doesn't ask for any of the four, and what was typed is gone.

### For the owner to decide

I saw each of these.

- **Should the browser's history show that someone asked?** After Ann signed out, it had /questions/new
  followed by /questions/2. So whoever uses that browser next can tell that she asked something, and the
  desk shows each question's day. README.md doesn't warn of this.
- **Should a shared band say which month it's for?** Ann shared "Under 1 year" in March, and answered a
  check in May. The desk's list then read "Under 1 year; At least 1 year, as of May 2027", and the card
  about the asker had no date for the band either. Asking for the band again is refused, so an adviser
  could go by one that's out of date.
- **Should "Don't share" stop a Share that hasn't been sent?** Offline, Ann pressed Share, saw no change
  for three seconds, and pressed "Don't share". When the network came back, Leeds was released, and she
  was told "There's no open request for your site on this question".
- **Should one administrator be able to make up a crowd alone?** README.md names this gap, and it takes
  no second mailbox where mail to admin+1@ reaches admin@. With one such adviser and four such employees,
  the only person in Legal went from blocked to a crowd of 5, shared it, and the made-up adviser read it.
- **Should an administrator be told that an invitation failed?** The relay refused 30 of 90 addresses for
  good, but all 90 were reported as sent. Only the log said otherwise, and it didn't say which. An
  invitation that has expired also still reads "Invited".
- **Should a click beside a dialog throw away what's in it?** One click outside lost an adviser's typed
  reason, and an administrator's pasted addresses, without asking.
- **Should names that look the same be one name?** "Customer Care" was listed three times: with one
  space, with two, and with a no-break space. Each would be a separate crowd, and they can't be joined.
