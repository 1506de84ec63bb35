# Reviews

## 2027-01-08, at 39ebc65

I used the built server by its calls and in Chromium, and played scenes for whatever needed a clock.

- **Renames:** swapped and reused names, forms that were open during one, and odd or long names.
- **Secrets:** what the office's live connection is sent when someone enrolls or reads a reply, Back
  and a second tab after signing out, printing a hidden screen, and the log.
- **Callers:** a stranger, a repeated call, 25 questions at once, two administrators dismissing each
  other, typing during a slow send, and a restart after `kill -9`.
- **Size:** 26,000 invitations, 5,000 profiles and 10,000 questions. The desk's list, the counts and a
  rename each took under 20 ms.

Nothing showed the office a name or a profile, released a detail that under five profiles fitted, or
lost saved data. I didn't try an older release's data, a real mail relay or the 2 MB limit on sharing.

### Bugs, worst first

1. **The giveaway warning misses someone's own full name and department.**
   - Input: tom.lee@example.com, who is in HR, types "thanks, tom lee (hr)" or "TOM LEE" in a new
     question. Or someone in the department 営業部 types "私は営業部で働いています".
   - Right: a warning. README.md says that the page warns an employee who types their own name,
     department or site, and neither it nor NOTES.md makes these an exception.
   - Seen: no warning for any of the three. "Tom Lee in HR" gets one.
2. **A listed name that ends in "(former)" can give a check the wrong answer.**
   - Input: Lee and Liv are in Legal. The administrator removes Legal, renames Finance to Legal, and
     lists "Legal (former)", in which five newcomers enroll. Lee saves their profile with "Legal
     (former)" chosen and asks a question. The adviser checks "Is your department Legal (former)?"
   - Right: the answer agrees with the profile that Lee sees. Either the two are one crowd, or they
     can be told apart, which is what the mark is for.
   - Seen: Lee's list has a single "Legal (former)", without "no longer listed". Lee is told that 2
     people fit it, and the newcomers that 5 do. The check says "Going by your profile, your answer is
     no". Lee shares that, and the desk reads "Department: not Legal (former)".
3. **Escape at "Your session has ended" can lose an adviser's unsent words.**
   - Input: in Chromium, an adviser types a reason under "Ask for their site", and their sign-in ends
     (I disabled and enabled the account). They press Escape three times, and sign in there.
   - Right: the reason is still in the form, as NOTES.md says.
   - Seen: the sign-in form stays up, but the form behind it has closed and the reason is gone. It
     survives one or two presses.
4. **A long name pushes the Share button off a phone's screen.**
   - Input: at 360 pixels wide, someone in "Research and Development, Medical Devices and Diagnostics
     EU" is asked for their exact department.
   - Right: the button fits, as the rest of the screen does.
   - Seen: it's 541 pixels wide, runs out of its card, and widens the page to 574.

### For the owner to decide

I saw each of these. Most follow from a rule or a gap that README.md or NOTES.md names.

- **Should people who joined after the asking count as cover?** The only March starter asked on 1
  March, and four people joined in May. "Under 3 months, as of May 2027" was then released with a crowd
  of 5. The desk shows the day of asking, when only one of the five worked there.
- **Should an adviser's replies keep an unattended screen signed in?** Ann left her question open, and
  the adviser replied every 25 minutes. It was still showing 3 hours 40 minutes later, since marking a
  reply as read counts as use. So an adviser could keep it up while looking for whose screen it is.
- **Should an exact request be blocked for all or none, as a check is?** With 6 in Sales, 5 in Finance
  and 1 in Legal, everyone can share their department but the one in Legal. So declining points to that
  person. README.md gives this very reason for blocking checks, and doesn't warn of it here.
- **What should happen when an asker moves after sharing?** Ann shared Sales and moved to Finance. She
  could then share Leeds with a crowd of 5 that she wasn't in, though README.md and NOTES.md say that
  the five include the asker. When she moved to York as well, "Is your site Leeds?" was blocked for her,
  while all five in Sales could have answered it.
- **Should employees see counts under five?** Ann set her profile to Legal, York and 2023, and watched
  the count go from 1 to 2 as Lee enrolled. That told her Lee's department, site and band.
- **Should a rename change what was already shared?** This is the open question in NOTES.md. Ann shared
  Sales, and Sales and Finance then swapped names. The desk read "The asker shared their department:
  Finance", with no sign of a change.
- **Should the giveaway warning know more names?** After Sales became Commercial, "I work in Sales" got
  no warning. Nor did "This is John Smith" from jsmith@example.com, since an employee's name is only
  ever made from their address.
