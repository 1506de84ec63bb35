# Notes

## Open questions for the owner
None.

## Rules that must always hold

### Who may see and do what
Each account has one role, and no role includes another.

| Who | May | May not |
|-|-|-|
| A visitor | Sign in, accept an invitation, reset a password | Join uninvited, or see anything |
| An employee | Keep a profile, ask, follow up, share or decline a requested detail or a check's answer, close or reopen their own question, and see how many people fit their details | See anyone else's profile or questions, or any desk note |
| An adviser | Read every question, reply, ask for a detail or a check, see the lists of departments and sites, keep desk notes, take a question, close or reopen it | See the list of people, or the size of any crowd |
| An administrator | Invite people, give roles, disable accounts, and list or rename the departments and sites | Read questions, or see who has enrolled or asked |

### Accounts
- Administrators keep the accounts. The program takes whoever they invite to be real.
- An adviser's or an administrator's account can't enroll or ask.
- For every role, a sign-in ends 30 minutes after its last use, or 12 hours after it began.
- A sign-in that has ended can read and change nothing.
- Nothing that someone else does makes a sign-in last longer.
- No invitation to the office that was waiting when an administrator lost that post can be used
  afterwards.

### Anonymity
- No adviser or administrator sees who asked a question, or which questions share an author.
- No new question reaches the desk unless at least five employees are enrolled at that moment.
- Nobody sees an employee's profile but that employee.
- A detail that was blocked looks the same on the desk as one that the asker chose not to share.
  Declining an exact request can still point to the few who are blocked.
- The desk is shown the day on which something was written, and never the time.
- The server's log doesn't say who asked or wrote anything, and no mail is sent about a question.
- The app leaves none of an employee's words or profile on their device. Nor does it leave an
  adviser's replies, reasons or desk notes on theirs.

### Details
A check is a yes-or-no question about a department, a site or a length of service. Its answer, once
shared, is a released detail, so these rules cover it too.

- A detail is released only if at least five enrolled employees match it together with every detail
  already released on that question.
- The asker counts among the five, both for asking and for a release. But one who has moved since an
  earlier release on that question may no longer fit it, and then isn't among them.
- An answer isn't released if one to four of those who fit what's already released would give the
  other answer.
- Among those who fit what's been released and have an answer, a check is blocked for all or for none.
- Until the asker shares, nothing that an adviser sees or is refused depends on the answer, or on
  whether it's blocked.
- Only the asker releases a detail, only when an adviser has asked for it, and only as it stands in
  their profile. A check releases only its answer, and never the exact detail.
- Nothing is released if the detail, a count or what's already released isn't what the asker saw.
- A question has at most one open request about each of the three details, whether exact or a check.
- A check is never sent with fewer names than its form shows.
- A request ends when the asker answers it, or the question is closed.
- A length of service is released as a band or a check's answer, for the month of release. It stays
  tied to that month, and whoever hadn't started by then fits no band and neither answer.
- A released detail is never changed or taken back. A rename changes only what its department or site
  is called, and never who fits it. What was shared before a rename goes by the new name.
- Only an employee whose account is active is enrolled, and only they can write their profile.

### Conversations
- Nobody can make someone else's question their own.
- Only the asker and the advisers write in a conversation, and neither can write as the other.
- Only they change a question, and the only person that it ever names is an adviser who took it.
- A question is never reworded or removed, and nor is what has been said on it, or a desk note.
- Nothing is said or released on a closed question until it's reopened.
- After twenty steps in a row on a question, its asker can't write on it or close it until an adviser
  has answered. They can still answer a request, or reopen it.
- Only advisers write or read desk notes.

### Departments and sites
- Only an administrator changes the lists of departments and sites, or renames one.
- People who had the same department or site before a rename still do afterwards.
- No department or site is added with, or renamed to, a name that ends in "(former)", whatever its
  capitals.
- A refused rename changes nothing.

## Other rules that a user would notice
- An employee is enrolled once they've saved a profile, and has to be enrolled to ask or to share.
- While fewer than five are enrolled, the form for a new question says how many are, and keeps what's
  typed but can't send it. A refused question leaves nothing, and isn't one of the day's ten.
- Disabling an account, or making it an adviser's or an administrator's, erases its profile. Its
  questions stay on the desk, and the person gets them back if they become an employee again.
- Disabling an active administrator, or giving them another role, withdraws every unaccepted
  invitation to be an adviser or an administrator, whoever sent it. The confirmation says so. Those
  addresses can be invited again, and employees' invitations stay.
- An employee can erase their profile, and can still follow the questions that they've asked.
- A profile has the month that the employee started in. An exact request releases only a band, such
  as "3–5 years". It's matched against who was in that band in the month of its release.
- If the server's clock is set back to before someone started, they can't share their length of
  service, or answer a check on it, until it catches up.
- A crowd is whoever is enrolled and fits at the moment of release, including those who joined or
  moved after the asking. If it shrinks later, the asker is warned.
- Employees see exact counts, even under five.
- A Share can't be called back once it's pressed, even offline. It may still be released when the
  network returns, though "Don't share" was pressed after it.
- Removing a department or a site from its list leaves it in the profiles that have it. Listing its
  last name again brings it back, and any other spelling, even in its capitals, is a separate crowd. If
  several were removed under that name, the last of them comes back.
- A rename may take the name of one that was removed, but never joins the two. The removed one is
  shown as "Legal (former)" for as long as the other has its name.
- A name ending in "(former)" that an earlier release listed can still be chosen, checked, renamed or
  removed. Once it's gone from its list, it can't be listed again.
- A rename is refused if the name was removed or renamed after the form was opened, even if it has
  since come back, and even if nothing was typed. Remove acts on whichever has that name when it's
  confirmed.
- An offer that names a department or a site has to be looked at again if that's renamed before it's
  shared.
- What people have typed isn't reworded by a rename. The warning about giveaways, and the desk's
  search of shared details, know only the new name.
- An adviser may ask again for a detail that wasn't shared, and may repeat any check.
- A check names one or more departments or sites, spelled as they're listed at that moment, or gives
  1 to 24 months or 1 to 40 years. It keeps them in the adviser's order, each once, whatever is later
  removed from a list, and follows each through a rename.
- While a check's field for names holds anything but spaces that hasn't been picked, the form says so,
  sends nothing and stays as it is.
- A check on a department or a site is refused once the exact one is released. A yes to a single name
  isn't the exact one. A check on service may follow a band, and an exact request may follow checks.
- A blocked asker is told which rule blocks them. If both do, they're told that fewer than five would
  give their answer.
- The desk's search goes by an answer's words, so "Perth" also finds "Site: not Perth or Oban".
- An employee can ask ten new questions a day, since nobody could trace a flood of them.
- An adviser who acts on a question that nobody has taken takes it, unless they only add a note.
  Any other can still write, or take it over.
- Days follow the server's time zone.
- An employee's name is made from their email address, as in Maria Lopez for maria.lopez@.
- What someone is typing isn't stored on their device, so leaving or reloading the screen loses it.
  The browser asks first for a question, a message, a request, a check or a desk note, though a phone
  may not at a reload. The profile, invitation and Rename forms don't ask.
- Escape, or a click outside, can lose what's in a dialog without asking.
- Loading a screen or saving something is use of a sign-in. Typing or clicking on a screen isn't, and
  nor is a screen's keeping itself up to date.
- Opening a question marks its replies as read. One that arrives while it's open appears at once, but
  stays marked as new until the asker saves something there, reloads it or goes to another screen.
- Changing a password begins a new sign-in in that browser.
- When a sign-in ends, an open screen hides itself and offers to sign in. If the same person signs in
  there, their unsent words are still in the form, unless it was in a dialog that Escape has closed
  meanwhile. Anyone else gets a fresh page.
- A screen that can't reach the server hides itself 30 minutes after it was opened or last clicked. It
  comes back by itself if the server then says that the sign-in hasn't ended.
