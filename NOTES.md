# Notes

## Rules that must always hold

### Who may see and do what
Each account has one role, and no role includes another.

| Who | May | May not |
|-|-|-|
| A visitor | Sign in, accept an invitation, reset a password | Join uninvited, or see anything |
| An employee | Keep a profile, ask, follow up, share or decline a requested detail or a check's answer, close or reopen their own question, and see how many people fit their details | See anyone else's profile or questions, or any desk note |
| An adviser | Read every question, reply, ask for a detail or a check, see the lists of departments and sites, keep desk notes, take a question, close or reopen it | Enroll or ask, or see the list of people or the size of any crowd |
| An administrator | Invite people, give roles, disable accounts, and list or rename the departments and sites | Enroll or ask, read questions or desk notes, or see who has enrolled or asked |

### Accounts
- A sign-in ends 30 minutes after its last use, or 12 hours after it began, and can then read and
  change nothing. Nothing that someone else does makes it last longer.
- No invitation to the office that was waiting when an administrator lost that post can be used
  afterwards, whoever sent it.
- Only an employee whose account is active is enrolled, and only they see or write their profile.

### Anonymity
- No adviser or administrator sees who asked a question, or which questions share an author.
- No new question reaches the desk unless at least five employees are enrolled at that moment,
  counting the asker.
- Until the asker shares, nothing that an adviser sees or is refused depends on the detail, or on
  whether it's blocked. So a blocked detail looks the same as one that the asker chose not to share.
- The desk is shown the day on which something was written, and never the time.
- The server's log doesn't say who asked or wrote anything, and no mail is sent about a question.
- The app leaves none of an employee's words or profile on their device. Nor does it leave an
  adviser's replies, reasons or desk notes on theirs.

### Details
A check's answer, once shared, is a released detail, so these rules cover it too.

- A detail is released only if at least five enrolled employees match it together with every detail
  already released on that question.
- An answer isn't released if one to four of those who fit what's already released would give the
  other answer. So among those who fit and have an answer, a check is blocked for all or for none.
- Only the asker releases a detail, only when an adviser has asked for it, and only as it stands in
  their profile. A check releases only its answer, and never the exact detail.
- Nothing is released if the detail, a name in it, a count or what's already released isn't what the
  asker saw.
- A question has at most one open request about each of the three details, whether exact or a check.
  It ends when the asker answers it, or the question is closed.
- A check is never sent with fewer names than its form shows.
- A length of service is released as a band or a check's answer, for the month of release. It stays
  tied to that month, and whoever hadn't started by then fits no band and neither answer.
- A released detail is never changed or taken back.

### Conversations
- Nobody can make someone else's question their own.
- Only the asker and the advisers write in a conversation or change its question, and neither can
  write as the other. The only person that a question ever names is an adviser who took it.
- A question is never reworded or removed, and nor is what has been said on it, or a desk note.
- Nothing is said or released on a closed question until it's reopened.
- After twenty steps in a row on a question, its asker can't write on it or close it until an adviser
  has answered. They can still answer a request, or reopen it.

### Departments and sites
- Only an administrator changes the lists of departments and sites, or renames one.
- A rename changes only what a department or a site is called, even in what was shared before it. It
  never splits a crowd or joins two, and one that's refused changes nothing.
- No department or site is added with, or renamed to, a name that ends in "(former)", whatever its
  capitals.

## Other rules that a user would notice

### Enrolling and asking
- An employee's name is made from their email address, as in Maria Lopez for maria.lopez@.
- An employee is enrolled once they've saved a profile, and has to be enrolled to ask or to share. They
  can erase it, and still follow the questions that they've asked.
- The questions of someone who is disabled or joins the office stay on the desk. They get them back
  if they become an employee again.
- While fewer than five are enrolled, the form for a new question says how many are, and keeps what's
  typed but can't send it. A refused question leaves nothing, and isn't one of the day's ten.
- The warning about giveaways goes by words in any capitals, and finds them inside Chinese or Japanese
  text too.
- Days follow the server's time zone. If its clock is set back to before someone started, they can't
  share their length of service, or answer a check on it, until it catches up.

### Requests and checks
- An adviser who acts on a question that nobody has taken takes it, unless they only add a note.
  Any other can still write, or take it over.
- An adviser may ask again for a detail that wasn't shared, and may repeat any check.
- A check names one or more departments or sites, spelled as they're listed at that moment, or gives
  1 to 24 months or 1 to 40 years. It keeps them in the adviser's order, each once, whatever is later
  removed from a list.
- While a check's field for names holds anything but spaces that hasn't been picked, the form says so
  and stays as it is.
- A check on a department or a site is refused once the exact one is released, but a yes to a single
  name isn't the exact one. A check on service may follow a band, and an exact request may follow checks.
- Before answering a check, the asker sees the crowd so far, and how many of it would give each answer.
  If it's blocked, they're told by which rule. If it's by both, they're told that fewer than five would
  give their answer.
- If a crowd falls below five after a release, the asker is warned.
- The desk's search goes by an answer's words, so "Perth" also finds "Site: not Perth or Oban". It
  knows only a renamed department's or site's new name.

### Names of departments and sites
- A name is trimmed, has up to 60 characters, and can't be another in its list, whatever its capitals.
- Removing one leaves it in the profiles that have it, and listing its last name again brings it back.
  If several were removed under that name, the last of them comes back. Remove acts on whichever has
  the name when it's confirmed.
- After a rename, the old name can't be picked. It can be given back, or listed afresh with nobody in it.
- A rename may take the name of one that was removed, which is then shown as "Legal (former)" for as
  long as the other has its name. Such a name that an earlier release listed stays usable until it
  leaves its list.
- A rename is refused if the name was removed or renamed after the form was opened, even if it has
  since come back, and even if nothing was typed.

### Sign-ins and screens
- Loading a screen or saving something is use of a sign-in. Typing or clicking on a screen isn't, and
  nor is a screen's keeping itself up to date. Changing a password begins a new sign-in in that browser.
- Opening a question marks its replies as read. One that arrives while it's open appears at once, but
  stays marked as new until the asker saves something there, reloads it or goes to another screen.
- When a sign-in ends, an open screen offers to sign in. If the same person signs in there, their
  unsent words are still in the form, unless Escape has closed its dialog. Anyone else gets a fresh page.
- A screen that hid itself because it couldn't reach the server comes back by itself, if the server
  then says that the sign-in hasn't ended.
- Leaving or reloading a screen loses what's being typed. The browser asks first for a question, a
  message, a request, a check or a desk note, though a phone may not at a reload.
- The confirmation for dismissing an administrator says that it withdraws invitations. Those addresses
  can be invited again.
