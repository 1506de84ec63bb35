# Ask Without Standing Out

An anonymous question desk. Employees keep a private profile of their department, site and length of service, and ask the personnel office questions without a name. When an adviser asks for one of those details, the employee first sees how many people would fit it together with all that they've shared on that question. If that's under five, it's blocked. NOTES.md has the rules, and who may do what.

## Starting it

    ADMIN_EMAIL=you@example.com ADMIN_PASSWORD=… stet run --watch    # http://127.0.0.1:8081
    stet test
    stet prove

These need Node 22.15 or later. Sign in as the administrator, list the departments and sites, and invite an adviser and the employees. `stet run` prints each invitation's link in place of mailing it. It takes five enrolled employees before anything can be shared.

## What's proved, and what's only tested

| Proved | Only tested |
|-|-|
| No mutation releases a detail unless at least five saved profiles fit it together with all that's been released on that question. A profile only counts if its owner would have given the same answer, provided that the server's clock isn't set back to before the asker started. | That a profile is erased when its owner is disabled or joins the office. Where each band of service begins. That a detail which five people fit does get shared. |
| Only the asker releases a detail, on an open question, when it's been requested, and only one that their profile fits. It's never taken back. | That requests come only from advisers, and that the asker was shown the same detail and count. |
| The desk's list and its view of a question are the same whoever asked each question, and whatever is in the profiles. | That nothing an employee does copies their identity into a question. That the office's other calls, the log and the mail give nothing away, including whether a detail was blocked. |
| An employee's list and their view of a question are the same whatever is in the desk notes. | That their other calls don't reveal a note, and that each role is refused the others' screens. |
| Only an active employee saves a profile, and only their own. Nobody makes another's question theirs. Only the asker and advisers write in a conversation, each as themselves, and not while it's closed. Only advisers add desk notes. No message or note is ever changed. Only an administrator changes the departments and sites. | That an employee can't read another's questions. |
| | Everything about the page, including each count and drawing. |

The compiler also checks that a profile, or a person's list of questions, is opened in only three places: for its owner, to count a crowd, and to check the rules.

## What it can't hide

- **What people type.** The page warns an employee who types their own name, department or site, but a story or a way of writing can still give them away.
- **When they write.** The desk shows only days, but an adviser who is watching sees messages arrive.
- **Anything from whoever runs the server.** Its data folder and backups link people to their questions, and its log has sign-ins. Whoever controls a mailbox can also reset that account's password. So keep the server and the mail out of the personnel office's hands.
- **An administrator who invites made-up people.** With those accounts they could read the desk, pad a crowd, or work out a profile by watching the counts while they disable its owner. Every administrator sees every account and can demote or disable the others, so have more than one.
- **An untrue profile.** Nobody checks what employees record.

## The code

Start at src/state.stet, which has the data and names each rule, and src/rules.stet, which spells them out. src/crowd.stet counts, src/disclosure.stet releases, src/access.stet says who may see what, and src/privacy.stet has the proofs about secrets. The screens are in site/src/, and share/ has the types that both sides use. After changing a saved type, run `stet accept`.

The page uses Stet's look, data_table, tabs, dialog, menus, toasts and combobox. It leaves relative_time, since no times are kept, and panes, shortcuts and tooltips, since its screens are single pages with few controls.

## Putting it online
Stet's pages are experimental, and `stet doc KNOWN.pages` lists their known bugs.

For a hosting service, run `stet release --verify --target x86_64-linux-gnu` and then `stet deploy docker`, which adds a Dockerfile and out/backup. Ship everything in out/, and give it these settings. `stet doc DEPLOY BACKUPS` has the rest.
- HOST=0.0.0.0 serves other machines, and PORT is 8080 by default. HOSTS lists the names that people call it by, separated by commas, such as notes.example.com or a router's nas.lan or nas.fritz.box. The server refuses any other, apart from an address or a local name such as localhost.
- STET_BEHIND_PROXY=https says that a proxy in front of it handles TLS. With no proxy, as on a local network, set it to `none`. Passwords and cookies then travel unencrypted.
- DATA is the folder that it saves in, which has to be on a disk that lasts. After the first start, set DATA_THERE=1, so that it won't start empty if that disk is missing. Back it up with `out/backup --from FOLDER --to NEW_FOLDER`, and never with cp.
- ADMIN_EMAIL and ADMIN_PASSWORD add an admin. Use an address that's yours, since its mail can reset the password. If no admin can sign in, a new address adds another.
- SMTP is the mail relay's HOST:PORT, and SMTP_LOGIN is user:password@HOST if it needs a login. MAIL_FROM is the sender's address, and SITE_URL is where a mail's links lead.
- TZ is the office's time zone, such as Europe/London, which decides the day that a message is dated.
- Leave STET_AUDIT unset. Auditing every call would log who asked each question.
