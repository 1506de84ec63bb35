# Ask Without Standing Out

An anonymous question desk. Employees keep a private profile of their department, site and length of service, and ask the personnel office questions without a name. When an adviser asks for one of those details, the employee first sees how many people would fit it together with all that they've shared on that question. If that's under five, it's blocked. An adviser can also request a yes-or-no check, which usually says less. NOTES.md has the rules, and who may do what.

## Starting it

**First choose administrators from outside the personnel office.** They keep the accounts, and the program can't tell a made-up employee from a real one. With made-up accounts, an administrator could pad a crowd, or work out a colleague's profile from the counts. So they mustn't be the people whom an asker is hiding from.

    ADMIN_EMAIL=you@example.com ADMIN_PASSWORD=… stet run --watch    # http://127.0.0.1:8081
    stet test
    stet prove

These need Node 22.15 or later. Sign in as the administrator, list the departments and sites, and invite an adviser and the employees. `stet run` prints each invitation's link in place of mailing it. It takes five enrolled employees before anything can be asked or shared.

## Yes-or-no checks

An adviser seldom needs the exact detail. With **Check**, they ask whether the asker's department or site is one of some listed names, or whether they've served at least 1 to 24 months or 1 to 40 years. The form isn't sent while it holds a name that's typed but not picked. The answer comes from the profile, and the asker shares it or declines. First they see the crowd so far, and how many of it would give each answer. Sharing is blocked if:

- fewer than five would give their answer, or
- one to four would give the other. If Legal had two people and everyone else could answer "Are you in Legal?", silence would point to those two.

The asker is told which rule blocks them, and the adviser only that they didn't answer. A shared answer is a released detail, such as "Site: not Perth or Oban" or "Under 2 years, as of March 2027". It's never taken back, and narrows every later count on that question.

**Several checks together can narrow someone down as far as any crowd of five.** That may be further than the exact details go: checks on service can give the month that someone started in, if five people fit them.

## Renaming a department or a site

Under **Departments and sites**, an administrator presses **Rename** beside any listed name. The new one is trimmed, has up to 60 characters, and can't be another name in that list, whatever its capitals. If someone else has renamed or removed it since the form was opened, the rename is refused.

It stays the same department or site, with the same people, so no count changes. Profiles, lists, open checks and details that were already shared all go by the new name, and the old one can't be picked. It can be renamed again or back, and the old name can be listed afresh, with nobody in it.

Renaming never joins two crowds. If it takes the name of one that was removed, those who kept that one stay in a crowd of their own, which is shown as "Legal (former)". So a name that ends in "(former)", in any capitals, can't be added or given by a rename. One that's already saved stays usable.

## Its limits

- Asking takes five enrolled employees, and sharing a detail takes five who fit. Both count the asker, but an asker who has moved since an earlier share on that question may not be among the five.
- Declining an exact request can point to the few who are blocked. If everyone could share their department but the two in Legal, an adviser may guess that whoever declines is one of them. A check is blocked for the whole crowd or for none of it, so prefer a check.
- A Share can't be called back once it's pressed, even offline. It may still be released when the network returns, though "Don't share" was pressed after it.
- A crowd is whoever is enrolled and fits at the moment of release, including those who joined or moved after the asking.
- Employees see exact counts, even under five. By changing their own profile, one can learn how many people have any set of details, and whose they are if they know who has just enrolled.
- Advisers' and administrators' accounts can't ask.
- A department or a site that's removed and listed again with another spelling is a separate crowd. To keep its people together, rename it instead.
- Two crowds can still be shown by one name, if both were removed as Legal and a third has that name now, or if an earlier release listed a "Legal (former)". They're counted apart, so someone in one answers no to a check that names the other. Renaming the listed one clears the second case.
- An employee can ask ten questions a day, and take twenty steps in a row on each before an adviser answers.
- Sharing sends back all that's been released on the question, which has to fit in one request of about 2 MB. That's some thirty answers that each have a thousand long names.
- A sign-in ends 30 minutes after a screen was last loaded or something was saved, or 12 hours after it began. Nothing that someone else does lengthens it. So a reply that arrives on an open question appears at once, but stays marked as new until the asker next loads a screen or saves something.
- The profile, invitation and Rename forms don't ask before a reload loses what's in them. Escape, or a click outside, can lose what's in a dialog.
- Disabling an active administrator, or giving them another role, withdraws every unaccepted invitation to be an adviser or an administrator. Employees' invitations stay, and so does any account that was accepted in time, so look through the list afterwards.

## What's proved, and what's only tested

The proofs trust Stet's store and accounts, including that sign-in finds the right person. They say nothing of how long a reply takes, or of a call that panics. The page is only tested, including each count and drawing.

In the proofs, a crowd is the saved profiles that fit at the moment of release. They needn't have been enrolled when the question was asked. An asker who has changed their profile since an earlier share may not be one of them.

### For every mutation, even one that's added later
These rules are proved, and are also checked before each change is saved. They're about changes, so they don't cover data that an earlier version saved.

- A new question is saved only if at least five people are enrolled. It's only tested that five are enough, and that earlier questions go on with fewer.
- A detail, whether it's exact or a check's answer, is released only if at least five profiles fit it together with all that's been released on that question. A profile only counts if its owner would have given the same answer.
- Each band of service begins where its label says, and a check's length is reached in the month of the anniversary. Whoever hadn't started fits neither answer.
- A check's answer is released only if nobody in the crowd so far would give the other answer, or at least five would.
- Only the asker releases a detail, and only one that their profile fits. The question has to be open, and an adviser has to have requested that exact detail or that very check. It's never taken back.
- An answer ends its request, and closing ends them all. No detail gets a second open request.
- A band, or an answer about service, is for the month in which its release is dated. That this date is today's, give or take a day for the time zone, is only checked at run time.
- Only an active employee saves a profile, and only their own. Nobody makes another's question theirs.
- Only the asker and advisers change a question or write on it, each as themselves, and nobody writes while it's closed. Only an adviser is ever saved as having taken it.
- After twenty steps in a row on a question, its asker can only answer a request or reopen it, until an adviser takes a step. That they get all twenty, and the limit of ten new questions a day, are only tested.
- Only advisers add desk notes. No subject, message or note is ever changed or removed.
- Only an administrator changes or renames the departments and sites.

### For today's queries and mutations
A new query or mutation needs a proof of its own. The tests of secrets, which play a scene with and without one, try it without being told to.

| Proved | Where that stops |
|-|-|
| A detail that's offered on the asker's screen can be shared unless its counts block it, and never if they do. This assumes that the question is open, and the asker's start month has come. Nothing is released unless the details and the counts after sharing match those that the asker's page sends back. | It's only tested that each request comes with an offer, that the count so far is right, and that a block is given the right reason. So is that any other valid call works. |
| A check is blocked for everyone in the crowd so far who has an answer to it, or for none of them. | This doesn't hold for an exact request, or for an asker who no longer fits what they've shared, so silence there can still point to a few people. It's only tested that a check is saved as the adviser sent it, names only what's listed, and is refused after the exact department or site. So is the wording of each answer. |
| A rename leaves everyone in the same department and site, and changes no count. A refused rename, or one to the same name, changes nothing. After any other, the new name is listed for the same department or site, the old one isn't listed, and no other is renamed. When a name is added or given by a rename, no other crowd is shown by it. | What was already shared is shown by the new name, and a removed one that had that name gains "(former)". Two crowds can still end up shown by the same name, as the limits above say. It's only tested which names and renames are accepted, that the other names stay listed, that an old name starts empty when it's listed afresh, and that profiles, checks and the desk use the new name. |
| Disabling an account, or giving it a role in the office, erases its profile. The compiler rules out any other way to do either, or to remove an account that isn't an invitation. | That only active employees are left with profiles is checked at run time, after each change by an administrator. That someone who has enrolled can't be withdrawn as an invitation is only tested. |
| Disabling an active administrator, or giving them another role, has the accounts library withdraw every unaccepted invitation to the office in that change. No other invitation is withdrawn, except by hand. | That the links then fail, that the entries leave the list, and that a refused change withdraws nothing are only tested. src/invitations.tests compares those with a plain model. |
| Apart from what's been shared, the desk's screens are the same whoever asked each question, and whatever is in the profiles. So is the effect or refusal of anything that an adviser does, including a check. | That each role is refused the others' screens is only tested. |
| If two employees ask, write, decline, close or reopen alike, or share the same detail, what's saved for the office is the same, whatever the time of day. Declining works the same whatever the answer is, and whether or not sharing is blocked. Saving or erasing a profile, and reading a reply, save nothing for the office. | A new question's id differs. It's proved to come from a function that's given only the other questions, and can't read the clock. That ids don't show the order of asking is only tested. If two people's departments or sites differ but are shown by the same name, the proof leaves out their sharing that exact department or site. It covers their other shares. |
| An administrator's lists don't depend on profiles, questions or notes. Nor does the effect or refusal of changing a role, disabling or enabling an account, or changing a department or a site. | For inviting and withdrawing, it's proved that only the accounts library refuses to save the change. The rest is only tested. |
| The email address that's sent to someone's page, for the warning about giveaways, is that of their own account. | What the warning finds is only tested. |
| Every subject, message, request and released detail in an employee's list or conversation comes from their own question. What they see there is the same whatever is in the desk notes. | It's only tested that nothing is left out, that each line has the right speaker, and that requests and lines use today's names of departments and sites. So is that nothing else, such as an order or a refusal, gives away a colleague's question or a note. |

The compiler also checks that:

- A profile, or a person's list of questions, is opened in only three places: for its owner, to count a crowd, and to check the rules.
- No code sets someone's address or password for them, or hands over their link in place of mailing it.
- Only the code for account mail writes to the log or uses the mail library. That Stet's own log lines give nothing away is only tested.

That only an administrator sets someone else's name is checked at run time.

When a sign-in ends, and that it can then call nothing, are only tested. src/sessions.tests compares the first with a plain model, and tries every export for the second. It also leaves each screen open while others act, to test that they can't make a sign-in last longer.

That nothing typed is left on the device is only tested. test/device.mjs searches Chromium's profile folder, and src/device.tests checks that each field tells a browser not to save it. No other browser has been tried.

src/offers.tests compares the counts, answers and releases with a plain model, as people move, leave and change band, and names are swapped. src/lists.tests does the same for adding, removing and renaming. The search for a request that breaks a rule may never get a password set or an invitation withdrawn, and then reports those as not tested. Scenes cover both.

## What it can't hide

- **What people type.** The page warns an employee who types their own email address, name, department or site, whatever the capitals, and inside Chinese or Japanese text too. A lone word of up to three letters is only noticed with its own capitals, since "it" isn't IT. The warning stops nobody from sending, and a story, a way of writing or a name from before a rename can still give them away.
- **When they write.** The desk shows only days, but an adviser who is watching sees messages arrive.
- **Anything from whoever runs the server.** Its data folder and backups link people to their questions, and its log has sign-ins and, when it's overloaded, the busiest accounts. Whoever controls a mailbox can also reset that account's password. So keep the server and the mail out of the personnel office's hands.
- **An administrator who invites made-up people.** With those accounts they could read the desk or pad a crowd. Just one is enough to work out a profile, by watching the counts while its owner enrolls or is disabled. Every administrator sees every account and can demote or disable the others, so have more than one.
- **What the office knows already.** A crowd is those who fit at the moment of release, and the office may know that some have only just joined or moved. An administrator also sees who hasn't accepted an invitation, so if only five have, a question shows that they've all enrolled. They could also disable someone while an adviser watches whether a conversation stops.
- **That someone asked, from whoever can see their browser.** Nothing that's typed or chosen in a question, a conversation, a note or a profile is left on the device. But the browser's history and saved sign-ins still show that someone asked, and who. So employees should use a private window.
- **A browser that's left signed in.** It shows its owner's questions until 30 minutes after its last use, or 12 hours after signing in. An open screen may take half a minute more to hide, or if it can't reach the server, until 30 minutes after its last click. A tab in the background only finds out once it's shown, so it can be glimpsed. A screen that has hidden itself is still in the tab's memory, where a browser's developer tools can find it. Signing out clears it.
- **An untrue profile.** Nobody checks what employees record.

## The code

Start at src/state.stet, which has the data and names each rule, and src/rules.stet, which spells them out. src/crowd.stet counts, src/disclosure.stet releases, src/naming.stet turns the saved ids of departments and sites into names, src/access.stet says who may see what, and src/privacy.stet and src/privacy/ have the proofs about secrets. The screens are in site/src/, and share/ has the types that both sides use. After changing a saved type, run `stet accept`.

The page uses Stet's look, data_table, tabs, dialog, menus, toasts and combobox. It leaves relative_time, since no times are kept, and panes, shortcuts and tooltips, since its screens are single pages with few controls.

## Putting it online
Stet's pages are experimental, and `stet doc KNOWN.pages` lists their known bugs.

For a hosting service, run `stet release --verify --target x86_64-linux-gnu` and then `stet deploy docker`, which adds a Dockerfile and out/backup. Ship everything in out/, and give it these settings. `stet doc DEPLOY BACKUPS` has the rest.
- HOST=0.0.0.0 serves other machines, and PORT is 8080 by default. HOSTS lists the names that people call it by, separated by commas, such as notes.example.com or a router's nas.lan or nas.fritz.box. The server refuses any other, apart from an address or a local name such as localhost.
- STET_BEHIND_PROXY=https says that a proxy in front of it handles TLS. With no proxy, as on a local network, set it to `none`. Passwords and cookies then travel unencrypted.
- DATA is the folder that it saves in, which has to be on a disk that lasts. After the first start, set DATA_THERE=1, so that it won't start empty if that disk is missing. Back it up with `out/backup --from FOLDER --to NEW_FOLDER`, and never with cp.
- A release from before renaming refuses the data that this one saves, so back it up before upgrading.
- ADMIN_EMAIL and ADMIN_PASSWORD add an admin. Use an address that's yours, since its mail can reset the password. If no admin can sign in, a new address adds another.
- SMTP is the mail relay's HOST:PORT, and SMTP_LOGIN is user:password@HOST if it needs a login. MAIL_FROM is the sender's address, and SITE_URL is where a mail's links lead.
- TZ is the office's time zone, such as Europe/London, which decides the day that a message is dated.
- Leave STET_AUDIT unset. Auditing every call would log who asked each question. For the same reason, the log leaves out refused requests, and with them the lines that say the server has started or stopped.
