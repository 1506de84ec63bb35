# Ask Without Standing Out

This web app lets employees ask their personnel office questions without giving a name.

Each employee keeps a private profile of their department, site and length of service. When an adviser needs one of those details, the employee first sees their *crowd*: how many people fit that detail together with all that they've shared on the question. If it's under five, sharing is blocked. An administrator keeps the accounts, and can't read the questions.

Below you can [try it](#try-it), and read [what is proved](#what-is-proved), [what is only tested](#what-is-only-tested), [its limits](#its-limits) and [how to put it online](#putting-it-online). NOTES.md has the rules, and who may do what.

## Try it

You need Stet, and Node 22.15 or later. Run this in the project's folder, and wait until it prints `ready 8080`:

    ADMIN_EMAIL=admin@example.com ADMIN_PASSWORD=only-for-trying stet run

It saves in the folder data/, and prints each invitation in place of mailing it. You'll play seven people, who can all use that password. To change person, choose **Sign out** from the menu at the top right.

1. **List the departments and sites.** Open http://127.0.0.1:8080 and sign in as admin@example.com. Under **Departments and sites**, add the department Sales, and the sites Leeds and York.
2. **Invite an adviser.** Under **People**, press **Invite to the office**, and invite Pat at pat@example.com as an adviser.
3. **Invite five employees.** Press **Invite employees**, paste this line, and press **Invite**:

       ann@example.com, bo@example.com, cy@example.com, di@example.com, ed@example.com

4. **Accept the invitations.** The terminal now shows a link for each of the six. Open each link and set a password. After the last, press **Sign in with it**.
5. **Enroll the five.** Sign in as each employee, and press **Fill in your profile**. Choose Sales, and a start in January 2020. Choose Leeds for Ann, Bo, Cy and Di, but York for Ed, and press **Enroll**.
6. **Ask a question.** As Ann, press **Ask a question**. Choose a topic, give the subject "Overtime", write your question, and press **Send without my name**.
7. **Request two details.** As Pat, open Overtime, which doesn't say who asked it. Press **Ask** beside Department, give a reason, and press **Send request**. Do the same for Site.
8. **Share one.** As Ann, open Overtime. Five people are in Sales, so press **Share “Sales”**.
9. **See the other blocked.** Only four people are in Sales at Leeds, so the site has no Share button. Press **Don't share**.

Pat now sees that the asker is in Sales and didn't share their site. Pat can't tell that it was blocked.

## What else it does

**Advisers** also reply, keep desk notes that the asker never sees, and close questions.

**A check** is a yes-or-no question that an adviser can ask in place of an exact detail, such as "Is your site Perth or Oban?" or "Have you served at least 2 years?". It usually says less. The answer comes from the profile, and the asker shares it or declines. Sharing is blocked if fewer than five would give that answer, or if one to four would give the other. If Legal had two people and everyone else could answer "Are you in Legal?", silence would point to those two.

**A rename** gives a department or a site a new name everywhere, even in what's already been shared, and keeps its people together. An administrator presses **Rename** beside it, under **Departments and sites**.

## What is proved

`stet prove` proves these for every input. The proofs are about the server, and trust Stet's store and accounts, including that sign-in finds the right person. They say nothing of how long a reply takes, or of a call that panics. In them, a crowd is the saved profiles that fit at the moment of release.

### Of every change, even one that's added later

These are also checked before each change is saved. They don't cover data that an earlier version saved.

- **A detail is released only if at least five profiles fit it,** together with all that's been released on that question. A profile only counts if its owner would have given the same answer.
- A check's answer is released only if nobody in the crowd so far would give the other answer, or at least five would.
- Only the asker releases a detail, and only one that their profile fits. The question has to be open, and an adviser has to have requested that very detail or check. It's never taken back.
- A length of service is for the month in which its release is dated. Each band begins where its label says, and a check's length is reached in the month of the anniversary. Whoever hadn't started fits neither answer.
- An answer ends its request, and closing ends them all. No detail gets a second open request.
- A new question is saved only if at least five people are enrolled.
- Only an active employee saves a profile, and only their own. Nobody makes another's question theirs.
- Only the asker and advisers change a question or write on it, each as themselves, and nobody writes while it's closed. Only an adviser is saved as having taken it.
- After twenty steps in a row, an asker can only answer a request or reopen the question, until an adviser takes a step.
- Only advisers add desk notes. No subject, message or note is ever changed or removed.
- Only an administrator changes the departments and sites.

### Of today's queries and mutations

- **Apart from what's been shared, the desk is shown the same whoever asked, and whatever is in the profiles.** Whatever an adviser does also has the same effect or refusal.
- When two employees ask, write, decline, close, reopen or share alike, the same is saved for the office, whatever the time of day. Only a new question's id differs, and that's made without knowing the asker or the time. This leaves out sharing the exact department or site, if two different ones are shown by one name.
- Declining works the same whatever the answer is, and whether or not sharing is blocked. Saving or erasing a profile, and reading a reply, save nothing for the office.
- An administrator's lists don't depend on profiles, questions or notes. Nor does the effect or refusal of changing a role, disabling or enabling an account, or changing a department or a site. Only the accounts library refuses to save an invitation or its withdrawal.
- Every subject, message, request and released detail that an employee is sent comes from their own question, and what they see there doesn't depend on the desk notes. The address that's sent for the warning about giveaways is their own.
- A detail that's offered can be shared just when its counts don't block it, provided that the question is open and the asker's start month has come. Nothing is released unless the details and the counts after sharing match what the asker's page sends back.
- A check is blocked for everyone in the crowd so far who has an answer to it, or for none of them.
- A rename leaves everyone in the same department and site, and changes no count. It lists the new name in place of the old, and renames no other. One that's refused, or gives the same name, changes nothing. At the moment that a name is added or given, no other crowd is shown by it.
- Disabling an account, or giving it a role in the office, erases its profile.
- Disabling an active administrator, or giving them another role, has the accounts library withdraw every unaccepted invitation to the office. No other is withdrawn, except by hand.

### By the compiler

- A profile, or a person's list of questions, is opened only for its owner, to count a crowd, or to check the rules.
- There's no other way to disable an account or change its role, and only an invitation's account can be removed.
- No code sets someone's address or password for them, or hands over their link in place of mailing it.
- Only the code for account mail writes to the log or uses the mail library.

## What is only tested

Three rules aren't proved, but are checked before each change is saved. Only active employees are left with profiles, only an administrator sets someone else's name, and what's new is dated today, give or take a day.

Everything else is only tested, by `stet test --scripts`. That includes:

- **The whole page,** with each count, drawing and wording, and what the warning about giveaways finds.
- **That valid calls work.** For instance, five people are enough to ask, earlier questions go on with fewer, and an asker gets all twenty steps. The limit of ten questions a day is only tested too.
- **Offers and checks.** Each request comes with an offer, the count so far is right, and a block is given the right reason. A check is saved as it was sent, names only what's listed, and is refused after the exact department or site.
- **The other ways that a secret could leak.** Each role is refused the others' screens. Ids don't show the order of asking, and Stet's own log lines give nothing away. Nor does inviting or withdrawing, or the order or refusal of what an employee is sent.
- **Conversations.** Nothing is left out of one, and each line has the right speaker.
- **Names.** The right ones are accepted, the others stay listed after a rename, and an old name starts empty when it's listed afresh. Profiles, checks, conversations and the desk use the new name.
- **Invitations.** A withdrawn one's link fails and it leaves the list, a refused change withdraws none, and someone who has enrolled can't be withdrawn.
- **Sign-ins.** One ends on time, can then call nothing, and isn't lengthened by what others do.
- **That nothing typed is left on the device.** No browser but Chromium has been tried.

Counts and releases, the lists of names, invitations and sign-ins are each compared with a plain model.

## Its limits

### What it can't hide

It has to trust its administrators and whoever runs the server, as [Putting it online](#putting-it-online) explains. Nor can it hide these:

- **What people type.** The page warns an employee who types their own email address, name, department or site, but doesn't stop them. A story, a way of writing or a name from before a rename can still give them away. A lone word of up to three letters is only noticed with its own capitals, since "it" isn't IT.
- **When they write.** The desk shows only days, but an adviser who is watching sees messages arrive.
- **What declining suggests.** If everyone could share their department but the two in Legal, an adviser may guess that whoever declines is one of them. So prefer a check, though silence on one can still point to an asker who no longer fits what they've shared.
- **What several checks add up to.** They can narrow someone down as far as any crowd of five, even to the month that they started in.
- **What the office knows already.** A crowd includes those who joined or moved after the asking, and the office may know who they are. An administrator sees who hasn't accepted an invitation, so if only five have, a question shows that they've all enrolled. They could also disable someone while an adviser watches whether a conversation stops.
- **Small counts, from colleagues.** Employees see exact counts, even under five. By changing their own profile, one can learn how many people have any set of details, and whose they are if they know who has just enrolled.
- **That someone asked, from whoever can see their browser.** Its history and saved sign-ins show that, so employees should use a private window.
- **A browser that's left signed in.** It shows its owner's questions until 30 minutes after its last use, or 12 hours after signing in. An open screen may take half a minute more to hide, or if it can't reach the server, until 30 minutes after its last click. A tab in the background only finds out once it's shown, so it can be glimpsed. A hidden screen stays in the tab's memory, where developer tools can find it, until they sign out.

### Other limits

- Nobody checks that a profile is true.
- Advisers' and administrators' accounts can't ask.
- The five include the asker, unless they've moved since an earlier share on that question.
- An employee can ask ten questions a day, since nobody could trace a flood of them.
- A Share can't be called back once it's pressed, even offline. It may still be released when the network returns, though "Don't share" was pressed after it.
- Sharing sends back all that's been released on the question, which has to fit in about 2 MB. That's some thirty answers that each have a thousand long names.
- A long name of a department or a site pushes the Share button off a phone's screen.
- A department or a site that's removed and listed again with another spelling, even in its capitals, is a separate crowd. To keep its people together, rename it instead.
- Two crowds can be shown by one name, if both were removed as Legal and a third has that name now, or if an earlier release listed a "Legal (former)". They're counted apart, so someone in one answers no to a check that names the other. Renaming the listed one clears the second case.
- The profile, invitation and Rename forms don't ask before a reload loses what's in them. Escape, or a click outside, can lose what's in a dialog.
- When an administrator loses that post, employees' invitations stay, and so does any invitation to the office that was accepted in time. So look through the list of people afterwards.

## Putting it online

**First choose administrators from outside the personnel office.** They keep the accounts, and the program can't tell a made-up employee from a real one. With made-up accounts, an administrator could read the desk or pad a crowd, and just one is enough to work out a profile, by watching the counts while its owner enrolls or is disabled. Every administrator sees every account and can demote or disable the others, so have more than one.

**Keep the server and the mail out of the office's hands too.** The data folder and its backups link people to their questions. The log has sign-ins and, when the server is overloaded, the busiest accounts. Whoever controls a mailbox can reset that account's password.

Stet's pages are experimental, and `stet doc KNOWN.pages` lists their known bugs.

For a hosting service, run `stet release --verify --target x86_64-linux-gnu` and then `stet deploy docker`, which adds a Dockerfile and out/backup. Ship everything in out/, and give it these settings. `stet doc DEPLOY BACKUPS` has the rest.
- HOST=0.0.0.0 serves other machines, and PORT is 8080 by default. HOSTS lists the names that people call it by, separated by commas, such as notes.example.com or a router's nas.lan or nas.fritz.box. The server refuses any other, apart from an address or a local name such as localhost.
- STET_BEHIND_PROXY=https says that a proxy in front of it handles TLS. With no proxy, as on a local network, set it to `none`. Passwords and cookies then travel unencrypted.
- DATA is the folder that it saves in, which has to be on a disk that lasts. After the first start, set DATA_THERE=1, so that it won't start empty if that disk is missing. Back it up with `out/backup --from FOLDER --to NEW_FOLDER`, and never with cp.
- A release from before renaming refuses the data that this one saves, so back it up before upgrading.
- ADMIN_EMAIL and ADMIN_PASSWORD add an admin. Use an address that's yours, since its mail can reset the password. If no admin can sign in, a new address adds another.
- SMTP is the mail relay's HOST:PORT, and SMTP_LOGIN is user:password@HOST if it needs a login. MAIL_FROM is the sender's address, and SITE_URL is where a mail's links lead.
- TZ is the office's time zone, such as Europe/London, which decides the day that a message is dated.
- Leave STET_AUDIT unset. Auditing every call would log who asked each question. For the same reason, the log leaves out refused requests, and with them the lines that say the server has started or stopped.

## The code

The server is in src/, the screens are in site/src/, and share/ has what both sides use. `stet run --watch` serves the app at http://127.0.0.1:8081, and follows your edits. After changing a saved type, run `stet accept`.

- src/state.stet has the data, and src/rules.stet has the rules that every change keeps.
- src/access.stet says who may see what, src/crowd.stet counts, and src/disclosure.stet releases.
- src/naming.stet keeps the names of departments and sites.
- src/privacy.stet and src/privacy/ have the proofs about secrets and offers. A new query or mutation needs one of its own, though src/privacy.tests tries it unasked.
- src/helpers.tests sets up the tests' scenes. The search in src/access.tests reports any call that it never got to work as not tested, such as setting a password or withdrawing an invitation. Scenes cover those.

The page uses Stet's look, data_table, tabs, dialog, menus, toasts and combobox. It leaves relative_time, since no times are kept, and panes, shortcuts and tooltips, since its screens are single pages with few controls.
