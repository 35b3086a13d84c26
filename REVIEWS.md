# Reviews

Each review describes the program at the commit that it names. NOTES.md and README.md say what holds today.

## 2027-01-09, at a891335
There are three bugs: one loses mail, and two are small ones about chains' names. I found no wrong figure, no lost counts, and no way to read or change counts that the rules keep from someone.

### Bugs, worst first
**1. A relay that's set up wrongly for a moment loses a quarter's mail for good.**
- Input: the relay answers every `RCPT TO` with `550 relay not permitted`. An analyst closes a quarter that has five managers to mail. Ten seconds later the relay is put right, and the server is restarted.
- Right answer: all five get their mail. NOTES.md says that a mail is tried again unless "the relay says that the address or the message itself is bad", and this reply says neither.
- What happened: each was tried once, and none arrived. The log says `"result mails" has given up on 5 jobs`. The quarter's page says nothing, and there's no way to send them again.
- These replies to `RCPT TO` also lost the mail, with no second try in 14 minutes and a restart:
  - `550 Sender verify failed`
  - `550 SMTP AUTH is required for message submission`
  - `553 sorry, that domain isn't in my list of allowed rcpthosts (#5.7.1)`
  - `552 5.2.2 Mailbox full`
- After `550 5.7.1 Relaying denied`, or that same 552 given at the end of `DATA`, the mail arrived five minutes later.

**2. A name that begins with an accented letter comes after Z.**
- Input: Alder, Élan, Fjord and Zephyr have counts, and the quarter is closed.
- Right answer: Alder's mail lists Élan, Fjord and Zephyr, since NOTES.md has them "in order of name". Sorting Every mark by its Chain heading does put É among the Es.
- What happened: it lists Fjord, Zephyr and Élan. Chains, Translate and the downloads have that order too.

**3. Two chains can have names that look the same.**
- Input: with a chain named "Alder", add one named "Alder" followed by U+2800, the blank Braille character.
- Right answer: "Another chain has that name." NOTES.md rules out names that differ only by "spacing or any invisible characters".
- What happened: it's added, and Chains shows two rows that both read "Alder". A control character, U+0001, is accepted too. The page draws that as a box, and the mail as a space.

### For the owner to decide
I saw each of these. None breaks a rule, but each could hurt someone.
- **A slip in the mail settings means that a quarter is never mailed.** `MAIL_FROM="Hotels <app@example.com>"` counts as not being set up, so the server starts and quarters close. Putting it right sends nothing. Should an analyst be able to see who was mailed, and send the results again?
- **One quarter's download doesn't flag a chain with few guests.** The page said "Only 2 guests" for Cedar, and the file gave its marks like any other chain's. Should it give the guests, as a span's does?
- **Picking a quarter can swap the chain without a word.** With Birch's 3 of 10 chosen, a quarter in which Birch has no counts shows Alder's 3 of 5. The heading changes, but nothing says why, and the link still names Birch. Should the page say so?
- **Inviting someone again can take their chain away.** That's how an expired invitation is renewed, and the form starts at "No chain". Bea lost Birch that way, with no warning. Should she keep it?
- **Some mails link to a page that has no figures.** A retired chain's managers, and those of a chain that reported alone, are told to "Open Translate at this mark", which only says why it can't translate. Should their link lead to their own counts?
- **A manager can't tell when an analyst saves under her name.** An analyst invited a second address of her own as "ann", and changed Alder's counts. You've accepted that because the history gives the address, but only analysts see it. The real Ann sees a save by "ann". Should she see addresses too?
- **A crash can send a mail twice,** as NOTES.md says. Killing the server just after a closing sent 61 mails to 60 managers, and the two copies shared a Message-ID.

### What I tried
Most of this was on the built server, with a stand-in mail relay and Chromium. The counts form was also tried in scenes.
- **Figures:** twelve chains over fifteen quarters, with ties, marks that nobody gave, the largest counts, missing counts and changes of scale. The translations in 146 mails, and on the page for random spans as an analyst and a manager, all matched a separate calculation in exact fractions.
- **Callers:** a stranger, another chain's manager and an admin asking for what isn't theirs, a repeated save, eight saves at once, eight closings at once, a demotion under an open screen, and the limit on saves across a restart.
- **Mail:** 21 kinds of refusal, a relay that hangs on some addresses, a kill while sending, missing settings, odd addresses, and names with markup, line breaks, emoji or what looks like a header.
- **The page:** odd typing and pastes, a change of scale under a form, withdrawing and closing from an old screen, Back, going offline, bad links, a mail's link while signed out, downloads with a formula for a name, and Every mark at 390 and 320 pixels.
- **Size and damage:** with 60 chains and 40 quarters at the largest counts, the list of quarters and a twelve-quarter span each took under 20 ms. With its data file cut short, the server refuses to start and says why.

### What's called proved
In a scratch copy I made these seven slips together, and all 152 claims still proved. None is in the program. README.md now says that each job is only tested.
- The page translates the lowest mark, whichever was picked.
- The average is a tenth of what it should be.
- The mail gives the share above as the share below.
- The mail goes only to those who haven't accepted their invitation.
- My chain leaves out closed quarters.
- Translate opens at the wrong quarter.
- Setting a role doesn't check for an admin.

## 2027-01-09, a second look, at 446c49f
This looked where the review above didn't. The code hasn't changed, so that one's three bugs are still open. There are two more, both small. I found no wrong figure, no lost save, and no way to read or change counts that the rules keep from someone.

### Bugs, worst first
**1. The history cuts off a long address, so two accounts can look like one.**
- Input: Alder's manager is `annemarie.vandenberghe@alder-hotels-and-resorts.example`, and has saved counts. An analyst invites `annemarie.vandenberghe@alder-hotels-and-resorts.example.ida-at-home.example` under the same name, and changes the counts from that account. An admin opens Alder's counts on a phone 390 pixels wide.
- Right answer: each save shows its whole address. NOTES.md says that an analyst sees "the address of whoever saved them", and the owner lets analysts invite managers because that's "enough to show" a second address.
- What happened: both saves read "Annemarie van den Berghe" and `annemarie.vandenberghe@alder-hotels-and-resorts.e…`. At 1,280 and 1,920 pixels the second address is cut off too, after about sixty characters, and pointing at it shows no more.
- A long name hides the time of the save in the same way. On the phone, a save by "Maria de los Ángeles Fernández-Villaverde y Castellanos" has no date or time.

**2. A space after a chain's name shows up in the mail.**
- Input: add a chain by typing "Cedar ", with a space at the end, as a phone's keyboard often leaves. It reports, and the quarter is closed.
- Right answer: the subject is "Cedar's results for Q4 2026", and the others' line begins "Cedar: ", as NOTES.md words them. Chains shows the name as "Cedar", so the analyst can't see that anything's wrong.
- What happened: the subject is "Cedar 's results for Q4 2026", the text has "Cedar  had only 80 guests", and every other manager gets a line like "Cedar : 3 on 1 to 5".

**More inputs for bug 3 of the review above.** Beside "Harbor House", the same name is accepted with U+3164, a blank character, in place of its space. So is "HarborHouse", though NOTES.md says "whatever its spacing". Beside "Alder", so is "Аlder" with a Cyrillic А.

### For the owner to decide
I saw each of these. None breaks a rule, but each could hurt someone.
- **A quarter that's opened by mistake can be stuck open.** An analyst opened Q4 2025, and a manager saved counts there and then withdrew them. Removing it is refused because counts were saved, and closing it because there are none. It stays on My chain as a quarter to enter, and the only way out is to close it with counts that don't belong there. Should a quarter be removable, or closable, once all of its counts are withdrawn?
- **Withdrawn counts can't be read again.** After a withdrawal the form is blank, and the history has only "Entered 200 guests" and the marks that were corrected since. The save is kept, but the page doesn't show its count for each mark. So a manager who used the wrong quarter has nothing to copy from. Should the history show a save in full?
- **Pasted counts vanish without a word, where typed ones come back.** With 1, 2, 3, 4, 5 saved, Bo pasted 10, 20, 40, 70, 60, looked at My chain and pressed Back. The form had the old counts, and said "Saved". A reload did the same. A count that he typed was still there after Back, with "Not saved yet". Should a paste be kept too?
- **Over time doesn't flag a quarter that had few guests.** Cedar had 2 guests in Q2 2026 and over 1,000 in Q4. With Q4 chosen, or a span that has both, its mark for Q2 looks as sound as any other, on the page and in the download. The flag goes only by the chosen quarter or the span's total. Should each column have it?
- **Two analysts who open the same quarter can open two.** Ida's dialog suggested Q1 2027. When that was opened from elsewhere, her dialog changed to Q2 2026 with no message, and Open opened that. Should she be told that hers is already open?

### What I tried
This was on the built server, with a stand-in mail relay and Chromium, and in scenes.
- **Accounts:** two admins demoting each other at once, forty times, which always left one. Inviting an address that's taken, in another case, or of a higher rank. A link that had been replaced or withdrawn, or whose owner was disabled, and asking for a new one after an invitation had expired. Other sessions after a new password, joining with no invitation, and a restart with the first admin disabled.
- **Unsaved work:** a save that was sent offline while the scale changed, a closed tab, Back, a colleague's withdrawal, a closing, a move to another chain, and a session that ended under the form. Also Back after signing out, and changes made while the question before closing or withdrawing was open. Nothing was saved on the wrong scale or quarter.
- **Mail:** invitations, with one address that the relay hangs on, drops or refuses in five ways. That held up no other. Eight addresses that hang at once did hold up the rest, by a minute for results and about five for invitations. Links were right with a slash or a path at the end of SITE_URL.
- **Releases and data:** starting on the data of the release before the mail, which kept its counts and mailed only the quarter that was closed afterward. Going back to that release, a second server on the same folder, a folder that's missing, and one reached through a link.
- **The screens:** twelve of them at four widths from 320 to 1,280 pixels, with long, Arabic and Japanese names. Only a name with a word of 41 letters made a page too wide. Also entering counts by keyboard, the downloads' file names, and lists of over seventy chains and people.
- **Not tried:** the steps in README.md for a release, Docker and backups, and a relay that needs TLS or a login.
