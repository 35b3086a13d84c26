# Reviews

## 2027-01-09, at a891335
There are three bugs: one loses mail, and two are small ones about chains' names. I found no wrong figure, no lost counts, and no way to read or change counts that the rules keep from someone.

### Bugs, worst first
**1. A relay that's set up wrongly for a moment loses a quarter's mail for good.**
- Input: the relay answers every `RCPT TO` with `550 relay not permitted`. An analyst closes a quarter that has five managers to mail. Ten seconds later the relay is put right, and the server is restarted.
- Right answer: all five get their mail. NOTES.md says that a mail is tried again unless "the relay says that the address or the message itself is bad", and this reply says neither.
- What happened: each was tried once, and none arrived. The log says `"result mails" has given up on 5 jobs`. The quarter's page says nothing, and there's no way to send them again.
- These replies to `RCPT TO` also lost the mail, with no second try in 14 minutes and a restart:
  - `550 Sender verify failed`
  - `550 SMTP AUTH is required for message submission`
  - `553 sorry, that domain isn't in my list of allowed rcpthosts (#5.7.1)`
  - `552 5.2.2 Mailbox full`
- After `550 5.7.1 Relaying denied`, or that same 552 given at the end of `DATA`, the mail arrived five minutes later.

**2. A name that begins with an accented letter comes after Z.**
- Input: Alder, Élan, Fjord and Zephyr have counts, and the quarter is closed.
- Right answer: Alder's mail lists Élan, Fjord and Zephyr, since NOTES.md has them "in order of name". Sorting Every mark by its Chain heading does put É among the Es.
- What happened: it lists Fjord, Zephyr and Élan. Chains, Translate and the downloads have that order too.

**3. Two chains can have names that look the same.**
- Input: with a chain named "Alder", add one named "Alder" followed by U+2800, the blank Braille character.
- Right answer: "Another chain has that name." NOTES.md rules out names that differ only by "spacing or any invisible characters".
- What happened: it's added, and Chains shows two rows that both read "Alder". A control character, U+0001, is accepted too. The page draws that as a box, and the mail as a space.

### For the owner to decide
I saw each of these. None breaks a rule, but each could hurt someone.
- **A slip in the mail settings means that a quarter is never mailed.** `MAIL_FROM="Hotels <app@example.com>"` counts as not being set up, so the server starts and quarters close. Putting it right sends nothing. Should an analyst be able to see who was mailed, and send the results again?
- **One quarter's download doesn't flag a chain with few guests.** The page said "Only 2 guests" for Cedar, and the file gave its marks like any other chain's. Should it give the guests, as a span's does?
- **Picking a quarter can swap the chain without a word.** With Birch's 3 of 10 chosen, a quarter in which Birch has no counts shows Alder's 3 of 5. The heading changes, but nothing says why, and the link still names Birch. Should the page say so?
- **Inviting someone again can take their chain away.** That's how an expired invitation is renewed, and the form starts at "No chain". Bea lost Birch that way, with no warning. Should she keep it?
- **Some mails link to a page that has no figures.** A retired chain's managers, and those of a chain that reported alone, are told to "Open Translate at this mark", which only says why it can't translate. Should their link lead to their own counts?
- **A manager can't tell when an analyst saves under her name.** An analyst invited a second address of her own as "ann", and changed Alder's counts. You've accepted that because the history gives the address, but only analysts see it. The real Ann sees a save by "ann". Should she see addresses too?
- **A crash can send a mail twice,** as NOTES.md says. Killing the server just after a closing sent 61 mails to 60 managers, and the two copies shared a Message-ID.

### What I tried
Most of this was on the built server, with a stand-in mail relay and Chromium. The counts form was also tried in scenes.
- **Figures:** twelve chains over fifteen quarters, with ties, marks that nobody gave, the largest counts, missing counts and changes of scale. The translations in 146 mails, and on the page for random spans as an analyst and a manager, all matched a separate calculation in exact fractions.
- **Callers:** a stranger, another chain's manager and an admin asking for what isn't theirs, a repeated save, eight saves at once, eight closings at once, a demotion under an open screen, and the limit on saves across a restart.
- **Mail:** 21 kinds of refusal, a relay that hangs on some addresses, a kill while sending, missing settings, odd addresses, and names with markup, line breaks, emoji or what looks like a header.
- **The page:** odd typing and pastes, a change of scale under a form, withdrawing and closing from an old screen, Back, going offline, bad links, a mail's link while signed out, downloads with a formula for a name, and Every mark at 390 and 320 pixels.
- **Size and damage:** with 60 chains and 40 quarters at the largest counts, the list of quarters and a twelve-quarter span each took under 20 ms. With its data file cut short, the server refuses to start and says why.

### What's called proved
In a scratch copy I made these seven slips together, and all 152 claims still proved. None is in the program. README.md now says that each job is only tested.
- The page translates the lowest mark, whichever was picked.
- The average is a tenth of what it should be.
- The mail gives the share above as the share below.
- The mail goes only to those who haven't accepted their invitation.
- My chain leaves out closed quarters.
- Translate opens at the wrong quarter.
- Setting a role doesn't check for an admin.
