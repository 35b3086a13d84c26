# Twelve Chains, Twelve Scales

A hotel group's chains ask their guests for ratings on different scales. Each chain's manager enters how many guests gave each mark in a quarter. An analyst picks a mark at one chain, sees its equivalent at the others with the distributions side by side, and closes the quarter when the counts are in.

A mark is translated by where it falls among its chain's own reviews. If 35% of a chain's guests gave less than a 4 and 35% gave a 4, the middle of those 4s is 52.5% of the way up. Its equivalent is whatever the guest who is 52.5% of the way up gave at the other chain. Exactly between two marks, it's the lower one.

Translate takes one quarter, or a span of up to twelve. For a span, each chain's counts are added up, mark for mark, and translated in the same way. A link such as /translate?quarter=2026-Q1&last=2026-Q4 keeps the span.

Closing a quarter emails each manager of a chain that has counts in it: the chain's figures, what its commonest mark translates to at the others, and a link to Translate. The mail is queued with the closing and sent afterward, so it outlasts an outage or a restart. For seven days after the closing, a mail that the relay refuses is tried again too, whatever the reply. After that, one that's refused as a bad address or message is logged and dropped, so put a relay's settings right within the week.

## Starting it
    ADMIN_EMAIL=you@example.com ADMIN_PASSWORD=a-long-password stet run --watch

Open http://127.0.0.1:8081 and sign in. Add the chains, invite their managers under People, and open a quarter. With no mail settings, `stet run` prints each mail in the terminal, including an invitation's link. To look around first, /example has twelve made-up chains. The server starts with no settings too, but nobody can sign in until it has been given an admin.

`stet prove` and `stet test` check it. The tests and `--watch` need Node 22.15 or later, and those that measure the page need Chromium.

## Limits
- Chains are listed by name, whatever its case, but a name that begins with an accented letter comes after Z. So Élan follows Zephyr, on the page, in downloads and in the mail.
- Some names that look alike are accepted, such as "Alder" beside one with a Cyrillic А or a blank Braille character, or "HarborHouse" beside "Harbor House".
- A scale has every whole mark from 0 or 1 up to a highest mark between 2 and 10.
- A count is at most 99,999,999. A span's totals may pass that, and stay exact.
- A mail that the relay still refuses as bad seven days after the closing is dropped, and the site has no way to send it again.

## What's proved
The proofs cover the arithmetic of a translation, and what the server saves and sends. What a page or a mail shows is only tested, and so is every percentage, average and flag for few guests.

About the translation, for all counts of one quarter or a whole span (share/translation.stet):
- It always gives a result, which is a real mark of the other scale that some guest there gave.
- A higher mark never translates to a lower result than a lesser mark does.
- The middle of the mark's guests lies within the result's share of the other chain's guests. If it's exactly between two marks, the result is the lower one.
- Between two chains with the same counts, a mark that a guest gave translates to itself.
- The marks that it "overlaps" are exactly those whose share overlaps its own. They include its equivalent, unless nobody gave the mark.
- Every guest is counted once, below a mark, at it or above it (share/totals.stet).
- The page's own function for an equivalent at another chain also gives a mark that some guest there gave, and keeps the marks' order (site/src/choice.stet). That it gives the translation above is only tested.

About a span, in what the server sends (share/span.stet and pooling.stet, src/pooled_counts.stet and comparison.stet):
- A person gets the span that they ask for if they may compare both of its ends, and otherwise it's refused. A retired chain's manager is told of the retirement instead.
- A span that's backward, or longer than twelve quarters, gets no counts.
- A chain's total for a mark is exactly the sum of its newest saved counts in the quarters that are listed as used. Those are all on one scale, and none is listed twice. Adding them up never overflows.
- A quarter that was never opened, or that the person may not compare, is left out and named. For every other quarter, each chain says either that it was used or why it wasn't, and that reason is true.
- A chain is added up on the scale of its newest counts in the quarters that remain, and every quarter on that scale is used. No chain that has counts in them is missing.
- A translation lands on a mark that a guest gave in one of the quarters that were added up.
- All the counts that a manager is sent to compare are from closed quarters. That nothing else in the reply gives away another chain's open counts is tested, and rests on the rules for reading counts, below.

About the results that a mail is written from (src/results.stet, share/totals.stet):
- A person has results if they manage the chain, the quarter is closed, and the chain has counts in it. Otherwise they have none.
- Each chain in them has its own name and its final counts, on the scale that they were given on. Taking the stray spaces out of that name is only tested.
- The mark is the chain's commonest, and the lowest of any that tie. Each other chain's mark is that mark's translation, and no chain that has counts is left out.
- A retired chain's manager gets no other chain, and isn't told whether there are any.
- The mail itself is only tested: who gets it, the figures that it prints from these results, and the order of its lines.

About saved data, for every change that the server can make, including any that's added later (src/state.stet). Each rule is also checked whenever a change is saved.
- Only a chain's own manager changes its counts, and only while the quarter is open and the chain isn't retired.
- A quarter isn't opened before it begins, or closed if nothing has ever been saved for it. A closed quarter stays closed, and one that has saves isn't removed.
- A chain's scale doesn't change while it has counts in an open quarter. A chain is never removed, and a manager's chain exists.
- No save of counts is ever edited or removed, and each is on the scale that its chain had at the time. Each save and each closing has the account that made it, and the time.
- A chain's saves for a quarter are numbered from 1 with no gaps, so the newest is always found.
- A chain adds a save to a quarter only if it has made fewer than 100, or one of its last 100 is 60 minutes old. So it never adds more than 100 in any 60 minutes, going by the server's clock while that isn't set back (src/saves.stet).
- Only an analyst or an admin opens or closes a quarter, sets up a chain, or says who manages it.

About the counts that are saved and sent (src/counts_proofs.stet, counts.stet, save_limit.stet, comparison.stet and my_chain.stet):
- After a save, the chain's counts are the ones that the form sent, mark for mark, with a blank as 0. After a withdrawal it has none. Neither changes another chain's or another quarter's.
- If fewer than 100 of a chain's saves for the quarter are under 60 minutes old, the server's code accepts a fair save or withdrawal. That's one from a manager who may change the counts and began from the newest ones. A save also needs a count for each mark, and at least one guest. One that changes nothing is accepted even at the limit.
- At the limit, the wait is the fewest whole minutes until one of the chain's last 100 saves is 60 minutes old. That the message gives that number is only tested.
- A chain's form is sent at most fifty saves of its history, however many there are.
- The counts that are sent for a chain's form, for My chain and for Translate are that chain's newest for that quarter.
- Someone who asks to compare one quarter is sent that quarter first. No quarter that's sent for comparing leaves out a chain that has counts.
- A retired chain's manager is sent no quarters to compare, and is told that their chain is retired. Nobody else gets that answer.

About ending a quarter (src/quarters_proofs.stet):
- No quarter is stuck open. Whatever has been saved or withdrawn, the server's code accepts an analyst's removal of it, or else their closing from a screen that's up to date. That the page offers the right one is only tested.

About who can read counts (src/access.stet, and the claims in src/main.stet):
- An analyst can read any save, and a manager any of their own chain's.
- Of another chain's saves, a manager can read only the last one in a closed quarter, and only while their own chain isn't retired. Someone who has no chain can read none.
- A request has no other way to read a save.
- The job that mails a manager their results reads only a closed quarter's final counts: their own chain's, and the others' unless theirs is retired.
- Counting saves doesn't tell a manager whether another chain has reported in an open quarter, or in any quarter while their own is retired.

### Where the proofs stop
- They take Stet's store, sign-in and calendar on trust, and that a mutation's `user` and `tx` are the same person.
- They go by the role that an account has. That only an admin gives out roles is only tested.
- They end at what the server receives and replies, at the results that a mail is written from, and at the functions in share/ and site/src/choice.stet. None is about what the page draws.
- The claims about who can read don't cover a copy of the counts that's saved elsewhere, a new method of `State` that reads the table, a route that asks with an edited copy of the `State`, or how long a reply takes.
- They're about this build's changes. Rows from another release or a backup are only tested against `State.invariants`.

## What's checked at run time
- Only an analyst can set someone else's name. That's checked on every save.
- A new release doesn't start on saves that have a gap in their numbers or the wrong owner, or on a manager whose chain doesn't exist.

## What's only tested
- That no reply tells a manager whether another chain has reported in an open quarter, what its counts were before a correction, or another member's email address, and that none tells a retired chain's manager what another reported, or whether it did. These tests call every route that the server has, apart from signing out and the stream of live changes, but would miss a leak that needs an optional argument or a value which they don't guess. Two more check that the stream sends nothing to a retired chain's open Translate when another chain saves or a quarter closes, or to a manager's open span when another chain corrects an open quarter.
- That a fair request of any other kind is accepted. src/model.tests takes generated steps on the server and on a plain model of NOTES.md, and compares them. That includes who can be given a chain, a chain at its limit of saves, pooling a span, closing a quarter from an old screen, and who is mailed.
- The mail: who gets one, its wording, and that its guests, average, shares, marks and flags are those on the page that it links to. So is that a quarter closes whatever the relay does, that the mail goes after an outage or a crash, that no refusal is final for seven days, and that an address which the relay refuses holds up no other.
- Everything else on the page: what its form sends, which counts it translates, its percentages, averages, flags, drawings, tables and downloads, how it words a span's quarters, the example's spans, and that Every mark scrolls to the chosen mark.
- The older saves in a history, the addresses beside them and that none is cut off, the analyst's list of who has reported, which quarters My chain lists, which quarter Translate opens at, which earlier quarters Over time covers for one quarter, and whether a quarter is said to be open.
- That unsaved counts come back, typed or pasted, and only in their own form and for their own account.
- Out-of-date screens, people acting at once, lost replies, crashes and restarts.
- Accounts, that chains' names differ and lose their stray spaces, and the rest of the rules in NOTES.md.

## Finding your way
share/ has the arithmetic, which the server and the page both use. src/ is the server: start at state.stet, saves.stet and access.stet. site/src/ is the page, which starts at app.stet. NOTES.md has the rules, and the owner's answers to what the brief left open.

The tables are Stet's extra/data_table. The counts form leaves out its `grid`, which hands over each cell's edit by itself, because a quarter's counts are checked and saved together. Stet has no part for charts, so the bars and strips are plain elements.

The limit on saves is read from the history, so it stores nothing of its own. Stet keeps a note of each call for a day, to recognize a repeat, even if the save was refused or changed nothing. That's about half a kilobyte a call, and it stops an account at 100,000 in a day.

## Putting it online
For a hosting service, run `stet release --verify --target x86_64-linux-gnu` and then `stet deploy docker`, which adds a Dockerfile and out/backup. Ship everything in out/, and give it these settings. `stet doc DEPLOY BACKUPS` has the rest.
- HOST=0.0.0.0 serves other machines, and PORT is 8080 by default. HOSTS lists the names that people call it by, separated by commas, such as notes.example.com or a router's nas.lan or nas.fritz.box. The server refuses any other, apart from an address or a local name such as localhost.
- STET_BEHIND_PROXY=https says that a proxy in front of it handles TLS. With no proxy, as on a local network, set it to `none`. Passwords and cookies then travel unencrypted.
- DATA is the folder that it saves in, which has to be on a disk that lasts. After the first start, set DATA_THERE=1, so that it won't start empty if that disk is missing. Back it up with `out/backup --from FOLDER --to NEW_FOLDER`, and never with cp.
- ADMIN_EMAIL and ADMIN_PASSWORD add an admin. Use an address that's yours, since its mail can reset the password. If no admin can sign in, a new address adds another.
- SMTP is the mail relay's HOST:PORT, and SMTP_LOGIN is user:password@HOST if it needs a login. MAIL_FROM is the sender's address, and SITE_URL is where a mail's links lead. Without all three of SMTP, MAIL_FROM and SITE_URL, quarters close with no mail.
