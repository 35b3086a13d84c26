# Twelve Chains, Twelve Scales

A hotel group's chains ask their guests for ratings on different scales. Each chain's manager enters how many guests gave each mark in a quarter. An analyst picks a mark at one chain, sees its equivalent at the others with the distributions side by side, and closes the quarter when the counts are in.

A mark is translated by where it falls among its chain's own reviews. If 35% of a chain's guests gave less than a 4 and 35% gave a 4, the middle of those 4s is 52.5% of the way up. Its equivalent is whatever the guest who is 52.5% of the way up gave at the other chain.

## Starting it
    ADMIN_EMAIL=you@example.com ADMIN_PASSWORD=a-long-password stet run --watch

Open http://127.0.0.1:8081 and sign in. Add the chains, invite their managers under People, and open a quarter. With no mail settings, each invitation's link is printed in the terminal. To look around first, /example has twelve made-up chains. The server starts with no settings too, but nobody can sign in until it has been given an admin.

`stet prove` and `stet test` check it. The tests and `--watch` need Node 22.15 or later, and one test needs Chromium.

## What's proved
About the translation, for all counts (share/translation.stet):
- It always gives a result, which is a real mark of the other scale that some guest there gave.
- A higher mark never translates to a lower result than a lesser mark does.
- The middle of the mark's guests lies within the result's share of the other chain's guests.
- Between two chains with the same counts, a mark that a guest gave translates to itself.
- Every guest is counted once, below a mark, at it or above it (share/tally.stet).

About saved data, for every mutation, and checked again on every save (src/state.stet):
- Only a chain's own manager changes its counts, and only while the quarter is open.
- A closed quarter stays closed.
- No save of counts is ever edited or removed, and each is on its chain's scale and in its saver's name.
- Only an analyst or an admin opens or closes a quarter, sets up a chain, or says who manages it.

About reading (src/access.stet): only one function can hand out saved counts, and it gives a manager another chain's only for a closed quarter.

These proofs take Stet's store and sign-in on trust.

## What's only tested
- That the counts which were typed are the ones saved, and that the newest save is the one shown.
- That a manager can't tell in some other way whether another chain has reported, or read its history.
- Everything on the page: which counts it translates, its percentages, averages, overlaps, drawings, tables and downloads.
- Out-of-date screens, people acting at once, lost replies, crashes and restarts.
- Accounts, and the rest of the rules in NOTES.md.

## Finding your way
share/ has the arithmetic, which the server and the page both use. src/ is the server: start at state.stet and access.stet. site/src/ is the page, which starts at app.stet. NOTES.md has the rules, and the questions that the brief left open.

The tables are Stet's extra/data_table. The counts form leaves out its `grid`, which hands over each cell's edit by itself, because a quarter's counts are checked and saved together. Stet has no part for charts, so the bars and strips are plain elements.

An admin can demote or disable any other admin. An analyst invites the managers, so could invite a second address of their own. The history shows which account saved each count.

## Putting it online
For a hosting service, run `stet release --verify --target x86_64-linux-gnu` and then `stet deploy docker`, which adds a Dockerfile and out/backup. Ship everything in out/, and give it these settings. `stet doc DEPLOY BACKUPS` has the rest.
- HOST=0.0.0.0 serves other machines, and PORT is 8080 by default. HOSTS lists the names that people call it by, separated by commas, such as notes.example.com or a router's nas.lan or nas.fritz.box. The server refuses any other, apart from an address or a local name such as localhost.
- STET_BEHIND_PROXY=https says that a proxy in front of it handles TLS. With no proxy, as on a local network, set it to `none`. Passwords and cookies then travel unencrypted.
- DATA is the folder that it saves in, which has to be on a disk that lasts. After the first start, set DATA_THERE=1, so that it won't start empty if that disk is missing. Back it up with `out/backup --from FOLDER --to NEW_FOLDER`, and never with cp.
- ADMIN_EMAIL and ADMIN_PASSWORD add an admin. Use an address that's yours, since its mail can reset the password. If no admin can sign in, a new address adds another.
- SMTP is the mail relay's HOST:PORT, and SMTP_LOGIN is user:password@HOST if it needs a login. MAIL_FROM is the sender's address, and SITE_URL is where a mail's links lead.
