# Twelve Chains, Twelve Scales

A hotel group's chains ask their guests for ratings on different scales, so a 4 at one can't be compared with an 8 at another. This web app translates between them. Each chain's manager enters how many guests gave each mark in a quarter. An analyst picks a mark at one chain, and sees its equivalent at the others, with the distributions side by side.

A mark is translated by where it falls among its chain's own reviews. Picture the guests in a line, from the lowest mark to the highest. A mark's place is the middle of those who gave it, and its equivalent is what the guest in the same place gave at the other chain. If that place is exactly between two marks, it's the lower one.

## An example
Start the server from this folder. The two settings add the first admin, without whom nobody can sign in.

    ADMIN_EMAIL=you@example.com ADMIN_PASSWORD=a-long-password stet run

1. Open http://127.0.0.1:8080, and sign in with that address and password.
2. Press **Try it on an example**, which has twelve made-up chains and saves nothing.
3. It begins at "4 of 5 at Cityline Express". There, 42.8% of the guests gave less than a 4, 39.8% gave a 4 and 17.4% gave more. So the middle of the 4s is 62.7% of the way up.
4. Each card below has the mark that's 62.7% of the way up at one chain:

| Chain | Mark | Chain | Mark |
|-|-|-|-|
| Alpenhof Lodges | 5 of 6 | Gatehouse Airport | 7 of 10 |
| Bellamy Grand | 10 of 10 | Harbor House | 4 of 5 |
| Cityline Express | 4 of 5 | Isola Boutique | 5 of 5 |
| Driftwood Resorts | 9 of 10 | Juniper Suites | 8 of 10 |
| Elmstead Inns | 5 of 5 | Kestrel Motor Lodges | 3 of 4 |
| Fjord & Fell | 6 of 7 | Lantern Hostels | 9 of 10 |

Isola Boutique is flagged with "Only 82 guests", since a few more reviews could move its mark.

## Using it for your own chains
1. An analyst or an admin adds each chain and its scale under **Chains**, and invites its manager under **People**. With no mail settings, `stet run` prints each mail in the terminal, including the invitation's link.
2. The analyst opens a quarter under **Quarters**.
3. Each manager types or pastes their counts under **My chain**.
4. Once two chains have counts, the analyst picks a chain and a mark under **Translate**. They can also pick a span of quarters, and each chain's counts are then added up, mark for mark.
5. The analyst closes the quarter. Its counts are then final, and the managers are emailed their results and can translate its marks too.

NOTES.md has the rules in detail.

## Limits
- A scale has every whole mark from 0 or 1 up to a highest mark between 2 and 10.
- A count is at most 99,999,999, and a span has at most twelve quarters. A span's totals may be larger than a count can be, and stay exact.
- A chain can save its counts for a quarter 100 times in an hour.
- An account can make 100,000 changes in a day, including those that are refused. To recognize a repeat, the server keeps about half a kilobyte on each for that long.
- Chains are listed by name, whatever its case, but a name that begins with an accented letter comes after Z. So Élan follows Zephyr, on the page, in downloads and in the mail.
- Some names that look alike are accepted, such as "Alder" beside one with a Cyrillic А or a blank Braille character, or "HarborHouse" beside "Harbor House".
- A mail that the relay still refuses as bad seven days after the closing is logged and dropped. The site has no way to send it again, so put a relay's settings right within the week.

## What's proved
`stet prove` shows that the following hold for every input. The proofs cover the arithmetic, and what the server saves and sends. What the page draws and how a mail is worded are only tested.

### The brief's promises
- Managers can change only their own chain's counts, and only until the quarter is closed. A closed quarter stays closed.
- A translation always lands on a real mark of the other scale, and one that some guest there gave.
- A higher mark never translates to a lower result than a lesser mark does.
- Every guest is counted once, as below a mark, at it or above it. Turning those counts into percentages is only tested.

### Translating
- The equivalent is the mark in the same place, as described at the top. So between two chains with the same counts, a mark that a guest gave translates to itself.
- The marks that it "overlaps" are exactly those whose guests stand beside its own.
- A person is sent the quarters that they ask for if they may compare the first and the last, and is refused otherwise, unless their chain is retired. A span that's backward or too long gets no counts.
- A chain's total is exactly the sum of its newest counts in the quarters that it lists as used. Those are all the compared quarters in which it has counts on its latest scale. For each of the others, it gives the true reason why it wasn't used. A quarter that isn't compared for any chain is named.
- No chain that has counts in the quarters that are compared is missing.

### Saving counts
- After a save, the chain's counts are the ones that the form sent, and after a withdrawal it has none. No other chain's or quarter's counts change.
- The counts that are sent for a form or for My chain are the newest ones, and a history is sent at most fifty saves at a time.
- No save is ever edited or removed. Each is on the scale that its chain had then, and each save and closing records who made it and when.
- A chain never adds more than 100 saves to a quarter in 60 minutes, unless the server's clock is set back. At that limit, the wait is worked out to the right minute, though the message that gives it is only tested.
- Below the limit, the app's own code accepts any valid save or withdrawal from a manager who may change the counts and began from the newest ones. It accepts one that changes nothing even at the limit.

### Chains and quarters
- Only an analyst or an admin opens or closes a quarter, sets up a chain, or says who manages it.
- A quarter isn't opened before it begins, closed with no saves, or removed once it has any. An analyst can always either close or remove an open one.
- A chain is never removed, and its scale doesn't change while it has counts in an open quarter. A retired chain's counts don't change.

### Who can read counts
- An analyst can read every save, and a manager those of their own chain.
- Of another chain, a manager can read only the final counts of a closed quarter, and can't count its saves in an open one. They can read nothing of it if they have no chain or a retired one.
- A retired chain's manager who asks to compare the chains is told of the retirement, and nothing else.
- A mail's results are only for a manager of that chain, once the quarter is closed. They have its final counts and its commonest mark, and that mark's translation at every other chain that has counts. If the chain is retired, they have no other chain.

### Where the proofs stop
- They take Stet's store, sign-in and calendar on trust, including who is said to be making a change. They go by the role that an account has.
- They're about the changes that this release makes. Data from another release or a backup is only checked as the server starts, and it won't start if a history has a gap or the wrong owner, or a manager's chain doesn't exist.
- Those about reading don't cover how long a reply takes. Nor would they notice new code that saved a copy of the counts elsewhere, read their table by a new method of `State`, or asked with an edited copy of the `State`.
- That only an analyst can set someone else's name isn't proved, but is checked on every change.

## What's only tested
`stet test` runs the real page against the real server. It needs Node 22.15 or later, and the tests that measure the page need Chromium.
- The tests check everything on the page: what its form sends, which counts and which mark it translates, and its percentages, averages, flags, drawings, tables, notices and downloads. That includes unsaved counts coming back, and fitting a phone.
- They check which quarter Translate opens at, which earlier ones Over time shows, and which My chain lists. They also check whether a quarter is said to be open, who is still to report, and the older saves in a history.
- They check who is mailed, that the mail's figures are the page's, and that it outlasts an outage, a crash or a refusal.
- They check accounts and invitations, that only an admin gives out roles, and how chains' names are tidied, sorted and told apart.
- They check that no reply hints at another chain's open or corrected counts, or gives a manager someone's address. Those tests call every route but signing out and the stream of live changes, which has two of its own. They'd miss a leak that needs an argument which they don't guess.
- They check that other fair requests are accepted, by comparing the server with a plain model of the rules. They also try out-of-date screens, people acting at once, lost replies and restarts.

## Finding your way
- share/ has the arithmetic, which the server and the page both use. Start at translation.stet.
- src/ is the server. Start at state.stet for what's saved, access.stet for who may do what, and comparison.stet for what Translate is sent. Each claim is in the file of the code that it's about, or in main.stet or a file that ends in _proofs.stet.
- site/src/ is the page, which starts at app.stet.
- Most tests are in src/, and what they share is in src/helpers/.

`stet run --watch` rebuilds the app as you edit it, and serves it at http://127.0.0.1:8081. It needs Node too.

The tables are Stet's extra/data_table. The counts form leaves out its `grid`, which hands over each cell's edit by itself, because a quarter's counts are checked and saved together. Stet has no part for charts, so the bars and strips are plain elements.

## Putting it online
For a hosting service, run `stet release --verify --target x86_64-linux-gnu` and then `stet deploy docker`, which adds a Dockerfile and out/backup. Ship everything in out/, and give it these settings. `stet doc DEPLOY BACKUPS` has the rest.
- HOST=0.0.0.0 serves other machines, and PORT is 8080 by default. HOSTS lists the names that people call it by, separated by commas, such as ratings.example.com. The server refuses any other, apart from an address or a local name such as localhost.
- STET_BEHIND_PROXY=https says that a proxy in front of it handles TLS. With no proxy, as on a local network, set it to `none`. Passwords and cookies then travel unencrypted.
- DATA is the folder that it saves in, which has to be on a disk that lasts. After the first start, set DATA_THERE=1, so that it won't start empty if that disk is missing. Back it up with `out/backup --from FOLDER --to NEW_FOLDER`, and never with cp.
- ADMIN_EMAIL and ADMIN_PASSWORD add an admin. Use an address that's yours, since its mail can reset the password. If no admin can sign in, a new address adds another.
- SMTP is the mail relay's HOST:PORT, and SMTP_LOGIN is user:password@HOST if it needs a login. MAIL_FROM is the sender's address, and SITE_URL is where a mail's links lead. Without all three of SMTP, MAIL_FROM and SITE_URL, quarters close with no mail.
