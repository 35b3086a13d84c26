# Notes
These are the program's rules, beyond what SPEC.md and README.md give. A rule that's marked *(owner)* is the owner's answer to something that the brief left open, as is README.md's way of translating a mark.

## Rules that always hold
- Only a chain's own manager changes its counts, and only while their quarter is open. An analyst or an admin can't.
- Only an analyst opens or closes a quarter, sets up a chain, or says who manages it.
- A closed quarter stays closed, even if a typing mistake is found in it afterward. *(owner)*
- An analyst can always either close or remove an open quarter.
- Counts are saved on their chain's scale, with one count for each mark.
- Every save is kept, under the name of whoever made it. A withdrawal of counts is a save too.
- No chain adds more than 100 saves to one quarter's history in any 60 minutes. Within that limit, a manager who may change their counts is never refused a valid save.
- Nothing is saved until the manager saves it, and unsaved counts never come back for another chain, quarter, scale or person.
- Nothing that a manager is sent depends on another chain's counts in an open quarter, so nobody can fit their figures to another chain's. Once it's closed, they see only the final counts. *(owner)*
- A manager whose chain is retired is never sent another chain's counts, or told whether it reported, for any quarter, on the site or by mail.
- Every guest is counted once: below a mark, at it or above it.
- For one quarter or any span, a translation lands on a real mark that some guest at the other chain gave, and a higher mark never translates to a lower result than a lesser mark does.
- A chain's pooled count for a mark is exactly the sum of its counts in the quarters shown as used, and those are all on one scale.
- Every figure in a mail is the one that the site gives for that quarter, from its final counts.
- A mail that's due isn't given up within seven days of the closing.
- Trouble with mail never stops or delays a closing, and one bad address never holds up anyone else's mail.

## People
- A visitor can only sign in. Nobody joins without an invitation, and withdrawing one ends its link and frees its address.
- A manager has one chain, and a chain may have several managers. They enter, correct and withdraw its counts, read its history, and translate marks in closed quarters. Until they're given a chain, they see no ratings.
- A manager loses their chain when they're disabled or given another role, and can't be given one while they're disabled.
- An analyst sees every chain's counts, and translates marks in open quarters too.
- An analyst invites the managers, so could invite a second address of their own. To reveal that, a history shows analysts the address of the account that made each save. *(owner)*
- An admin is an analyst who also gives out roles, and can demote or disable any other admin. *(owner)*

## Chains
- A chain's name is refused if it differs from another's only in case, in spaces at its ends, in how many are between its words, or in characters that Unicode says to ignore.
- The form that edits a name has it as it was typed. The rest of the page, downloads and mail give it with no space at either end and single spaces within. Mail also leaves out marks of direction, and has a space for a control character.
- A chain's scale can't change while it has counts in an open quarter. Closed quarters keep the scale that they were counted on, and a form that's being filled in starts over.
- A chain is retired, and never removed. Everyone else goes on comparing its counts, but they can't be changed or added to.
- A retired chain's managers see their own counts and history, the example, and whether a quarter is closed. Translate tells them why they can't compare the chains, whichever quarter its link names. Their mail gives the same reason, with their own figures and the link. *(owner)*

## Counts
- A blank count is saved as 0, and a save needs at least one guest.
- All of a chain's managers share its 100 saves for a quarter, and a restart doesn't reset them. A refused save doesn't count, and nor does one that changes nothing, which is accepted even at the limit.
- A save stops counting when it, or any later one, is 60 minutes old by the server's clock. So setting that clock back frees no saves, and one that's dated in the future doesn't hold up the rest.
- A save beyond the limit changes nothing. Its message says how many minutes to wait, rounded up, and what was typed stays in the form.
- Counts that are typed or pasted stay in that browser until they're saved or discarded, for up to six months. They come back with "Not saved yet" whenever their form is opened again. If a colleague has changed the same mark since, Save asks first.
- If they can't come back, as after a change of scale, a closing or a retirement, the page lists them as not saved until they're discarded. Signing out erases them, as the end of a session may, and their owner is told at their next sign-in.
- A chain's history for a quarter is shown fifty saves at a time. Each name, date, time and address in it is shown in full, at any width from 320 pixels, and the page doesn't scroll sideways. Only the reader's own name, in the bar at the top, is cut short to fit.

## Quarters
- Quarters are calendar quarters, by UTC. One can't be opened before it begins, and several can be open at once.
- An open quarter that has no saves can be removed, but not closed. One that has saves can be closed, but not removed.
- The question before closing warns if the quarter isn't over, if chains are missing, or if all its counts have been withdrawn. The closing is refused if its counts or its missing chains have changed since the analyst looked.

## Translating
- A mark that nobody gave still has a place, between its neighbors, and is translated from there.
- Each share is rounded to a tenth of a percent by itself, so three may add up to 99.9% or 100.1%. A few guests show as "<0.1%", and nearly all as ">99.9%".
- A chain with fewer than 100 guests in the quarter, or in all of the span, is flagged in every tab and in the mail.
- Translate opens at one quarter, the newest that has two chains' counts. A chain with no counts in what's picked is absent, and with fewer than two chains, the page says so.
- An analyst who picks any open quarters is told that the figures may change. Each is named, with the chains still to report for it.
- Every mark scrolls sideways to the chosen mark's column when the tab opens, and when another mark is picked. The page itself doesn't move, and a long chain name wraps to leave room.
- For one quarter, Over time has a column for it and for the five before it that the person may compare. For a span, it has one for each remaining quarter, and a last one for the whole span. A quarter has a dash unless both chains have counts in it, on the scales that they're shown with.
- One quarter's download has the other chains' marks. A span's has a row for every chain, the chosen one first, with its guests and the quarters used and lacking. Below them it names the span, any open quarter and any that's left out.
- An open screen follows saves, closings, a retirement and its undoing without a reload.

## Spans of quarters
- On Translate and in the example, a person picks a first and a last quarter, and a link keeps both. Until they pick a last quarter, it's the same as the first.
- A span is refused if the person may not compare one of its ends, whatever else is wrong with it. Otherwise one that's backward or too long shows no figures, says why, and can be picked again.
- A quarter between the ends that was never opened, or that the person may not compare, is left out for every chain, their own included. The page names it, and says whether it's still open or was never opened. The others are the span's remaining quarters.
- A chain is pooled on the scale of its newest counts in the remaining quarters. Its quarters on any other scale are left out, and never converted. 0 to 10 and 1 to 10 are different scales.
- For a span of several quarters, every tab gives each chain's guests and the quarters used, the chosen chain's too. A chain that lacks some of the remaining quarters stands out, and says for each that it has no counts, or which other scale it used.

## The results by email
- Closing a quarter mails each manager of a chain that has counts in it, separately and in plain text. That's whoever manages the chain at the closing and has accepted their invitation by then. A close that's refused or repeated sends nothing.
- The subject is like "Alder's results for Q4 2026". The mail gives the chain's guests and average, and its commonest mark, with the shares below, at and above. If several tie, that's the lowest.
- It has a line for each other chain that has counts, such as "Birch: 8 on 0 to 10", or else says that there are none. It ends with a link to Translate at that quarter, chain and mark.
- A mail that can't go is tried again, up to about ten minutes apart, however long that takes and after a restart too. It's given up only if, seven days or more after the closing, the relay says that the address or the message itself is bad.
- A late mail has the quarter's final counts and scales, but goes by the chains' names and retirements as they are when it's sent. Someone who no longer manages that chain by then gets none.
- A mail can arrive again if the relay took it but didn't confirm that, or the server stopped just then. The copies have the same Message-ID.
- The question before closing says that managers will be emailed, if any chain has counts. A site that isn't set up for mail doesn't say so, and never mails the quarters that it closes, even once it has been set up. Printing mail in the terminal, as `stet run` does, counts as being set up.
