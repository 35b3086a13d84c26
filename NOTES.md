# Notes

## Open questions
There are none.

The owner has decided these:
- **Closing a quarter is final.** A typing mistake that's found afterward stays.
- **A manager sees other chains' counts only once the quarter is closed,** so that nobody can fit their figures to another chain's.
- **A mark's place is the middle of its guests:** the share below the mark, plus half of the share at it. Its equivalent is the mark that the guest in the same place gave at the other chain. A tie goes to the lower mark.
- **Analysts go on inviting managers.** One could invite a second address of their own, and the address beside each save is enough to show that.
- **An admin can demote or disable another admin.**
- **A retired chain's managers can still see that a quarter is closed.** That shows that some chain saved counts for it, but names none.
- **A retired chain's managers are still mailed,** with their own figures and the link, and are told why there's no comparison.

## Rules that always hold
- Only a chain's own manager changes its counts. An analyst or an admin can't.
- Counts change only while their quarter is open.
- A closed quarter stays closed.
- An analyst can always either close or remove an open quarter.
- Every save of counts is kept, under the name of whoever made it.
- Unsaved counts never come back for another chain, quarter, scale or person, and nothing is saved until the manager saves it.
- Counts are saved on their chain's scale, with one count for each mark.
- Only an analyst opens or closes a quarter, sets up a chain, or says who manages it.
- A manager can't see another chain's counts until the quarter is closed, and then only the final ones.
- A manager whose chain is retired is never sent another chain's counts.
- No chain adds more than 100 saves to one quarter's history in any 60 minutes.
- Within that limit, a manager who may change their counts is never refused a valid save.
- A chain's pooled count for a mark is exactly the sum of its counts in the quarters shown as used, and those are all on one scale.
- Nothing that a manager is sent for a span depends on another chain's counts in an open quarter.
- For one quarter or any span, a translation lands on a real mark of the other scale, and one that some guest there gave.
- For one quarter or any span, a higher mark never translates to a lower result than a lesser mark does.
- Every guest is counted once: below a mark, at it or above it.
- Every figure in a mail is the one that the site gives for that quarter, from its final counts.
- A mail that's due isn't given up within seven days of the closing.
- Trouble with mail never stops a quarter from closing, and one bad address never holds up anyone else's mail.

## Who may do what
- **A visitor** can only sign in. Nobody joins without an invitation.
- **A manager** has one chain, and a chain may have several managers. They enter, correct and withdraw its counts, read their history, and translate marks in closed quarters. Until they're given a chain, they see no ratings. While their chain is retired, they see only its own counts and history, and the example. They get nothing of another chain's for any quarter, whenever it closed, and not even whether that chain reported.
- **An analyst** sees every chain's counts and the address of whoever saved them, translates marks in any quarter, opens and closes quarters, sets up chains, and invites and assigns managers.
- **An admin** is an analyst who also gives out roles.

## Other rules
- A scale has every whole mark from 0 or 1 up to a highest mark between 2 and 10.
- A count is at most 99,999,999. A blank one is saved as 0, and a save needs at least one guest.
- All of a chain's managers share its 100 saves for a quarter, and a restart doesn't reset them. Only what's added to the history counts, so a withdrawal does, and a refused save doesn't. A save that changes nothing is accepted even at the limit.
- A save stops counting when it, or any later one, is 60 minutes old by the server's clock. So setting that clock back frees no saves, and one that's dated in the future doesn't hold up the rest.
- A save or a withdrawal beyond the limit changes nothing. Its message says how many minutes to wait, rounded up, and what was typed stays in the form.
- Counts that are typed or pasted stay in that browser until they're saved or discarded, for up to six months. They come back with "Not saved yet" whenever their form is opened again. If a colleague has changed the same mark since, Save asks first.
- If they can't come back, as after a change of scale, a closing or a retirement, the page lists them as not saved until they're discarded. Signing out erases them, as the end of a session may, and their owner is told at their next sign-in.
- A chain's history for a quarter is shown fifty saves at a time. Each name, date, time and address in it is shown in full, at any width from 320 pixels, and the page doesn't scroll sideways. Only the reader's own name, in the bar at the top, is cut short to fit.
- Each share is rounded to a tenth of a percent by itself, so three may add up to 99.9% or 100.1%. A few guests show as "<0.1%", and nearly all as ">99.9%".
- A mark that nobody gave still has a place, between its neighbors, and is translated from there.
- A chain with fewer than 100 guests in the quarter, or in all of the span, is flagged in every tab.
- Every mark scrolls sideways to the chosen mark's column when the tab opens, and when another mark is picked. The page itself doesn't move, and a long chain name wraps to leave room.
- Quarters are calendar quarters, by UTC. One can't be opened before it begins, and several can be open at once.
- A quarter can be closed before it's over, or with chains missing, after a warning. It can't be closed if nothing has ever been saved for it, or if its counts or its missing chains have changed since the analyst looked.
- A quarter whose counts have all been withdrawn can be closed. The question says that no chain has counts in it, nobody is mailed, and its history stays.
- A quarter can be removed only while it's open and nothing has ever been saved for it.
- Translate opens at one quarter, the newest that has two chains' counts. For one quarter, Over time covers it and the five before it that the person may compare.
- A chain's name is refused if it differs from another's only in case, in spaces at its ends, in how many are between its words, or in characters that Unicode says to ignore. Some names that look alike are accepted, as README.md says.
- Mails and downloads give a chain's name as the page does, with no space at either end and single spaces within. It's saved as it was typed, and only the form that edits it shows it that way.
- A chain's scale can't change while it has counts in an open quarter. Closed quarters keep the scale that they were counted on, and a form that's being filled in starts over.
- A chain is retired, and never removed. Its counts stay, but its managers can't change them or enter more.
- Translate tells a retired chain's managers why they can't compare the chains, whichever quarter its link names. A screen that's open follows a retirement, and its undoing, without a reload.
- A manager loses their chain when they're disabled or given another role, and can't be given one while they're disabled.

## Spans of quarters
- On Translate and in the example, a person picks a first and a last quarter, and a link keeps both. The span is those two and every calendar quarter between, twelve at most. Until they pick a last quarter, it's the same as the first.
- An end that the person may not compare is refused, as a single quarter is, whatever else is wrong with the span. Otherwise one that's backward or too long shows no figures, says why, and can be picked again.
- A quarter between the ends that was never opened, or that the person may not compare, is left out for every chain, their own included. The page names it, and says whether it's still open or was never opened.
- Each chain's current counts in the remaining quarters are added up, mark for mark. The totals may pass 99,999,999, and stay exact. Shares, averages, drawings and translations come from them.
- A chain is pooled on the scale of its newest counts in the remaining quarters. Its quarters on any other scale are left out, and never converted. 0 to 10 and 1 to 10 are different scales.
- A chain with no counts for some quarters is pooled over the rest, and one with none at all is absent. A retired chain is pooled like any other. With fewer than two chains, the page says so.
- For a span of several quarters, every tab gives each chain's guests and the quarters used, the chosen chain's too. A chain that lacks some of the remaining quarters stands out, and says for each that it has no counts, or which other scale it used.
- An analyst whose span has open quarters is told that the figures may change. Each is named, with the chains still to report for it.
- For a span, Over time has a column for each remaining quarter, and a last one for the whole span. A quarter has a dash unless it was used for both chains.
- A span's download has a row for every chain, the chosen one first, with its guests and the quarters used. Below them it names the span, any open quarter and any that's left out. One quarter's download has none of that.
- An open screen follows saves, closings and retirements without a reload.

## The results by email
- Closing a quarter mails each manager of a chain that has counts in it, separately and in plain text. That's whoever manages the chain at the closing and has accepted their invitation by then. A close that's refused or repeated sends nothing, and nor does a quarter that was closed before this was added.
- The subject is like "Alder's results for Q4 2026". The mail gives the chain's guests and average, and its commonest mark, with the shares below, at and above. If several tie, that's the lowest.
- It has a line for each other chain that has counts, in the order of names that README.md gives, such as "Birch: 8 on 0 to 10", or else says that there are none. It ends with a link to Translate at that quarter, chain and mark.
- A chain with fewer than 100 guests is flagged, their own included.
- A retired chain's managers get no line for another chain, and aren't told whether there are any.
- Closing never waits for the mail. One that can't go is tried again, up to about ten minutes apart, however long that takes and after a restart too. For seven days after the closing, that goes for any refusal, whatever the relay says. After that, if it says that the address or the message itself is bad, the mail is logged, and not tried again.
- A late mail has the quarter's final counts and scales, but the chains' names as they are when it goes. Someone who no longer manages that chain by then gets none, and a retirement by then counts.
- A mail can arrive again if the relay took it but didn't confirm that, or the server stopped just then. The copies have the same Message-ID.
- The question before closing says that managers will be emailed, if any chain has counts. A site that isn't set up for mail doesn't say so, and never mails the quarters that it closes, even once it has been set up. Printing mail in the terminal, as `stet run` does, counts as being set up.
