# Notes

## Open questions
- **Can a closed quarter be reopened?** The brief says that counts change "only until the analyst closes the quarter", so closing is final. A typing mistake that's found afterward stays.
- **May managers see other chains' counts?** The brief is silent. They may once the quarter is closed, and not before, so that nobody can fit their figures to another chain's.
- **Where does a mark "fall"?** Many guests share one mark, so we take the middle one of them: the share below the mark, plus half of the share at it. Its equivalent is the mark that the guest in the same place gave at the other chain. If that place is exactly between two marks, it's the lower one.
- **Should only an admin invite managers?** An analyst can't change counts from their own account, but can invite a second address of their own as a manager, or move a manager to any chain. The history shows the address behind each save, so that can be seen afterward, but nothing stops it.
- **Should there be a limit on saves?** The brief lets a manager change counts until the closing, so there's none, and every save is kept for good. A script that's signed in as one manager can add about a megabyte a second, until the server is full or the account is disabled. A limit, such as 100 saves an hour for a chain, would prevent that.
- **Should a retired chain's managers still see the other chains?** They do, for every closed quarter, including later ones, until an analyst takes their chain away or disables them. If a chain is retired because it was sold, retiring it should perhaps do that too.
- **Should one admin be able to demote or disable another?** They can, so that an admin who has left can be removed. So one stolen admin's account can lock out all the rest, until whoever runs the server adds a new admin.

## Rules that always hold
- Only a chain's own manager changes its counts. An analyst or an admin can't.
- Counts change only while their quarter is open.
- A closed quarter stays closed.
- Every save of counts is kept, under the name of whoever made it.
- Counts are saved on their chain's scale, with one count for each mark.
- Only an analyst opens or closes a quarter, sets up a chain, or says who manages it.
- A manager can't see another chain's counts until the quarter is closed, and then only the final ones.
- A translation lands on a real mark of the other scale, and one that some guest there gave.
- A higher mark never translates to a lower result than a lesser mark does.
- Every guest is counted once: below a mark, at it or above it.

## Who may do what
- **A visitor** can only sign in. Nobody joins without an invitation.
- **A manager** has one chain, and a chain may have several managers. They enter, correct and withdraw its counts, read their history, and translate marks in closed quarters. Until they're given a chain, they see no ratings.
- **An analyst** sees every chain's counts and the address of whoever saved them, translates marks in any quarter, opens and closes quarters, sets up chains, and invites and assigns managers.
- **An admin** is an analyst who also gives out roles.

## Other rules
- A scale has every whole mark from 0 or 1 up to a highest mark between 2 and 10.
- A count is at most 99,999,999. A blank one is saved as 0, and a save needs at least one guest.
- A chain's history for a quarter is shown fifty saves at a time.
- Each share is rounded to a tenth of a percent by itself, so three may add up to 99.9% or 100.1%. A few guests show as "<0.1%", and nearly all as ">99.9%".
- A mark that nobody gave still has a place, between its neighbors, and is translated from there.
- A chain with fewer than 100 guests in the quarter is flagged in the side-by-side view.
- Quarters are calendar quarters, by UTC. One can't be opened before it begins, and several can be open at once.
- A quarter can be closed before it's over, or with chains missing, after a warning. It can't be closed with no counts, or if its counts or its missing chains have changed since the analyst looked.
- A quarter can be removed only while it's open and nothing has ever been saved for it.
- Translate opens at the newest quarter that has two chains' counts. Over time covers that quarter and the five before it that the person may compare.
- No two chains have the same name, whatever its case, its spacing or any invisible characters.
- A chain's scale can't change while it has counts in an open quarter. Closed quarters keep the scale that they were counted on, and a form that's being filled in starts over.
- A chain is retired, and never removed. Its counts stay, but its managers can't change them or enter more.
- A manager loses their chain when they're disabled or given another role, and can't be given one while they're disabled.
