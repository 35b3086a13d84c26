# Notes

## Open questions
- **Can a closed quarter be reopened?** The brief says that counts change "only until the analyst closes the quarter", so closing is final. A typing mistake that's found afterward stays.
- **May managers see other chains' counts?** The brief is silent. They may once the quarter is closed, and not before, so that nobody can fit their figures to another chain's.
- **Where does a mark "fall"?** Many guests share one mark, so we take the middle one of them: the share below the mark, plus half of the share at it. Its equivalent is the mark that the guest in the same place gave at the other chain. If that place is exactly between two marks, it's the lower one.

## Rules that always hold
- Only a chain's own manager changes its counts. An analyst or an admin can't.
- Counts change only while their quarter is open.
- A closed quarter stays closed.
- Every save of counts is kept, under the name of whoever made it.
- Counts are saved on their chain's scale, with one count for each mark.
- Only an analyst opens or closes a quarter, sets up a chain, or says who manages it.
- A manager can't see another chain's counts until the quarter is closed.
- A translation lands on a real mark of the other scale, and one that some guest there gave.
- A higher mark never translates to a lower result than a lesser mark does.
- Every guest is counted once: below a mark, at it or above it.

## Who may do what
- **A visitor** can only sign in. Nobody joins without an invitation.
- **A manager** has one chain, and a chain may have several managers. They enter, correct and withdraw its counts, read their history, and translate marks in closed quarters. Until they're given a chain, they see no ratings.
- **An analyst** sees every chain's counts, translates marks in any quarter, opens and closes quarters, sets up chains, and invites and assigns managers.
- **An admin** is an analyst who also gives out roles.
