Roster of 4 weeks from 2027-03-08, in Manila time

To decide:
  Paolo for Coral: the client's Sun 2027-04-04 02:00 to 03:00 is repeated. Choose first, second or both.

Decided: none

New clashes:
  Maria for Brill and Acme: Tue 2027-03-16 21:00 to 22:00
  Maria for Brill and Acme: Tue 2027-03-23 21:00 to 22:00

Clashes in both rosters: none

Clashes only in the old roster: none
