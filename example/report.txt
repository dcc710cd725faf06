Roster of 4 weeks from 2027-03-08, in Manila time

To decide:
  Paolo for Coral: the client's Sun 2027-04-04 02:00 to 03:00 is repeated. Choose first, second or both.

Decided: none

New clashes:
  Maria for Brill and Acme: Tue 2027-03-16 21:00 to 22:00
  Maria for Brill and Acme: Tue 2027-03-23 21:00 to 22:00

Clashes in both rosters: none

Clashes only in the old roster: none

Hours that differ from the old roster:
  Maria for Brill: 35:00 hours, and 35:00 in the old roster
    + Tue 2027-03-30 16:00 to 17:00
    - Tue 2027-03-30 21:00 to 22:00
    + Fri 2027-04-02 16:00 to 17:00
    - Fri 2027-04-02 21:00 to 22:00
  Maria for Acme: 16:00 hours, and 16:00 in the old roster
    + Tue 2027-03-16 21:00 to 22:00
    - Wed 2027-03-17 01:00 to 02:00
    + Tue 2027-03-23 21:00 to 22:00
    - Wed 2027-03-24 01:00 to 02:00
    + Tue 2027-03-30 21:00 to 22:00
    - Wed 2027-03-31 01:00 to 02:00
  Paolo for Coral: 32:00 hours, and 32:00 in the old roster
    - Sun 2027-04-04 00:00 to 01:00
    + Sun 2027-04-04 03:00 to 04:00
