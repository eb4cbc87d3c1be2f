Mayor: not ready to call
  10,000 ballots counted, from 2 of 2 precincts.
  300 to 500 outstanding. Calls allow for 550, and a margin of 53 votes.
  Candidate  Label       Votes  At most  Place
  Alvarez    undecided   4,950    5,500  1
  Brooks     undecided   3,500    4,050  2
  Chen       eliminated  1,470    2,020  3
  - Alvarez: Needs 339 of the outstanding ballots to be sure of the threshold.
  - Brooks: Alvarez could still win outright.

Council: not ready to call
  6,000 ballots counted, from 1 of 1 precinct.
  200 to 300 outstanding. Calls allow for 330, and a margin of 32 votes.
  Candidate  Label       Votes  At most  Place
  Diaz       elected     4,100    4,430  1
  Evans      undecided   3,050    3,380  2 to 3
  Fox        undecided   2,900    3,230  2 to 3
  Gupta      eliminated  1,200    1,530  4
  - Evans: Leads Fox by 150 for a place in the top 2, and the outstanding ballots could decide it.
  - Fox: Trails Evans by 150 for a place in the top 2, and the outstanding ballots could decide it.

Sheriff: on hold
  4,000 ballots counted, from 1 of 1 precinct.
  Candidate  Label      Votes
  Hale       undecided  3,100
  Ito        undecided  1,400
  ! Precinct South has 4,500 votes, more than 4,000 ballots can hold.
