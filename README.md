# Fresh Groups
A terminal board for dividing people into small groups, round after round.
