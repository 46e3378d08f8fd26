group,members
Benelux,Belgium; Netherlands; Luxembourg
DACH,Germany; Austria; Switzerland
Francophone,France; Belgium; Luxembourg; Switzerland; Canada
Europe,Benelux; DACH; France
