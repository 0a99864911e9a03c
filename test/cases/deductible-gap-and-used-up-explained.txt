Item               Loss      Umbrella     Primary       Works  High         Owner
building  10,000,000.00  5,000,000.00  800,000.00        0.00  0.00  4,200,000.00
plant        900,000.00          0.00        0.00  800,000.00  0.00    100,000.00
Total     10,900,000.00  5,000,000.00  800,000.00  800,000.00  0.00  4,300,000.00

Policy    Insurer          Pays    Limit left
Umbrella  Crown    5,000,000.00          0.00
Primary   Acme       800,000.00          0.00
Works     Acme       800,000.00          0.00
High      Delta            0.00  5,000,000.00

Crown pays       5,000,000.00
Acme pays        1,600,000.00
Delta pays               0.00
The owner bears  4,300,000.00

Item      Why the owner bears it             Amount
building  deductible of Primary           10,000.00
building  below the cover of Umbrella    215,000.00
building  cover used up                3,975,000.00
plant     below the cover of High        100,000.00

Policy             Loss  Starting point  Deductible  Over sublimits    Over limit         Alone  Paid by others          Pays
Umbrella  10,000,000.00    1,000,000.00   25,000.00            0.00  3,975,000.00  5,000,000.00            0.00  5,000,000.00
Primary   10,000,000.00            0.00   10,000.00            0.00  9,190,000.00    800,000.00            0.00    800,000.00
Works        900,000.00            0.00        0.00            0.00    100,000.00    800,000.00            0.00    800,000.00
High         900,000.00      900,000.00        0.00            0.00          0.00          0.00            0.00          0.00

Item      Policy    Ahead of it  Used up        Weight          Pays
building  Umbrella  Primary      limit    5,000,000.00  5,000,000.00
building  Primary   -            limit      800,000.00    800,000.00
plant     Works     -            limit      800,000.00    800,000.00
plant     High      Works        -        5,000,000.00          0.00
