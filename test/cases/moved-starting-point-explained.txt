Item              Loss       Primary      Umbrella       Owner
building  3,000,000.00          0.00  3,000,000.00        0.00
stock     2,000,000.00  1,000,000.00    100,000.00  900,000.00
Total     5,000,000.00  1,000,000.00  3,100,000.00  900,000.00

Policy    Insurer          Pays    Limit left
Primary   Acme     1,000,000.00          0.00
Umbrella  Crown    3,100,000.00  1,900,000.00

Acme pays        1,000,000.00
Crown pays       3,100,000.00
The owner bears    900,000.00

Item   Why the owner bears it      Amount
stock  cover used up           900,000.00

Policy            Loss  Starting point  Deductible  Over sublimits    Over limit         Alone  Paid by others          Pays
Primary   5,000,000.00            0.00        0.00            0.00  4,000,000.00  1,000,000.00            0.00  1,000,000.00
Umbrella  5,000,000.00    1,000,000.00        0.00      900,000.00          0.00  3,100,000.00            0.00  3,100,000.00

Item      Policy    Ahead of it  Used up         Weight          Pays
building  Primary   -            limit     1,000,000.00          0.00
building  Umbrella  Primary      -         5,000,000.00  3,000,000.00
stock     Primary   -            limit     1,000,000.00  1,000,000.00
stock     Umbrella  Primary      sublimit    100,000.00    100,000.00
