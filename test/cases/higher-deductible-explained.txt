Item              Loss       Blanket       Quake  Umbrella      Owner
building  1,000,000.00    841,666.67  133,333.33      0.00  25,000.00
stock     1,000,000.00    975,000.00        0.00      0.00  25,000.00
Total     2,000,000.00  1,816,666.67  133,333.33      0.00  50,000.00

Policy    Insurer          Pays    Limit left
Blanket   Acme     1,816,666.67  3,183,333.33
Quake     Borough    133,333.33    866,666.67
Umbrella  Eagle            0.00  1,000,000.00

Acme pays        1,816,666.67
Borough pays       133,333.33
Eagle pays               0.00
The owner bears     50,000.00

Item      Why the owner bears it     Amount
building  deductible of Blanket   25,000.00
stock     deductible of Blanket   25,000.00

Policy            Loss  Starting point  Deductible  Over sublimits  Over limit         Alone  Paid by others          Pays
Blanket   2,000,000.00            0.00   50,000.00            0.00        0.00  1,950,000.00      133,333.33  1,816,666.67
Quake     1,000,000.00            0.00  200,000.00            0.00        0.00    800,000.00      666,666.67    133,333.33
Umbrella  2,000,000.00      100,000.00        0.00            0.00  900,000.00  1,000,000.00    1,000,000.00          0.00

Item      Policy    Ahead of it     Used up        Weight        Pays
building  Blanket   -               -        5,000,000.00  841,666.67
building  Quake     -               -        1,000,000.00  133,333.33
building  Umbrella  Blanket, Quake  -        1,000,000.00        0.00
stock     Blanket   -               -        5,000,000.00  975,000.00
stock     Umbrella  Blanket         -        1,000,000.00        0.00
