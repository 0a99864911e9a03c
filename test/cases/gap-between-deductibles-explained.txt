Item         Loss     Motor      Fleet  Spent  Contents  Trade      Owner
van    100,000.00  3,000.00  95,000.00   0.00      0.00   0.00   2,000.00
tools    8,000.00      0.00       0.00   0.00      0.00   0.00   8,000.00
Total  108,000.00  3,000.00  95,000.00   0.00      0.00   0.00  10,000.00

Policy    Insurer       Pays  Limit left
Motor     Acme      3,000.00        0.00
Fleet     Borough  95,000.00  105,000.00
Spent     Crown         0.00        0.00
Contents  Acme          0.00   50,000.00
Trade     Borough       0.00   50,000.00

Acme pays         3,000.00
Borough pays     95,000.00
Crown pays            0.00
The owner bears  10,000.00

Item   Why the owner bears it    Amount
van    deductible of Motor       500.00
van    deductible of Fleet     1,500.00
tools  deductible of Trade     8,000.00

Policy          Loss  Starting point  Deductible  Over sublimits  Over limit      Alone  Paid by others       Pays
Motor     100,000.00            0.00      500.00            0.00   96,500.00   3,000.00            0.00   3,000.00
Fleet     100,000.00            0.00    5,000.00            0.00        0.00  95,000.00            0.00  95,000.00
Spent     100,000.00            0.00      100.00            0.00   99,900.00       0.00            0.00       0.00
Contents    8,000.00            0.00    8,000.00            0.00        0.00       0.00            0.00       0.00
Trade       8,000.00            0.00    8,000.00            0.00        0.00       0.00            0.00       0.00

Item   Policy    Ahead of it  Used up  Weight       Pays
van    Motor     -            limit     equal   3,000.00
van    Fleet     -            -         equal  95,000.00
van    Spent     -            limit     equal       0.00
tools  Contents  -            -         equal       0.00
tools  Trade     -            -         equal       0.00
