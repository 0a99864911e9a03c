Item        Loss       Farm  Annex  Umbrella   Owner
barn   20,500.00  20,000.00   0.00      0.00  500.00
Total  20,500.00  20,000.00   0.00      0.00  500.00

Policy    Insurer       Pays    Limit left
Farm      Acme     20,000.00    970,000.00
Annex     Borough       0.00     10,000.00
Umbrella  Crown         0.00  2,000,000.00

Acme pays        20,000.00
Borough pays          0.00
Crown pays            0.00
The owner bears     500.00

Excused: Annex would have paid 200.00.

Item  Why the owner bears it  Amount
barn  deductible of Farm      500.00

Policy         Loss  Starting point  Deductible  Over sublimits  Over limit      Alone  Paid by others       Pays
Farm      20,500.00            0.00      500.00            0.00        0.00  20,000.00            0.00  20,000.00
Annex     20,500.00            0.00      500.00            0.00   10,000.00  10,000.00       10,000.00       0.00
Umbrella  20,500.00       20,500.00        0.00            0.00        0.00       0.00            0.00       0.00

Item  Policy    Ahead of it  Used up        Weight       Pays
barn  Farm      -            -          990,000.00  20,000.00
barn  Annex     -            -           10,000.00       0.00
barn  Umbrella  Farm, Annex  -        2,000,000.00       0.00
