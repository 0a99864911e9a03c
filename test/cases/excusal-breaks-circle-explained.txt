Item        Loss  Card       Home  Landlord  Owner
roof   10,000.00  0.00  10,000.00      0.00   0.00
Total  10,000.00  0.00  10,000.00      0.00   0.00

Policy    Insurer       Pays  Limit left
Card      Acme          0.00       50.00
Home      Borough  10,000.00   40,000.00
Landlord  Crown         0.00   50,000.00

Acme pays             0.00
Borough pays     10,000.00
Crown pays            0.00
The owner bears       0.00

Excused: Card would have paid 5.00.

Policy         Loss  Starting point  Deductible  Over sublimits  Over limit      Alone  Paid by others       Pays
Card      10,000.00            0.00        0.00            0.00    9,950.00      50.00           50.00       0.00
Home      10,000.00            0.00        0.00            0.00        0.00  10,000.00            0.00  10,000.00
Landlord  10,000.00            0.00        0.00            0.00        0.00  10,000.00       10,000.00       0.00

Item  Policy    Ahead of it  Used up     Weight       Pays
roof  Card      -            -            50.00       0.00
roof  Home      -            -        50,000.00  10,000.00
roof  Landlord  -            -        50,000.00       0.00
