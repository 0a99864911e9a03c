Item          Loss     Blanket      Owner
east    100,000.00  100,000.00       0.00
middle  100,000.00   20,000.00  80,000.00
west    100,000.00  100,000.00       0.00
Total   300,000.00  220,000.00  80,000.00

Policy   Insurer        Pays  Limit left
Blanket  Acme     220,000.00  280,000.00

Acme pays        220,000.00
The owner bears   80,000.00

Item    Why the owner bears it     Amount
middle  cover used up           80,000.00

Policy         Loss  Starting point  Deductible  Over sublimits  Over limit       Alone  Paid by others        Pays
Blanket  300,000.00            0.00        0.00       80,000.00        0.00  220,000.00            0.00  220,000.00

Item    Policy   Ahead of it  Used up       Weight        Pays
east    Blanket  -            sublimit  120,000.00  100,000.00
middle  Blanket  -            sublimit  120,000.00   20,000.00
west    Blanket  -            sublimit  120,000.00  100,000.00

Check by hand: Blanket has sublimits that overlap in part, so the owner may be due more.
