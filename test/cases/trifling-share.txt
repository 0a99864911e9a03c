Item        Loss       Home  Tenant  Owner
roof   10,000.00  10,000.00    0.00   0.00
Total  10,000.00  10,000.00    0.00   0.00

Policy  Insurer       Pays  Limit left
Home    Acme     10,000.00  490,000.00
Tenant  Borough       0.00    5,000.00

Acme pays        10,000.00
Borough pays          0.00
The owner bears       0.00

Excused: Tenant would have paid 99.01.
