Item         Loss   Schedule    Blanket  Owner
barn    36,000.00  20,000.00  16,000.00   0.00
house   30,000.00  20,400.00   9,600.00   0.00
mill    45,000.00  30,600.00  14,400.00   0.00
Total  111,000.00  71,000.00  40,000.00   0.00

Policy    Insurer       Pays  Limit left
Schedule  Acme     71,000.00   69,000.00
Blanket   Borough  40,000.00        0.00

Acme pays        71,000.00
Borough pays     40,000.00
The owner bears       0.00
