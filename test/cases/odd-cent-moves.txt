Item        Loss       Home  Shed     Gap  Owner
house  20,000.00  19,576.92  0.00  423.08   0.00
shed      636.00     622.54  0.00   13.46   0.00
stock   3,000.00   2,936.54  0.00   63.46   0.00
Total  23,636.00  23,136.00  0.00  500.00   0.00

Policy  Insurer       Pays  Limit left
Home    Acme     23,136.00   76,864.00
Shed    Borough       0.00    5,000.00
Gap     Crown       500.00    9,500.00

Acme pays        23,136.00
Borough pays          0.00
Crown pays          500.00
The owner bears       0.00

Excused: Shed would have paid 18.38.
