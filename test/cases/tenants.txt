Item          Loss     Master  T000   T001  T002   T003  Owner
flat000  10,000.00  10,000.00  0.00   0.00  0.00   0.00   0.00
flat001      80.00       0.00  0.00  80.00  0.00   0.00   0.00
flat002  10,000.00  10,000.00  0.00   0.00  0.00   0.00   0.00
flat003      80.00       0.00  0.00   0.00  0.00  80.00   0.00
Total    20,160.00  20,000.00  0.00  80.00  0.00  80.00   0.00

Policy  Insurer       Pays    Limit left
Master  Acme     20,000.00  1,980,000.00
T000    Borough       0.00     20,000.00
T001    Borough      80.00     19,920.00
T002    Borough       0.00     20,000.00
T003    Borough      80.00     19,920.00

Acme pays        20,000.00
Borough pays        160.00
The owner bears       0.00

Excused: T000 would have paid 99.01.
Excused: T002 would have paid 99.01.
