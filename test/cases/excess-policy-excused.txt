Item              Loss     Primary       Lead  Follow      Owner
building  1,050,000.00  990,000.00  50,000.00    0.00  10,000.00
fence         3,000.00        0.00       0.00    0.00   3,000.00
Total     1,053,000.00  990,000.00  50,000.00    0.00  13,000.00

Policy   Insurer        Pays    Limit left
Primary  Acme     990,000.00          0.00
Lead     Crown     50,000.00  4,850,000.00
Follow   Delta          0.00    100,000.00

Acme pays        990,000.00
Crown pays        50,000.00
Delta pays             0.00
The owner bears   13,000.00

Excused: Follow would have paid 1,000.00.
