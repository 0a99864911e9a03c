Item          Loss     Blanket       Owner
shop    300,000.00  147,000.00  153,000.00
office   90,000.00   44,100.00   45,900.00
cash     12,000.00    4,900.00    7,100.00
Total   402,000.00  196,000.00  206,000.00

Policy   Insurer        Pays  Limit left
Blanket  Acme     196,000.00        0.00

Acme pays        196,000.00
The owner bears  206,000.00

Item    Why the owner bears it      Amount
shop    deductible of Blanket     6,000.00
shop    cover used up           147,000.00
office  deductible of Blanket     1,800.00
office  cover used up            44,100.00
cash    deductible of Blanket     2,200.00
cash    cover used up             4,900.00

Policy         Loss  Starting point  Deductible  Over sublimits  Over limit       Alone  Paid by others        Pays
Blanket  402,000.00            0.00   10,000.00            0.00  196,000.00  196,000.00            0.00  196,000.00

Item    Policy   Ahead of it  Used up      Weight        Pays
shop    Blanket  -            limit    196,000.00  147,000.00
office  Blanket  -            limit    196,000.00   44,100.00
cash    Blanket  -            limit     10,000.00    4,900.00
