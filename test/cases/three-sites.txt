Item             Loss   P-site000   X-site000   P-site001   X-site001   P-site002   X-site002     Owner
site000    500,000.00  100,000.00  399,000.00        0.00        0.00        0.00        0.00  1,000.00
site001    500,000.00        0.00        0.00  101,000.00  398,000.00        0.00        0.00  1,000.00
site002    500,000.00        0.00        0.00        0.00        0.00  102,000.00  397,000.00  1,000.00
Total    1,500,000.00  100,000.00  399,000.00  101,000.00  398,000.00  102,000.00  397,000.00  3,000.00

Policy     Insurer        Pays  Limit left
P-site000  Acme     100,000.00        0.00
X-site000  Eagle    399,000.00  601,000.00
P-site001  Acme     101,000.00        0.00
X-site001  Eagle    398,000.00  602,000.00
P-site002  Acme     102,000.00        0.00
X-site002  Eagle    397,000.00  603,000.00

Acme pays          303,000.00
Eagle pays       1,194,000.00
The owner bears      3,000.00
