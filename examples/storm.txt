General average statement: Petrel, voyage 12 (USD)

Incident 1: Storm in Biscay

Loss                    Amount     Allowed  Not shared
timber (sacrifice)   70,000.00   70,000.00           -
tug (expense)        36,000.00   30,000.00    6,000.00
coffee (accident)    50,000.00           -   50,000.00
Total               156,000.00  100,000.00   56,000.00

Property  Owner           Sound value      Damage  Made good  Contributes on  Contribution
Petrel    Blue Line        600,000.00           -          -      600,000.00     60,000.00
coffee    Acme Coffee      250,000.00   50,000.00          -      200,000.00     20,000.00
timber    Baltic Timber    200,000.00   70,000.00  70,000.00      200,000.00     20,000.00
Total                    1,050,000.00  120,000.00  70,000.00    1,000,000.00    100,000.00

Party          Contributes on  Contribution     Allowed
Blue Line          600,000.00     60,000.00   30,000.00
Acme Coffee        200,000.00     20,000.00           -
Baltic Timber      200,000.00     20,000.00   70,000.00
Total            1,000,000.00    100,000.00  100,000.00

Settlement

Party          Contribution     Allowed    Deposit       Pays   Receives
Blue Line         60,000.00   30,000.00          -  30,000.00          -
Acme Coffee       20,000.00           -  15,000.00   5,000.00          -
Baltic Timber     20,000.00   70,000.00          -          -  50,000.00
Costa Sugar               -           -   4,000.00          -   4,000.00
Total            100,000.00  100,000.00  19,000.00  35,000.00  54,000.00
