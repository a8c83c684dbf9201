General average statement: Skua, voyage 7 (EUR)

Incident 1: Gale

Loss                Amount  Allowed  Not shared
timber (sacrifice)  400.00   400.00           -
tug (expense)       200.00   200.00           -
Total               600.00   600.00           -

Property  Owner   Sound value  Damage  Made good  Contributes on  Contribution
Skua      Line       1,000.00       -          -        1,000.00        300.00
coffee    Acme         300.00       -          -          300.00         90.00
cocoa     Acme         200.00       -          -          200.00         60.00
timber    Baltic       500.00  400.00     400.00          500.00        150.00
Total                2,000.00  400.00     400.00        2,000.00        600.00

Party   Contributes on  Contribution  Allowed
Line          1,000.00        300.00   200.00
Acme            500.00        150.00        -
Baltic          500.00        150.00   400.00
Total         2,000.00        600.00   600.00

Insurer: North

Property  Owner   Insured for   Bears  Recovers
coffee    Acme         330.00   90.00         -
timber    Baltic       400.00  120.00    320.00
Total                  730.00  210.00    320.00

Insurer: South

Property  Owner  Insured for  Bears  Recovers
sugar     Acme        400.00      -         -
cocoa     Acme        100.00  30.00         -
Total                 500.00  30.00         -

Settlement

Party   Contribution  Allowed  Insurance debit  Insurance credit  Deposit    Pays  Receives
Line          300.00   200.00                -                 -        -  100.00         -
Acme          150.00        -                -            120.00   100.00       -     70.00
Baltic        150.00   400.00           320.00            120.00        -       -     50.00
North              -        -           210.00            320.00        -       -    110.00
South              -        -            30.00                 -        -   30.00         -
Total         600.00   600.00           560.00            560.00   100.00  130.00    230.00
