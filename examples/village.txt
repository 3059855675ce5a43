Ann
  Beside Bob: 60.00 m of wire
    from (50.00, 0.00) to (50.00, 60.00)
    repair  40.00 m  200.00
    build   20.00 m  200.00
  Work on your stretches                  400.00
  Your grant                             -100.00
  Your contribution, made up of           300.00
    your share at the required standard   500.00
    credit for your earlier work         -100.00
    the grant                            -100.00

Bob
  Beside Ann: 40.00 m of wire
    from (50.00, 60.00) to (50.00, 100.00)
    build  20.00 m  200.00
    build  20.00 m  400.00  on ground at 200%
  Beside Cy: 15.00 m of stone (rail is required)
    from (100.00, 0.00) to (100.00, 15.00)
    replace  15.00 m  1,200.00
  Work on your stretches                  1,800.00
  Cy pays you                            -1,050.00
  Your grant                               -160.00
  Your contribution, made up of             590.00
    your share at the required standard     650.00
    your neighbors' earlier work            100.00
    the grant                              -160.00

Cy
  Beside Bob: 15.00 m of stone (rail is required)
    from (100.00, 15.00) to (100.00, 30.00)
    replace  15.00 m  1,200.00
  Work on your stretches                 1,200.00
  You pay Bob                            1,050.00
  Your grant                               -60.00
  Your contribution, made up of          2,190.00
    your share at the required standard    150.00
    your upgrades                        2,100.00
    the grant                              -60.00

The whole village
  Cost of all the work   3,400.00
  Owners' contributions  3,080.00
  Grants                   320.00
    to Bob                 160.00
    to Mill Farm           160.00
