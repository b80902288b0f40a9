M 13.2 680
C 236.67 604.69  401.29 393.24  449.14 175.74
C 464.09 107.75  467.46 40  402.72 40
C 308.81 40  302.64 182.56  275.45 306.15
C 233.62 496.3  120.37 740  295.7 740
C 441.58 740  531.49 571.28  572.6 410
C 554.76 479.97  539.8 549.99  524.4 620
C 510.82 681.75  533.29 740  602.79 740
C 724.04 740  763.67 562.71  802.6 410
C 784.76 479.97  769.8 549.99  754.4 620
C 744.07 681.66  763.29 740  847.56 740
C 964.57 740  1109.71 627.69  1137.44 501.65
C 1150.88 440.55  1131.49 400  1085.48 400
C 1021.72 400  972.68 477.84  956.57 551.03
C 934.49 651.39  975.02 740  1089.93 740
C 1300.11 740  1420.21 443.58  1470.87 213.32
C 1494.09 107.75  1497.46 40  1432.72 40
C 1338.81 40  1332.64 182.56  1305.45 306.15
C 1263.62 496.3  1150.37 740  1350.1 740
C 1567.53 746.88  1709.49 446.84  1763.16 202.89
C 1784.09 107.75  1787.46 40  1722.72 40
C 1628.81 40  1622.64 182.56  1595.45 306.15
C 1553.62 496.3  1440.37 740  1649.09 740
C 1784.06 740  1957.42 638.09  1987.75 500.24
C 2000.88 440.55  1981.49 400  1935.48 400
C 1871.72 400  1822.68 477.84  1806.57 551.03
C 1784.49 651.39  1825.02 740  1922.72 740
C 2010.21 740  2100.35 668.95  2173 590

M 132.6 910
C 351.31 880.18  569.34 860  749.16 860
C 1017.66 860  1239.64 905  1503.69 905
C 1663.16 905  1857 888.59  2050.2 830
