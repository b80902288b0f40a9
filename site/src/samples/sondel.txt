M 31.56 638.82
C 91.95 711.52  182.96 752  288.36 752
C 442 752  548 666  548 535.54
C 542.49 414.13  456 366  317.99 325.02
C 227 298  182 274  182 223.72
C 182 174  226 144  291.25 144
C 345.4 144  392.59 164.65  430.53 204.55
C 438.16 212.56  450.82 213.48  458.82 205.84
L 517.75 149.53
C 526.84 140.84  527.64 126.39  518.79 117.45
C 461.74 59.86  383.74 28  293.98 28
C 150.04 24.73  50 110  50 233.83
C 50 350  138 397  272.01 436.97
C 366 465  416 488  416 544
C 416 600  366 636  293 636
C 226.94 636  169.89 606.52  127.04 554.98
C 119.74 546.2  106.63 544.74  98.21 552.45
L 33.86 611.32
C 25.99 618.52  24.74 630.61  31.56 638.82
Z

M 872 752
C 1026 752  1138 640  1138 490
C 1138 348  1032 228  896 228
L 848 228
C 712 228  606 348  606 490
C 606 640  718 752  872 752
Z

M 872 642
C 792.48 642  730 575.12  730 490
C 730 404.88  792.48 338  872 338
C 951.52 338  1014 404.88  1014 490
C 1014 575.12  951.52 642  872 642
Z

M 1242 740
L 1324 740
C 1335.05 740  1344 731.05  1344 720
L 1344 478
C 1344 394  1390 340  1463.58 340
C 1530 340  1568 384  1568 458
L 1568 720
C 1568 731.05  1576.95 740  1588 740
L 1672.2 740
C 1682.03 740  1690 732.03  1690 722.2
L 1690 438
C 1682.41 310.23  1616 228  1501.13 228
C 1434 228  1378 256  1342 304
L 1342 260
C 1342 248.95  1333.05 240  1322 240
L 1242 240
C 1230.95 240  1222 248.95  1222 260
L 1222 720
C 1222 731.05  1230.95 740  1242 740
Z

M 2008.67 752
C 2078 752  2136 724  2172 678
L 2172 720
C 2172 731.05  2180.95 740  2192 740
L 2272 740
C 2283.05 740  2292 731.05  2292 720
L 2292 30
C 2292 18.95  2283.05 10  2272 10
L 2190 10
C 2178.95 10  2170 18.95  2170 30
L 2170 298
C 2134 254  2078 228  2010.37 228
C 1870 228  1766 340  1766 490
C 1766 640  1870 752  2008.67 752
Z

M 2032 642
C 1950 642  1890 576  1890 490
C 1890 398  1996 338  2032 338
C 2114 338  2176 404  2176 490
C 2176 576  2114 642  2032 642
Z

M 2643.32 752
C 2722.36 752  2789.19 723.73  2836.76 674.77
C 2844.52 666.78  2843.69 654.01  2835.61 646.35
L 2786.47 599.73
C 2778.64 592.3  2766.35 593.25  2758.67 600.83
C 2728.2 630.94  2689.07 646  2643.65 646
C 2566 646  2512 602  2500 532
L 2858 532
C 2869.05 532  2878 523.05  2878 512
L 2878 490
C 2878 338  2778 228  2633.3 228
C 2486 228  2376 342  2376 491
C 2376 640  2486 752  2643.32 752
Z

M 2502 438
C 2516 374  2562 332  2631 332
C 2700 332  2746 374  2756 438
L 2502 438
Z

M 2962 30
L 2962 584
C 2962 688  3022 746  3122 746
L 3156 746
C 3167.05 746  3176 737.05  3176 726
L 3176 656
C 3176 644.95  3167.05 636  3156 636
L 3146 636
C 3106 636  3084 614  3084 572
L 3084 30
C 3084 18.95  3075.05 10  3064 10
L 2982 10
C 2970.95 10  2962 18.95  2962 30
Z
