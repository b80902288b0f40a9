M 43.99 740
L 126.01 740
C 150.3 740  170 720.3  170 696.01
L 170 486
C 170 477.16  177.16 470  186 470
L 231.17 470
C 236.66 470  241.78 472.82  244.71 477.47
L 397.06 719.44
C 405.11 732.24  419.17 740  434.29 740
L 530.09 740
C 564.74 740  585.77 701.77  567.22 672.51
L 385 385
L 554.33 106.82
C 572.16 77.52  551.07 40  516.77 40
L 425.07 40
C 409.53 40  395.14 48.2  387.22 61.57
L 244.65 302.16
C 241.77 307.02  236.53 310  230.88 310
L 186 310
C 177.16 310  170 302.84  170 294
L 170 87.99
C 170 61.49  148.51 40  122.01 40
L 43.99 40
C 19.7 40  0 59.7  0 83.99
L 0 696.01
C 0 720.3  19.7 740  43.99 740
Z

M 693.99 740
L 1086.01 740
C 1110.3 740  1130 720.3  1130 696.01
L 1130 628.99
C 1130 604.7  1110.3 585  1086.01 585
L 836 585
C 827.16 585  820 577.84  820 569
L 820 481
C 820 472.16  827.16 465  836 465
L 1036.01 465
C 1060.3 465  1080 445.3  1080 421.01
L 1080 354.99
C 1080 332.91  1062.09 315  1040.01 315
L 836 315
C 827.16 315  820 307.84  820 299
L 820 213
C 820 203.06  828.06 195  838 195
L 1086.01 195
C 1110.3 195  1130 175.3  1130 151.01
L 1130 83.99
C 1130 59.7  1110.3 40  1086.01 40
L 693.99 40
C 669.7 40  650 59.7  650 83.99
L 650 696.01
C 650 720.3  669.7 740  693.99 740
Z

M 1254.46 740
L 1626.01 740
C 1650.3 740  1670 720.3  1670 696.01
L 1670 623.99
C 1670 599.7  1650.3 580  1626.01 580
L 1396 580
C 1387.16 580  1380 572.84  1380 564
L 1380 83.99
C 1380 59.7  1360.3 40  1336.01 40
L 1254.41 40
C 1229.95 40  1210.19 59.95  1210.42 84.41
L 1213.5 410
L 1210.47 695.54
C 1210.21 720.02  1229.98 740  1254.46 740
Z

M 1836.22 740
L 1973.78 740
C 1992.48 740  2009.14 728.18  2015.31 710.54
L 2229.52 98.51
C 2239.53 69.91  2218.31 40  2188.01 40
L 2097.02 40
C 2077.93 40  2061.02 52.31  2055.15 70.47
L 1905 535
L 1754.85 70.47
C 1748.98 52.31  1732.07 40  1712.98 40
L 1621.99 40
C 1591.69 40  1570.47 69.91  1580.48 98.51
L 1794.69 710.54
C 1800.86 728.18  1817.52 740  1836.22 740
Z

M 2353.99 740
L 2436.01 740
C 2460.3 740  2480 720.3  2480 696.01
L 2480 83.99
C 2480 59.7  2460.3 40  2436.01 40
L 2353.99 40
C 2329.7 40  2310 59.7  2310 83.99
L 2310 696.01
C 2310 720.3  2329.7 740  2353.99 740
Z

M 2788.99 740
L 2868.01 740
C 2893.96 740  2915 718.96  2915 693.01
L 2915 216
C 2915 207.16  2922.16 200  2931 200
L 3066.01 200
C 3090.3 200  3110 180.3  3110 156.01
L 3110 83.99
C 3110 59.7  3090.3 40  3066.01 40
L 2831 40
L 2830.6 39.7
L 2593.99 39.7
C 2569.7 39.7  2550 59.4  2550 83.69
L 2550 156.01
C 2550 180.3  2569.7 200  2593.99 200
L 2729 200
C 2737.84 200  2745 207.16  2745 216
L 2745 696.01
C 2745 720.3  2764.7 740  2788.99 740
Z
