# A two-handled vase and a steaming bowl. The pieces are shuffled on purpose.
line 177.5,237.5 155,215
circle 200,315 3
line 290,305 312.5,282.5
curve 199,420 185.5,386 142,386
line 87.5,282.5 110,305
line 185,165 200,190
line 291.46,440 108.54,440
arc 516.5,400 4.5 0 180
line 290,260 267.5,282.5
curve 505,245 491,230 497,212 507,202
line 200,190 215,165
curve 505,245 533,275 477,295 505,325
line 87.5,237.5 65,215
line 222.5,282.5 245,260
line 155,215 132.5,237.5
line 290,260 312.5,237.5
curve 246,358 236.8,392 199,392
curve 248,115 262,150 350,170 350,270
line 245,165 260,190
line 347.67,305 52.33,305
line 267.5,237.5 245,215
line 312.5,237.5 335,260
line 262,20 138,20
line 155,165 140,190
circle 152,315 3
circle 632,445 2
line 87.5,237.5 65,260
arc 296,305 24 0 180
circle 584,445 2
arc 656,400 19 180 360
curve 199,420 246.4,420 258,386
arc 512,400 19 180 360
curve 152,115 138,150 50,170 50,270
curve 154,358 188.5,358 199,392
curve 560,325 532,295 588,264 560,223
arc 608,400 9 180 360
arc 656,400 9 180 360
line 170,190 155,165
line 622,505 615,486
arc 613,400 14 0 180
arc 612.5,400 4.5 0 180
line 200,260 222.5,237.5
line 290,215 312.5,237.5
arc 608,400 19 180 360
curve 560,223 546,202.5 552,190 562,180
curve 244,62 335,20 365,110 314.23,178
line 155.32,105 244.68,105
line 230,190 245,165
curve 85.77,178 35,110 65,20 156,62
line 498,505 622,505
line 200,260 222.5,282.5
line 110,305 132.5,282.5
line 245,215 222.5,237.5
arc 469,400 14 0 180
line 335,305 312.5,282.5
line 87.5,237.5 110,215
line 222.5,237.5 200,215
curve 199,420 214.5,386 258,386
arc 468.5,400 4.5 0 180
curve 138,20 160,45 164,85 152,115
circle 560,445 2
circle 536,445 2
circle 248,315 3
arc 560,400 9 180 360
curve 200,428 196,390 200,352
line 132.5,282.5 155,260
line 65,260 87.5,282.5
line 335,215 312.5,237.5
line 267.5,282.5 290,305
line 177.5,282.5 155,260
line 267.5,282.5 245,305
line 267.5,282.5 245,260
arc 661,400 14 0 180
circle 104,315 3
line 498,505 505,486
circle 296,315 3
curve 410,350 414,430 460,472 505,486
curve 262,20 240,45 236,85 248,115
line 155,305 177.5,282.5
circle 512,445 2
line 710,350 410,350
arc 564.5,400 4.5 0 180
curve 617,202 607,212 601,230 615,245
line 230,190 215,165
arc 565,400 14 0 180
line 155,305 132.5,282.5
arc 104,305 24 0 180
line 290,215 267.5,237.5
line 170,190 185,165
line 222.5,237.5 245,260
curve 615,325 587,295 643,275 615,245
circle 608,445 2
line 245,305 222.5,282.5
curve 199,420 153.6,420 142,386
arc 660.5,400 4.5 0 180
line 177.5,282.5 200,305
line 87.5,282.5 110,260
line 110,215 132.5,237.5
line 155,260 177.5,237.5
arc 512,400 9 180 360
curve 199,392 163.2,392 154,358
line 278,505 266,480
line 155,260 132.5,237.5
line 177.5,237.5 200,215
line 60.88,215 339.12,215
arc 560,400 19 180 360
line 65,305 87.5,282.5
arc 464,400 9 180 360
line 177.5,237.5 200,260
line 222.5,282.5 200,305
arc 200,305 24 0 180
arc 152,305 24 0 180
line 110,260 132.5,282.5
curve 134,480 105,430 50,370 50,270
arc 464,400 19 180 360
arc 517,400 14 0 180
line 177.5,282.5 200,260
circle 488,445 2
arc 248,305 24 0 180
line 267.5,237.5 290,260
curve 350,270 350,370 295,430 266,480
line 134,480 122,505
line 122,505 278,505
line 110,260 87.5,237.5
line 312.5,282.5 335,260
line 245,260 267.5,237.5
curve 710,350 706,430 660,472 615,486
line 132.5,237.5 110,260
curve 199,392 211.5,358 246,358
line 290,260 312.5,282.5
