cue,lamp,fade,1,2,3,4,5,6,7,8,9,10,11,12
1,Left,0,128,0,128,0,0,40,0,0,0,0,0,0
1,Right,0,128,0,128,0,0,40,0,0,0,0,0,0
2,Left,5,153,153,76,204,204,40,0,79,255,30,0,0
2,Right,5,102,102,76,204,204,40,0,79,255,30,0,0
3,Left,8,230,102,76,204,153,40,160,60,0,70,0,0
3,Right,8,102,102,76,204,153,40,160,60,0,70,0,0
4,Left,0,128,0,128,0,255,80,0,0,0,0,0,0
4,Right,0,128,0,128,0,255,140,0,0,0,0,0,0
5,Left,0,128,0,128,0,255,0,0,0,0,0,0,0
5,Right,0,128,0,255,255,255,0,0,0,0,0,0,220
