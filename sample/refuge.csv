page,line,from,to,text,score,left,top,right,bottom
1a,1,0,1,༄༅། །,0.99,20,30,110,90
1a,1,1,2,སངས་,0.95,110,30,190,90
1a,1,2,3,རྒྱས་,0.8,190,30,250,90
1a,1,2,3,རྒྱལ་,0.2,190,30,250,90
1a,1,3,4,ཚོས་,0.55,250,30,310,90
1a,1,3,4,ཆོས་,0.45,250,30,310,90
1a,1,4,5,དང་,0.9,310,30,370,90
1a,1,4,5,ངང་,0.1,310,30,370,90
1a,2,0,2,ཚོགས་,0.7,20,100,120,160
1a,2,0,1,ཚོ་,0.3,20,100,55,160
1a,2,1,2,གས་,0.4,55,100,120,160
1a,2,2,3,ཀྱི་,0.9,120,100,160,160
1a,2,3,4,མཆོག་,0.97,160,100,240,160
1a,2,4,5,རྣམས་,0.92,240,100,320,160
1a,2,5,6,ལ།,0.98,320,100,370,160
1b,1,0,1,།བྱང་,0.96,20,30,90,90
1b,1,1,2,ཆུབ་,0.85,90,30,150,90
1b,1,1,2,ཚུབ་,0.15,90,30,150,90
1b,1,2,3,པར་,0.6,150,30,210,90
1b,1,2,3,སར་,0.4,150,30,210,90
1b,1,3,4,དུ་,0.9,210,30,250,90
