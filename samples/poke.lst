.dialect heron
10 POKE 2,65535
20 CLS
30 CLS
40 CLS
.damaged 00 32 01 ; line 50, without the byte of its text
60 CLS
70 CLS
80 CLS
90 CLS
100 CLS
110 CLS
120 CLS
130 CLS
140 CLS
150 CLS
160 CLS
170 CLS
180 CLS
190 CLS
200 CLS
.end
