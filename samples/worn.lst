.dialect wren
10 CLS
; note: damage starts at offset 7
.damaged 00 14 15 95 20 22 59 4F 55 20 52 45 20 49 4E 20  ; |.... "YOU RE IN |
.damaged 41 20 43 41 56 45 22                             ; |A CAVE"|
30 INPUT A$
40 GOTO 20
.end
