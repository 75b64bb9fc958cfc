.dialect magpie
10 NOTE THE DRAGON'S CAVE
20 SET LIVES=3{=99}
; note on line 20: a number is shown as 3, but its value is 99
30 SAY "GO NORTH {$C9} BOAT?"
; note on line 30: a keyword's byte is in a string, a remark or DATA, and wasn't expanded
40 POKE 23,0:NOTE{$08}{$08}{$08}{$08}{$08}{$08}{$08}{$08}{$08}{$08}{$08}{$08}{$08}{$08}WIPE
; note on line 40: backspaces hide text, so the screen shows |40 WIPE|
50 IF {T}OTAL>=100 THEN GO TO 10
; note on line 50: typing it in would store different bytes
.end
; note: there are bytes after the end of the program
.bytes 48 49 20 4D 55 4D                                ; |HI MUM|
