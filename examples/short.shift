lanes 2 2 2
space sunroof 1 in 3

paint A due 4
paint B due 6 sunroof
paint C due 5
paint D due 2 sunroof
paint E due 1
hold C seats
call
call
paint F due 7 sunroof
call
call
supply C seats
