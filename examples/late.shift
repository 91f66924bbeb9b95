lanes 2 1
space sunroof 1 in 3

supply A trim
call
hold A mirror
supply B seats
paint F due 4 sunroof
call
