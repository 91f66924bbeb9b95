lanes 2 1
space sunroof 1 in 3

paint A due 1 sunroof
paint B due 4
paint C due 2 sunroof
paint D due 3
paint E due 5
hold B seats
hold E glass
call
hold A trim
