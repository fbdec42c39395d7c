# Each copy adds 1 to the number in the file `counter`. One copy may be killed.
copies 3
kills 1
timeout 1s
file counter 0
promise count counter
