# Each copy adds 1 to the number in the file `counter`. One copy may be killed, and one wait may
# run its course while the lock's holder is paused.
copies 3
kills 1
long-waits 1
patience 5s
file counter 0
promise count counter
