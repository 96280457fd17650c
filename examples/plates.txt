# A plate inspection line, with times in microseconds. A plate passes the camera every 20 ms.
# The tasks are in order of priority, highest first.

# Follows the conveyor's encoder.
task belt period 2000
  100   71200
  150   26100
  200    2650
  400      50

# Copies a frame out of the camera.
task capture period 10000 deadline 4000
  1200  40100
  1400  52300
  1600   7200
  2000    390
  2800     10

# Looks for flaws, and has to give its verdict before the plate reaches the diverter.
task inspect period 20000 deadline 18000 offset 2000
  5000   31000
  6000   44000
  7000   18500
  8000    5200
  10000   1150
  12000    135
  13500     14
  17000      1

# Saves pictures of the rejects.
task archive period 40000 deadline 60000
  2000   8300
  6000   1300
  12000   370
  20000    30
