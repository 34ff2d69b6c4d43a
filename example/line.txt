# An invented model of the down lines from Churchgate to Dadar. Odd platforms are on the slow line,
# and even ones on the fast line.
gap 60

section Churchgate-1   30 wait
section Churchgate-2   30 wait
section slow-1         80
section Charni-Road-1  30 wait
section slow-2         90
section fast-1         70
section fast-2         70
section Central-1      30 wait
section Central-2      25 wait
section slow-3         85
section Lower-Parel-1  30 wait
section slow-4         95
section fast-3         75
section fast-4         75
section Dadar-1        30 wait
section Dadar-2        30 wait
section siding         45 wait

down Churchgate-1 slow-1 Charni-Road-1 slow-2 Central-1 slow-3 Lower-Parel-1 slow-4 Dadar-1
down Churchgate-2 fast-1 fast-2 Central-2 fast-3 fast-4 Dadar-2

# Crossovers
down Churchgate-1 fast-1
down Churchgate-2 slow-1
down Central-1 fast-3
down Central-2 slow-3
down fast-4 Dadar-1
down slow-4 Dadar-2

# A dead end, which trains back out of
both Central-1 siding

# A request may name a station, where any of its platforms will do.
station Churchgate   Churchgate-1 Churchgate-2
station Charni-Road  Charni-Road-1
station Central      Central-1 Central-2
station Lower-Parel  Lower-Parel-1
station Dadar        Dadar-1 Dadar-2
