# The morning's booked trains. +N is a stop of N seconds.
book slow-801 8:00 Churchgate-1 slow-1 Charni-Road-1+20 slow-2 Central-1+30 slow-3 Lower-Parel-1+20 slow-4 Dadar-1+40
book fast-802 8:01 Churchgate-2 fast-1 fast-2 Central-2+40 fast-3 fast-4 Dadar-2+40
book slow-803 8:04 Churchgate-1 slow-1 Charni-Road-1+20 slow-2 Central-1+30 slow-3 Lower-Parel-1+20 slow-4 Dadar-1+40
book fast-804 8:06 Churchgate-2 fast-1 fast-2 Central-2+40 fast-3 fast-4 Dadar-2+40
book slow-805 8:10 Churchgate-1 slow-1 Charni-Road-1+20 slow-2 Central-1+30 slow-3 Lower-Parel-1+20 slow-4 Dadar-1+40
book fast-806 8:10 Churchgate-2 fast-1 fast-2 Central-2+40 fast-3 fast-4 Dadar-2+40
book slow-807 8:14 Churchgate-1 slow-1 Charni-Road-1+20 slow-2 Central-1+30 slow-3 Lower-Parel-1+20 slow-4 Dadar-1+40
book fast-808 8:14 Churchgate-2 fast-1 fast-2 Central-2+40 fast-3 fast-4 Dadar-2+40
