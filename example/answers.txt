relief: no path arrives by 08:10:00
relief: starts 08:03:50, arrives 08:10:10, waits 5 s
  08:03:50-08:04:20  Churchgate-2
  08:04:20-08:05:30  fast-1
  08:05:30-08:06:40  fast-2
  08:06:40-08:07:10  Central-2  waits 5 s
  08:07:10-08:08:25  fast-3
  08:08:25-08:09:40  fast-4
  08:09:40-08:10:10  Dadar-2
relief: canceled
fast-802: canceled
relief: starts 08:02:00, arrives 08:08:15, no waits
  08:02:00-08:02:30  Churchgate-2
  08:02:30-08:03:40  fast-1
  08:03:40-08:04:50  fast-2
  08:04:50-08:05:15  Central-2
  08:05:15-08:06:30  fast-3
  08:06:30-08:07:45  fast-4
  08:07:45-08:08:15  Dadar-2
pickup: starts 08:06:35, arrives 08:16:45, no waits
  08:06:35-08:07:25  Churchgate-1  stops 20 s
  08:07:25-08:08:45  slow-1
  08:08:45-08:09:15  Charni-Road-1
  08:09:15-08:10:45  slow-2
  08:10:45-08:11:45  Central-1  stops 30 s
  08:11:45-08:13:10  slow-3
  08:13:10-08:14:00  Lower-Parel-1  stops 20 s
  08:14:00-08:15:35  slow-4
  08:15:35-08:16:45  Dadar-1  stops 40 s
back: no route leads from Churchgate to Central by way of Dadar
