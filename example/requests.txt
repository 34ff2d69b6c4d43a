extra relief 8:02 Churchgate-2 Dadar-2 by 8:10
extra relief 8:02 Churchgate-2 Dadar-2
cancel relief
cancel fast-802
extra relief 8:02 Churchgate-2 Dadar-2 by 8:10
