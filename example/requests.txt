extra relief 8:02 Churchgate-2 Dadar-2 by 8:10
extra relief 8:02 Churchgate-2 Dadar-2
cancel relief
cancel fast-802
extra relief 8:02 Churchgate-2 Dadar-2 by 8:10

# Trains that call at stations. +N is a stop of N seconds.
extra pickup 8:05 Churchgate+20 Central+30 Lower-Parel+20 Dadar+40
extra back 8:30 Churchgate Dadar+40 Central
