# The horse walks on after whoa, and the log comes with it.
title Luff tackle on a stuck log

anchor big oak
block runner

rope choker: log > runner
rope fall: runner > big oak > runner > horse

at runner: 2
at horse: 6
at big oak: 20
haul 10
overrun 1.5
