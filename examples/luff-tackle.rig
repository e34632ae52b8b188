title Luff tackle on a stuck log

anchor big oak
block runner

rope choker: log > runner
rope fall: runner > big oak > runner > horse
