# This one is refused. Nothing ties the runner to the log, so it would just fly to the oak.
title Luff tackle with no choker

anchor big oak
block runner

rope fall: runner > big oak > runner > horse
