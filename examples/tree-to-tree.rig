# The maple stands ahead of the log. It's marked behind because its strands lead ahead.
title From tree to tree

anchor big oak
anchor maple: behind
block runner

rope choker: log > runner
rope fall: big oak > runner > big oak > maple > horse

at runner: 1.5
at maple: 8
at horse: 11
at big oak: 14
haul 15
