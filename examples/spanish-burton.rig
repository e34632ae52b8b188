# The two blocks move toward each other.
title Spanish burton

anchor big oak
block lower block
block flying block

rope choker: log > lower block
rope runner: lower block > big oak > flying block
rope fall: big oak > lower block > flying block > horse
