# No advantage, but the horse can walk back along the trail. The tree takes twice the pull.
title Change of direction

anchor maple

rope line: log > maple > horse
