# A 3:1 pulls a 2:1. Two more wheels lead the horse off toward the landing.
title Tackle on tackle

anchor big oak
anchor hemlock
anchor old pine: behind
block first runner
block second runner

rope choker: log > first runner
rope main: big oak > first runner > second runner
rope fall: second runner > hemlock > second runner > hemlock > old pine > horse
