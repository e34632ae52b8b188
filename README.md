# Pulley rigging diagrams

Draws a rope system from the order in which each rope passes its pulleys.
