# Shared deck control server

A TCP server where editors queue, first come, first served, for control of one simulated tape deck.
