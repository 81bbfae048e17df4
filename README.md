# Interview relay

A TCP server that passes candidates through their interviews as people come free.
