# What the neighbor has been told so far.
open four-byte-as extended-messages
open four-byte-as
announce 192.0.2.0/24 198.51.100.0/24 203.0.113.0/24 next-hop=10.0.0.1 path=64500
