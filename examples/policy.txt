# What the transit provider is told
external 64496
reject block=10.0.0.0/8:8-32,192.0.2.0/24
accept community=64500:7 then next-hop=192.0.2.1 prepend=64496 remove-communities=64500:*
