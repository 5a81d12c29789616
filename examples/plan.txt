# A new site takes over one block, in two halves.
192.0.2.0/24 next-hop=10.0.0.1 path=64500
198.51.100.0/24 next-hop=10.0.0.1 path=64500 med=50
203.0.113.0/25 203.0.113.128/25 next-hop=10.0.0.2 path=64500,4200000001 communities=64500:7
