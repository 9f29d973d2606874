# A made-up survey of five villages in Osona. It lists each village's own links before the long
# ones between villages, so those are what the old writer drops first.

node 101 Vic campanar
node 102 Vic hospital
node 103 Vic estació
node 104 Vic universitat
node 201 Gurb dipòsit
node 202 Gurb escola
node 203 Gurb ajuntament
node 301 Manlleu torre
node 302 Manlleu mercat
node 303 Manlleu pavelló
node 401 Taradell castell
node 402 Taradell biblioteca
node 403 Taradell piscina
node 501 Tavèrnoles església
node 502 Tavèrnoles masia

# Within villages
link 101 102 98
link 101 103 96
link 101 104 95
link 102 103 91
link 103 104 88
link 102 104 84
link 201 202 97
link 202 203 93
link 201 203 90
link 301 302 99
link 302 303 92
link 301 303 86
link 401 402 94
link 402 403 89
link 401 403 83
link 501 502 87

# Between villages
link 101 201 81
link 101 301 76
link 102 401 72
link 301 501 64
link 203 303 55
link 104 402 49
link 403 502 38
