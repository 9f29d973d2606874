node 1 Campanar
node 2 Escola
node 3 Molí
node 4 Mas
link 1 2 90
link 2 3 40
link 3 1 80
link 3 4 60
