# Surveys that the scripts share. This file has no #! line, so it isn't run as a test.

triangle() {
  printf 'node 1 Gurb\nnode 2 Vic\nnode 3 Tona\nlink 1 2 90\nlink 2 3 80\nlink 3 1 70\n'
}

# street NODES REACH [QUALITY] prints nodes in a row, each with links to the next REACH of them.
# QUALITY is an awk expression for the link from node `n` to the one that's `step` further on.
street() {
  awk -v nodes="$1" -v reach="$2" 'BEGIN {
    for (n = 0; n < nodes; n++) print "node", n, "Roof"
    for (n = 0; n < nodes; n++)
      for (step = 1; step <= reach && n + step < nodes; step++)
        print "link", n, n + step, '"${3:-100 - step}"'
  }'
}
