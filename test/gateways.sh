#!/bin/sh
# Protects gateway routes in large surveys, using the built program, $PROGRAM.
set -eu

# 100 villages of 40 roofs, and 12,000 links. Each village has two or more to the one before it.
awk 'function draw(below) { seed = seed * 16807 % 2147483647; return seed % below }
function link(a, b) {
  if (a == b || (a, b) in linked) return
  linked[a, b] = linked[b, a] = 1
  print "link", a, b, 1 + draw(100)
  count++
}
BEGIN {
  seed = 1
  for (n = 0; n < 4000; n++) print "node", n, "Roof"
  for (n = 1; n < 4000; n++) link(n, n % 40 ? n - 1 - draw(n % 40) : n - 1 - draw(40))
  for (n = 40; n < 4000; n += 40) link(n + draw(40), n - 1 - draw(40))
  while (count < 12000) { n = draw(4000); link(n, n - n % 40 + draw(40)) }
}' > survey

write() { timeout 10 "$PROGRAM" write survey --out frame -g 0 -g 2020 --limit "$@" > report; }
matches() { grep -q '^Exposure: \([0-9]*\) in this map, \1 in the survey' report; }
suggested() { sed -n 's/^A limit of \([0-9]*\) is enough to match the survey.$/\1/p' report; }
count_below() { awk -v poor="$1" '$1 == "link" && $4 < poor { n++ } END { print n + 0 }'; }

for poor in "" 30 70 100; do
  write 20002 ${poor:+-p $poor}
  enough=$(suggested)
  for limit in 20002 $((enough - 1)) "$enough" 65535; do
    write "$limit" ${poor:+-p $poor}
    test "$(suggested)" = "$enough"
    if matches; then test "$limit" -ge "$enough"; else test "$limit" -lt "$enough"; fi

    # The entries add up to the exposure.
    total=$(awk '/^Losing/ { sum += $(NF - 7) } END { print sum + 0 }' report)
    grep -q "^Exposure: $total in this map" report

    if [ -n "$poor" ]; then
      in_map=$("$PROGRAM" read frame | count_below "$poor")
      in_survey=$(count_below "$poor" < survey)
      grep -qx "Below quality $poor: $in_map in this map, $in_survey in the survey." report
    fi
  done
done

# Prints a loop of this many nodes, in a survey that uses every node number.
ring() {
  awk -v nodes="$1" 'BEGIN {
    for (n = 0; n < 65536; n++) print "node", n, "Roof"
    for (n = 0; n < nodes; n++) print "link", n, (n + 1) % nodes, 50
  }'
}

# The largest loop that a frame can close, and one node more.
ring 13105 > survey
write 65527
test "$(suggested)" = 65532
write 65532 -p 51
matches
grep -qx 'Below quality 51: 13105 in this map, 13105 in the survey.' report

ring 13106 > survey
write 100000
grep -qx 'No limit is enough to match the survey.' report
grep -qx 'No route to a gateway: 13106 (Roof), 13107 (Roof), 13108 (Roof) and 52427 more.' report
grep -qx 'Losing node 2020 (Roof) cuts off 11085 in this map, 0 in the survey.' report
