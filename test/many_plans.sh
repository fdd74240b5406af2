#!/bin/sh
# Ranks 3,000 plans that cut a row of 1,000 areas in two. Three plans make each cut.
set -eu

awk 'BEGIN {
  printf "{\"areas\":["
  for (n = 1; n <= 1000; n++) printf "%s{\"id\":\"%d\",\"population\":1}", (n > 1 ? "," : ""), n
  printf "],\"borders\":["
  for (n = 2; n <= 1000; n++)
    printf "%s{\"from\":\"%d\",\"to\":\"%d\",\"length\":1}", (n > 2 ? "," : ""), n - 1, n
  print "]}"
}' > region.json

cat > criteria.json <<JSON
{"districts": 2, "criteria": [
  {"name": "Equal", "mandatory": true, "test": {"type": "population", "max_deviation": 0}}]}
JSON

# A cut at 0 leaves district A empty, which is invalid.
mkdir in
awk 'BEGIN {
  for (plan = 0; plan < 3000; plan++) {
    file = sprintf("in/%04d", plan)
    cut = plan % 1000
    printf "{\"name\":\"Map\",\"districts\":[{\"name\":\"A\",\"areas\":[" > file
    for (n = 1; n <= cut; n++) printf "%s\"%d\"", (n > 1 ? "," : ""), n > file
    printf "]},{\"name\":\"B\",\"areas\":[" > file
    for (n = cut + 1; n <= 1000; n++) printf "%s\"%d\"", (n > cut + 1 ? "," : ""), n > file
    print "]}]}" > file
    close(file)
  }
}'

code=0
"$PROGRAM" --rank region.json criteria.json in/* > out || code=$?
[ "$code" = 1 ] || { echo "expected exit code 1, but got $code"; exit 1; }
sed -n '1p; 4,9p; 14p; 3001,$p' out > excerpt
diff - excerpt <<'TEXT'
3,000 plans: 3 complying, 2,994 violating, 3 invalid, 0 unreadable
Place  File     Verdict   Equal       Behind on       Cure
1      in/0500  complies  0 (0.00%)   -               -
1      in/1500  complies  0 (0.00%)   -               -
1      in/2500  complies  0 (0.00%)   -               -
4      in/0499  violates  2 (0.20%)   Equal (misses)  500 from B to A
4      in/0501  violates  2 (0.20%)   Equal (misses)  501 from A to B
10     in/0498  violates  2 (0.40%)   Equal (figure)  -
2,992  in/2999  violates  2 (99.80%)  Equal (figure)  -
-      in/0000  invalid   -           -               -
-      in/1000  invalid   -           -               -
-      in/2000  invalid   -           -               -
TEXT
