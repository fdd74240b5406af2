#!/bin/sh
# Places half of a region of 250,001 areas. Each of 125,000 farms in a row has a pond, and they all
# border one sea by the same length. The plan lists only the farms, in 12,500 districts.
set -eu

awk 'function border(from, to) {
  printf "%s{\"from\":\"%s\",\"to\":\"%s\",\"length\":1}\n", comma, from, to
  comma = ","
}
BEGIN {
  print "{\"areas\":["
  for (n = 124999; n >= 0; n--)
    printf "{\"id\":\"farm%d\",\"population\":1},{\"id\":\"pond%d\",\"population\":0},\n", n, n
  print "{\"id\":\"sea\",\"population\":0}],\"borders\":["
  for (n = 0; n < 125000; n++) {
    border("farm" n, "pond" n)
    border("farm" n, "sea")
    if (n > 0) border("farm" n, "farm" (n - 1))
  }
  print "]}"
}' > region.json

cat > criteria.json <<'JSON'
{"districts": 12500, "place_empty_areas": true, "criteria": [
  {"name": "Equal", "mandatory": true, "test": {"type": "population", "max_deviation": 0}},
  {"name": "Connected", "mandatory": true, "test": {"type": "connected", "ferries_connect": true}}]}
JSON

awk 'BEGIN {
  printf "{\"name\":\"Farms\",\"districts\":["
  for (n = 0; n < 125000; n++) {
    if (n % 10) printf ",\"farm%d\"", n
    else printf "%s{\"name\":\"D%d\",\"areas\":[\"farm%d\"", (n ? "]}," : ""), n / 10, n
  }
  print "]}]}"
}' > plan.json

expect_text() {
  grep -qF -- "$1" out || { echo "expected '$1', but got: $(head -c 500 out)"; exit 1; }
}

"$PROGRAM" region.json criteria.json plan.json > out
expect_text 'Empty areas placed: 125,001'
expect_text '  In D0: pond9, pond8, pond7, pond6, pond5, pond4, pond3, pond2, pond1, pond0'
expect_text 'pond124991, pond124990, sea'

# Every district ties for the sea, and the region lists the last farm first.
"$PROGRAM" --json region.json criteria.json plan.json > out
expect_text '{"area":"pond0","district":"D0"},{"area":"sea","district":"D12499"}]}'

"$PROGRAM" --rank region.json criteria.json plan.json > out
expect_text '1 complying'
