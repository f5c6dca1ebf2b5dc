#!/bin/sh
# Gives a build each kind of work, to make src/main.counts, which guides the optimizer. Run it again
# after a change to the hot code: stet build --profile -- bench/train.sh
set -eu
bench/loads.sh tmp/loads
for net in tmp/loads/*.net; do tmp/main "$net" > /dev/null; done
for order in newest oldest random; do
  tmp/main --order $order --limit 10000000 tmp/loads/sort.net > /dev/null 2>&1 || [ $? = 3 ]
done
