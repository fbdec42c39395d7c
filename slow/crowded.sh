#!/bin/sh
# Nothing runs for more than a second past the time limit, even in a folder of very many files.
set -e
. "$(dirname "$0")/../test/helpers.sh"
. "$(dirname "$0")/../test/heart.sh"

exercise 'copies 1' 'patience 60s' 'promise gone lock'
student crowding <<END
$heart &
mv '$PWD/crowd' .
while :; do i=\$((i + 1)); checkpoint \$i; done
END

crowd() { mkdir crowd; (cd crowd; seq "$1" | xargs touch); }

# The limit comes at different points of the first reading.
for limit in 1000 2500 4000; do
  crowd 400000
  stops_at $limit crowding
done

# By this limit the examiner holds some 5 GB of scenes, which take over a second to free.
exercise 'copies 1' 'patience 60s' 'turns 100000' 'promise gone lock'
crowd 20000
stops_at 240000 crowding
