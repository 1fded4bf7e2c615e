#!/bin/sh
# Checks all that the demo prints.
set -eu

printed=$(mktemp)
trap 'rm -f "$printed"' EXIT
stet run demo/main.stet > "$printed"

diff - "$printed" <<'END'
A release takes 19.9 minutes, give or take 5.9.
95% are done in 30.8 minutes.
  by 10: #....................................... 1.3%
  by 15: ########................................ 20.1%
  by 20: #######################................. 56.8%
  by 25: #################################....... 82.8%
  by 30: ######################################.. 94.0%
  by 40: ######################################## 99.3%
A review takes exactly 45/2 minutes on average.
It's over before the release 62.0% of the time.
Repeating it for ever is refused: the wait might never finish, since stage "read" is trapped.
Three releases at once are refused: 103822 stages are needed, and stage_limit is 10000.
END
