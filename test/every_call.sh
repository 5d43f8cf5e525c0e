#!/bin/sh
# Checks that proved.stet makes each of the package's public calls. One that it leaves out isn't
# proved never to panic, and `stet prove` passes all the same.
set -eu

calls=$(stet doc fusion.stet --quiet | sed -nE 's/^pub (inline |simd )*fn ([A-Za-z0-9_.]+).*/\2/p')
[ -n "$calls" ] || { echo "stet doc listed no public calls"; exit 1; }
made=$(sed -n '/^fn make_every_call/,/^}/ { s|//.*||; p; }' proved.stet)

status=0
for call in $calls; do
  case $made in
    *[\ .]"$call("*) ;;
    *) echo "make_every_call, in proved.stet, has to call $call"; status=1 ;;
  esac
done
exit $status
