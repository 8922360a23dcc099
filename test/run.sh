#!/bin/sh
# Takes the built program, $PROGRAM, through one update on a real disk. It runs in an empty folder.
set -e

mkdir -p boot/slots/a boot/slots/b
echo old > boot/slots/a/kernel
echo new > boot/slots/b/kernel
"$PROGRAM" --boot boot watch 2> log &
watcher=$!
trap 'kill $watcher' EXIT
for _ in $(seq 100); do grep -qs watching log && break; sleep 0.1; done

for command in 'seal a' 'switch a' 'seal b' 'switch b'; do "$PROGRAM" --boot boot $command; done
printf 'next=b\nfallback=a\n' | cmp - boot/entry
"$PROGRAM" --boot boot booted b
printf 'next=b\n' | cmp - boot/entry
