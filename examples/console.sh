#!/bin/sh
# A pretend application console to try typeonce on: sh examples/console.sh NAME
# app07 runs an older version and asks before it changes anything, and app13 can't save.
name=$1
level=info
version=2.4.1
[ "$name" = app07 ] && version=2.3.9

while printf '%s> ' "$name" && read -r verb argument; do
  case $verb in
    show)
      printf 'host     %s\nversion  %s\nlevel    %s\nlog      /var/log/%s.log\n' \
        "$name" "$version" "$level" "$name"
      ;;
    level)
      answer=y
      if [ "$name" = app07 ]; then
        printf 'This needs a restart. Go on? [y/n] '
        read -r answer
      fi
      [ "$answer" = y ] && level=$argument
      echo "level is $level"
      ;;
    save)
      if [ "$name" = app13 ]; then echo "error: the disk is full"; else echo "saved $name.conf"; fi
      ;;
    exit) exit 0 ;;
    '') ;;
    *) echo "the commands are show, level WORD, save and exit" ;;
  esac
done
