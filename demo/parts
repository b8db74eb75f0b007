#!/bin/sh
# Reads a part, and prints its price. The supplier never answers about one that it doesn't stock.
set -e
read -r part
case $part in
  bumper) sleep 0.2; echo 640 ;;
  *) sleep 600 ;;
esac
