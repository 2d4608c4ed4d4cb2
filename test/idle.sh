#!/bin/sh
# Polling an idle planner takes about as long on a large panel as on a small one.
set -e
stet build bench/idle.stet -o tmp/idle
tmp/idle
