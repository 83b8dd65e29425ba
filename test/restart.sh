#!/bin/bash
# Checks that the built server keeps a confirmed write through a kill, and stops on SIGTERM.
# The test runner sets PROGRAM and PORT.
set -e
trap 'kill "$pid" 2> /dev/null || true' EXIT

export SUPERVISOR_TOKENS=sam:supervisor-token-for-tests

# Starts the server, and signs in on file descriptor 3.
start_server() {
  exec 4< <(exec "$PROGRAM" --listen "127.0.0.1:$PORT")
  pid=$!
  read -r -t 30 _ <&4
  exec 3<> "/dev/tcp/127.0.0.1/$PORT"
  expect_reply 'LOGIN supervisor supervisor-token-for-tests' OK
}

# Sends the request $1, and exits with an error unless the reply is $2.
expect_reply() {
  printf '%s\n' "$1" >&3
  read -r -t 30 reply <&3 || reply='no reply'
  [ "$reply" = "$2" ] || { echo "$1 gave $reply"; exit 1; }
}

start_server
expect_reply 'CUT 1 20' OK

kill -9 "$pid"
wait "$pid" 2> /dev/null || true
start_server
expect_reply 'CUT 1 20' 'ERR exists'

kill "$pid"
wait "$pid" || { echo "the server didn't exit cleanly on SIGTERM"; exit 1; }
