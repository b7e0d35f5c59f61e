# What the scripts in this folder share. Each works in a folder of its own, on the store in $store.
set -eu

store=store

# The names of the stations that were started. Each is also a variable, with its process id.
started=''

# Usage: start NAME [OPTION...]
start() {
  "$PROGRAM" station "$store" "$@" 2>> stations.log &
  eval "$1=$!"
  case "$started " in *" $1 "*) ;; *) started="$started $1" ;; esac
}

# Usage: restart NAME [OPTION...]
# Kills the station, even if it's frozen, and starts it again.
restart() {
  eval "pid=\$$1"
  kill -KILL "$pid"
  wait "$pid" || true
  start "$@"
}

# Stops the stations as a supervisor would. Each has to exit with 0.
stop_all() {
  for each in $started; do
    eval "pid=\$$each"
    kill -TERM "$pid"
    wait "$pid"
  done
  started=''
}

clean_up() {
  if [ $? != 0 ] && [ -f stations.log ]; then cat stations.log >&2; fi
  for each in $started; do eval "kill -KILL \$$each" 2> /dev/null || true; done
  wait
}
trap clean_up EXIT

# Usage: book receive|dispatch STATION LABEL [OPTION...]
# Notes the label and the exit code in receive.codes or dispatch.codes. A booking whose station is
# killed waits to the end.
book() {
  kind=$1 code=0
  shift
  "$PROGRAM" "$kind" "$store" "$@" --wait 2s >> commands.log 2>&1 || code=$?
  echo "$2 $code" >> "$kind.codes"
}
