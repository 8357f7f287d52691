# A helper for the scripts that compare how long simulations take.

# Takes the arguments of a simulation, and then sets of options. Adding any of those sets has to
# leave it about as quick. The limit is on processor time, so a busy machine doesn't break it.
expect_as_quick() {
  arguments=$1
  shift
  start=$(date +%s%3N)
  "$PROGRAM" simulate $arguments > /dev/null 2>&1
  usual_ms=$(($(date +%s%3N) - start))
  limit=$((3 * usual_ms / 1000 + 2))
  for options in "$@"; do
    (ulimit -t $limit; "$PROGRAM" simulate $arguments $options > /dev/null 2> err) || {
      echo "simulate $arguments takes $usual_ms ms, but with $options it fails or takes $limit s"
      cat err
      exit 1
    }
  done
}
