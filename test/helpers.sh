# What the shell scripts share. Each runs in an empty folder, with the built program in $PROGRAM.
set -eu
project=$(dirname "$0")/..
example=$project/example
clips=$project/test/clips

# Saves the example's cameras, which filmed most of the clips, as left.json and right.json.
calibrate_cameras() {
  for side in left right; do
    "$PROGRAM" calibrate "$example/$side-marks.csv" --width 1920 --height 1080 --pixel-error 0.5 -o $side.json 2> /dev/null
  done
}

# on_tracks COMMAND LEFT_TRACK RIGHT_TRACK [OPTION...] runs call or sync with those cameras.
on_tracks() {
  command=$1 left_track=$2 right_track=$3
  shift 3
  "$PROGRAM" "$command" left.json "$left_track" right.json "$right_track" "$@"
}

# on_clip COMMAND CLIP [OPTION...] does so for a pair of tracks in clips/.
on_clip() {
  command=$1 clip=$clips/$2
  shift 2
  on_tracks "$command" "$clip-left.csv" "$clip-right.csv" "$@"
}

# expect CODE MESSAGE COMMAND... checks that a command exits with CODE, and prints just what's on
# standard input. MESSAGE is all that it prints as an error, and a * in it stands for any text.
expect() {
  expected_code=$1 message=$2 code=0
  shift 2
  "$@" > out 2> err || code=$?
  case "$code:$(cat err)" in
    "$expected_code":$message) diff - out ;;
    *)
      echo "$*: expected exit code $expected_code and '$message', but got $code: $(cat out err)"
      exit 1
      ;;
  esac
}
