#!/bin/sh
# Runs the built program, $PROGRAM, on real files. It starts in an empty folder.
set -eu

# Runs the program, saves what it prints in the files out and err, and checks its exit code.
expect_exit() {
  expected_code=$1
  shift
  code=0
  "$PROGRAM" "$@" > out 2> err || code=$?
  if [ "$code" != "$expected_code" ]; then
    echo "$*: expected exit code $expected_code, but got $code: $(cat out err)"
    exit 1
  fi
}

expect_text() {
  grep -qF -- "$2" "$1" || { echo "expected '$2' in $1, but got: $(cat "$1")"; exit 1; }
}

mkdir codec
cat > codec/codec.go <<'END'
package codec
type Stream struct{}
func (s *Stream) Put(v uint8) {}
func (s *Stream) Get() uint8 { return 0 }
type Fix struct{ Lat, Lon uint8 }
func Encode(s *Stream, f Fix) { s.Put(f.Lat); s.Put(f.Lon) }
func Decode(s *Stream, f *Fix) { f.Lat = s.Get(); f.Lon = s.Get() }
END
printf 'write Stream.Put 8\nread Stream.Get 8\npair Encode Decode 1\n' > table

expect_exit 0 table codec
expect_text out 'Encode and Decode: agree'

expect_exit 2 table missing
expect_text err 'no such file or folder'

expect_exit 0 --help
expect_text out usage
