#!/bin/sh
# Builds README.md's programs for an hourly log, as a user would, and runs them on a real disk.
# demo/hourly/main.tests has the cases that a simulated machine can show.
set -eu

package=$PWD
scratch=$(mktemp -d)
trap 'rm -rf "$scratch"' EXIT
cd "$scratch"
stet new user tool empty
cd user
echo "  may edit ." >> package.stet
stet add "$package" local/runpack

# Builds the first program under a heading of README.md, and gives it a name.
build() {
  sed -n "/^#* $1\$/,/^\`\`\`\$/p" "$package/README.md" | sed '1,/^```stet$/d; $d' > src/main.stet
  stet build src/main.stet -o "$scratch/$2"
}

build "Saving by the hour" hourly
build "Reading what was set aside" read_aside

begin() {
  echo "$1"
  cd "$(mktemp -d "$scratch/case.XXXXXX")"
}

size_of() { echo $(($(wc -c < "$1"))); }

begin "a hundred runs leave 300 hours"
test "$(../hourly | tr '\n' ' ')" = "0 values so far 7200 sevens "
for _ in $(seq 99); do ../hourly > /dev/null; done
test "$(size_of pump.log)" = 2700
cp pump.log ../300_hours

begin "a full log is set aside, and can be read"
printf '\4\220\34\274\160\7\0\0\0%.0s' $(seq 8785) > full
cp full pump.log
../hourly
cmp full pump.log.aside.1
test "$(size_of pump.log)" = 27
test "$(../read_aside)" = "31626000 values, 31626000 sevens"

begin "a log with a damaged count is set aside, and can be read up to the damage"
{ head -c 11 ../300_hours; printf '\234'; tail -c +13 ../300_hours; } > damaged
cp damaged pump.log
../hourly
cmp damaged pump.log.aside.1
test "$(size_of pump.log)" = 27
test "$(../read_aside)" = "3600 values, 3600 sevens"

begin "the sound hours after a damaged one can be read, once that one is removed"
{ head -c 13 ../300_hours; printf '\161'; tail -c +15 ../300_hours; } > pump.log
../hourly
test "$(../read_aside 2> report)" = "0 values, 0 sevens"
test "$(cat report)" = "the packed values are damaged at byte 0"
tail -c +10 pump.log.aside.1 > sound
mv sound pump.log.aside.1
test "$(../read_aside)" = "1072800 values, 712800 sevens"

begin "four copies at once take turns"
copies=
for copy in 1 2 3 4; do
  (for _ in $(seq 200); do ../hourly; done > "../printed.$copy") &
  copies="$copies $!"
done

failures=0
for copy in $copies; do wait "$copy" || failures=$((failures + 1)); done
test "$failures" = 0
test "$(ls -A)" = pump.log
for _ in $(seq 8); do cat ../300_hours; done | cmp - pump.log
test "$(sed -n 's/ values so far//p' ../printed.* | sort -n)" = "$(seq -f %.0f 0 10800 8629200)"

begin "what's cut off a private log is private"
umask 022
head -c 2699 ../300_hours > pump.log
chmod 600 pump.log
../hourly
test "$(size_of pump.log.aside.1)" = 8
test "$(ls -l pump.log pump.log.aside.1 | cut -c 1-10 | uniq)" = "-rw-------"

begin "the largest log, a year of noise, is set aside by the run that fills it"
{ printf '\4\220\34\276\160'; head -c 14400 /dev/urandom; } > noisy_hour
cat $(yes noisy_hour | head -n 8784) > year
cp year pump.log
test "$(../hourly | tr '\n' ' ')" = "31622400 values so far 0 sevens "
head -c 27 ../300_hours | cat year - | cmp - pump.log.aside.1
test "$(size_of pump.log)" = 0
