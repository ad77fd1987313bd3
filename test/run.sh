#!/bin/sh
# Tries the built program, $PROGRAM, as a reader would.
set -eu

expect_text() {
  grep -qF -- "$2" "$1" || { echo "expected '$2' in $1"; exit 1; }
}

# Without a seed it picks one, and says which, so that the same town can be had again.
"$PROGRAM" < /dev/null > first
seed=$(sed -n 's/.*(seed \([0-9]*\)).*/\1/p' first)
"$PROGRAM" --seed "$seed" < /dev/null | diff first -

# Each answer is printed before the next line is read, even through pipes.
mkfifo questions answers
timeout 60 "$PROGRAM" --seed 8 < questions > answers &
exec 3> questions 4< answers
wait_for() {
  while read -r line <&4; do
    case $line in *"$1"*) return ;; esac
  done
  echo "the program never said '$1'"
  exit 1
}
wait_for 'type: decree A1878.1 1'
echo 'decree A1878.1 1' >&3
wait_for 'You are reading version B.'
printf 'find \377\376\n' >&3
wait_for 'records nothing of that'
echo quit >&3
wait $!

# A long sitting, with more versions than there are letters.
{
  for year in $(seq 1871 1969); do echo "decree $year.1 1"; done
  printf 'compare A AB\ndifferences\nread all\nperson Onni Lahti\nversions\n'
} | "$PROGRAM" --seed 8 > long
expect_text long 'The historian compares AB with A'
expect_text long 'Onni Lahti, born'

# A possibility decreed in every year, and then the widest search and the longest vain one.
{
  for year in $(seq 1871 1969); do echo "decree $year?9"; done
  printf 'whatif\nwhatif 1870 xylophone\ncompare A\n'
} | "$PROGRAM" --seed 1 > fanciful
expect_text fanciful 'more. Narrow them by years or words.'
expect_text fanciful 'CV has no such possibility.'
expect_text fanciful 'The historian compares CV with A'

# Every couple of the century kept apart, from the last to the first, so that citations stay put.
echo 'find meets' | "$PROGRAM" --seed 1 | sed -n 's/^A\([0-9.]*\) .* meets .*/\1/p' > meetings
{
  sed -n '1!G;h;$p' meetings | sed 's/.*/decree & 2/'
  printf 'compare A\ndifferences\nwhy never meet\nwhatif never\n'
} | "$PROGRAM" --seed 1 > lonely
test "$(grep -c '^You are reading version' lonely)" -eq "$(wc -l < meetings)"
expect_text lonely 'differ here because you said so.'
expect_text lonely 'has no such possibility.'
