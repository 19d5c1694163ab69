#!/bin/sh
# Runs the built program, $PROGRAM, on a real disk. It starts in an empty folder.
set -eu

mkdir -p kb/docs
echo a > kb/docs/a.md
mkfifo kb/pipe
ln -s kb site
test "$("$PROGRAM" survey site saved)" = "Surveyed 1 page."

# Starts a new case in a folder of its own.
begin() {
  name=$1
  mkdir "$start/$name" "$start/$name/kb"
  cd "$start/$name/kb"
}

survey() { "$PROGRAM" survey . ../saved > /dev/null; }

# The report, less its summary, has to be what's on standard input.
expect_report() {
  "$PROGRAM" compare . ../saved > ../report
  tail -n +3 ../report > ../details
  diff - ../details || { echo "in the case $name"; exit 1; }
}

start=$PWD

# ext4 gives the new file the deleted one's number at once.
begin reused-number
echo old > old.md
survey
rm old.md
echo new > new.md
expect_report <<END
Vanished:
  /old.md
END

# Only a disk that records births can show that an edited file is the same one.
begin moved-and-edited
echo old > old.md
survey
mv old.md new.md
echo more >> new.md
if [ "$(stat -c %W new.md)" != 0 ]; then
  printf 'Redirects (the longest matching prefix wins):\n  /old.md -> /new.md\n' | expect_report
else
  printf 'Vanished:\n  /old.md\n' | expect_report
fi

begin links
echo a > a.md
ln a.md hard.md
ln -s /nowhere soft.md
ln -s . loop
survey
mv hard.md hard2.md
mv soft.md soft2.md
expect_report <<END
Redirects (the longest matching prefix wins):
  /hard.md -> /hard2.md
  /soft.md -> /soft2.md
END

begin odd-names
odd=$(printf 'a\tb\nc\377 é')
mkdir "$odd"
echo 1 > "$odd/1"
echo 2 > "$odd/2"
survey
mv "$odd" plain
expect_report <<END
Redirects (the longest matching prefix wins):
  /a%09b%0Ac%FF%20é/ -> /plain/
END

begin page-becomes-folder
echo faq > faq
survey
mv faq index
mkdir faq
mv index faq/
echo more > faq/more
expect_report <<END
Redirects (the longest matching prefix wins):
  /faq -> /faq/index
END
