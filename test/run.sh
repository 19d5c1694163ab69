#!/bin/sh
# Runs the built program, $PROGRAM, on a real disk. It starts in an empty folder.
set -eu

start=$PWD

# Starts a new case in a folder of its own.
begin() {
  name=$1
  mkdir "$start/$name" "$start/$name/kb"
  cd "$start/$name/kb"
}

fail_case() { echo "in the case $name"; exit 1; }

survey() { "$PROGRAM" survey . ../saved > /dev/null; }

# The report, less its summary, has to be what's on standard input. Any arguments are options.
expect_report() {
  "$PROGRAM" compare . ../saved "$@" > ../report
  tail -n +3 ../report > ../details
  diff - ../details || fail_case
}

# Nothing of a file or a folder can change without its change time doing so.
snapshot() { find . -printf '%p %y %i %m %s %T@ %C@\n' | sort; }

# A survey that's to be saved as $1 has to fail, with $2 in its message.
expect_refusal() {
  status=0
  "$PROGRAM" survey . "$1" 2> ../error || status=$?
  { [ $status = 1 ] && grep -q "$2" ../error; } || { echo "$1 wasn't refused: $2"; exit 1; }
}

# The folder is named by a link to it, and a pipe isn't a page.
begin linked-folder-with-a-pipe
mkdir docs
echo a > docs/a.md
mkfifo pipe
cd ..
ln -s kb site
test "$("$PROGRAM" survey site saved)" = "Surveyed 1 page." || fail_case

# ext4 gives the new file the deleted one's number at once.
begin reused-number
echo old > old.md
survey
rm old.md
echo new > new.md
expect_report <<END
Vanished:
  /old.md
END

# Only a disk that records births can show that an edited file is the same one.
begin moved-and-edited
echo old > old.md
survey
mv old.md new.md
echo more >> new.md
if [ "$(stat -c %W new.md)" != 0 ]; then
  printf 'Redirects (the longest matching prefix wins):\n  /old.md -> /new.md\n' | expect_report
else
  printf 'Vanished:\n  /old.md\n' | expect_report
fi

begin links
echo a > a.md
ln a.md hard.md
ln -s /nowhere soft.md
ln -s . loop
survey
mv hard.md hard2.md
mv soft.md soft2.md
expect_report <<END
Redirects (the longest matching prefix wins):
  /hard.md -> /hard2.md
  /soft.md -> /soft2.md
END

# After tar, ext4 gives the links each other's numbers.
for way in tar mv; do
  begin look-alike-links-$way
  for team in hr it; do
    mkdir -p docs/$team
    echo "About $team" > docs/$team/README.md
    ln -s README.md docs/$team/index.md
  done
  touch -h -d 2026-01-01 docs/*/index.md
  survey
  if [ $way = tar ]; then
    tar cf ../docs.tar -C docs it hr
    rm -r docs
    mkdir guides
    tar xf ../docs.tar -C guides
  else
    mv docs guides
  fi
  expect_report <<END
Redirects (the longest matching prefix wins):
  /docs/ -> /guides/

Several possible successors:
  /docs/hr/index.md (a folder's rule takes it to /guides/hr/index.md)
  /docs/it/index.md (a folder's rule takes it to /guides/it/index.md)
    may be /guides/hr/index.md
    may be /guides/it/index.md
END
done

begin odd-names
odd=$(printf 'a\tb\nc\377 é')
mkdir "$odd"
echo 1 > "$odd/1"
echo 2 > "$odd/2"
survey
mv "$odd" plain
expect_report <<END
Redirects (the longest matching prefix wins):
  /a%09b%0Ac%FF%20é/ -> /plain/
END

begin odd-name-skipped
mkdir "$odd"
echo a > a.md
survey
mv a.md "$odd"
expect_report --skip "/$odd/" <<END
Vanished:
  /a.md
END

begin page-becomes-folder
echo faq > faq
survey
mv faq index
mkdir faq
mv index faq/
echo more > faq/more
expect_report <<END
Redirects (the longest matching prefix wins):
  /faq -> /faq/index
END

begin versions-share-a-page
mkdir now next
for version in now next; do
  echo $version > $version/index
  echo license > $version/license
done
survey
mv now old
mv next now
expect_report <<END
Redirects (the longest matching prefix wins):
  /next/ -> /now/
  /now/ -> /old/

Redirected, though another page now has the address:
  /now/index
  /now/license
END

# sed renames each page's own file to the backup. The index stayed put.
begin links-mended-with-backups
mkdir docs
for page in docs/a docs/b docs/c docs/d index; do echo "$page links to /docs/" > $page.md; done
survey
mv docs guides
sed -i.bak s,/docs/,/guides/, guides/*.md index.md
expect_report <<END
Vanished:
  /docs/a.md
  /docs/b.md
  /docs/c.md
  /docs/d.md
END

# With three lines of its own left, a page is found, whether or not sed leaves a backup.
for suffix in "" .bak; do
  begin links-mended$suffix
  mkdir docs
  for page in docs/a docs/b index; do
    printf '%s\n' "$page 1" "$page 2" "$page 3" "$page links to /docs/" Footer > $page.md
  done
  survey
  mv docs guides
  sed -i$suffix s,/docs/,/guides/, guides/*.md index.md
  expect_report <<END
Redirects (the longest matching prefix wins):
  /docs/ -> /guides/

Moved and edited:
  /docs/a.md -> /guides/a.md (3 of 4 lines)
  /docs/b.md -> /guides/b.md (3 of 4 lines)
END
done

begin never-changed
mkdir docs
echo a > docs/a.md
ln -s kb/docs ../shortcut
ln -s kb/new ../dangling
snapshot > ../before
survey
cp ../saved ../first
expect_refusal ../saved "already exists"
expect_refusal ../dangling "already exists"
for inside in saved ../kb/saved ../shortcut/saved ../shortcut/../saved; do
  expect_refusal $inside "inside the knowledge base"
done
expect_report < /dev/null
snapshot | diff ../before -
cmp ../first ../saved

# The number is reused as soon after the old file's birth as a survey allows.
for try in 1 2 3 4 5 6 7 8 9 10; do
  begin reused-at-once-$try
  python3 -c '
import os, subprocess
open("old.md", "w").write("old")
subprocess.run([os.environ["PROGRAM"], "survey", ".", "../saved"], check=True, capture_output=True)
os.remove("old.md")
open("new.md", "w").write("new")'
  printf 'Vanished:\n  /old.md\n' | expect_report
done

begin relocated
mkdir docs
echo a > docs/a.md
echo b > docs/b.md
echo index > index.md
survey
cp -R . ../elsewhere
cd ../elsewhere
mv docs guides
expect_report <<END
Redirects (the longest matching prefix wins):
  /docs/ -> /guides/
END
