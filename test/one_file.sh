#!/bin/sh
# Sends the sheet and the key to one file and to two, by each way of naming a file. It takes a real
# shell to redirect standard output.
set -eu

recipe='--seed 1 --size small'
"$PROGRAM" $recipe -o true-sheet.svg -k true-key.svg
ln -s a link-to-a

# The file that's reached by a name, when standard output goes to $printed.
file_of() {
  case $1 in
    '' | /dev/stdout) echo "$printed" ;;
    link-to-a) echo a ;;
    *) echo "$1" ;;
  esac
}

# The sheet is always whole. Either the key is whole too, or the command says that it had no place.
is_right() {
  cmp -s "$(file_of "$out")" true-sheet.svg || return 1
  if [ "$(file_of "$out")" = "$(file_of "$key")" ]; then
    [ "$code" = 2 ] && grep -q 'one file' errors
  else
    [ "$code" = 0 ] && [ ! -s errors ] && cmp -s "$(file_of "$key")" true-key.svg
  fi
}

failed=0
for out in '' a link-to-a /dev/stdout; do
  for key in a link-to-a b /dev/stdout; do
    for printed in a b c piped; do
      rm -f a b c piped
      code=0
      set -- $recipe ${out:+-o "$out"} -k "$key"
      if [ $printed = piped ]; then
        { "$PROGRAM" "$@" 2> errors || code=$?; echo $code > code; } | cat > piped
        code=$(cat code)
      else
        "$PROGRAM" "$@" > $printed 2> errors || code=$?
      fi

      if ! is_right; then
        echo "$* > $printed: exit code $code, or a page is lost"
        failed=1
      fi
    done
  done
done

exit $failed
