#!/bin/sh
# The proof in src/privacy.stet only covers the queries that it names, so this fails if one is left
# out. Three of those below aren't given the saved data, and people.list is the staff's list.
cd "$(dirname "$0")/../src" || exit
left_out=" account.is_staff account.is_admin society.today people.list "
status=0
for query in $(grep -o '^export query [a-z_0-9]*' *.stet | sed 's/\.stet:export query /./'); do
  case $left_out in *" $query "*) continue ;; esac
  if ! grep -qF "it => $query(" privacy.stet; then
    echo "Add $query to the proof in src/privacy.stet."
    status=1
  fi
done
exit $status
