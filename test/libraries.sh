#!/bin/sh
# Builds libraries on the package, releases them for another language, and adds them to programs.
# Stet checks a library's packages differently from a program's, so test/adding.sh can't show this.
. test/users/steps.sh

new_library one_put "$package/test/users/one_put.stet.txt"
releases_for c
reports_nothing_unproved
program_gets one_put slots_after_a_put 1

every_call_as_library > "$scratch/every_call.txt"
new_library every_call "$scratch/every_call.txt"
releases_for c
reports_nothing_unproved
program_gets every_call outcome recovered
