#!/bin/sh
# Builds libraries on the package, releases them for another language, and adds them to programs.
# Stet checks a library's packages differently from a program's, so test/adding.sh can't show this.
. test/users/steps.sh

new_library one_put < "$package/test/users/one_put.stet.txt"
releases_for c
program_gets one_put slots_after_a_put 1
