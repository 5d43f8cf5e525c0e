#!/bin/sh
# Adds the package to new programs as README.md says, builds them, and releases one. Stet checks a
# package again in each user's program, and that can fail although the project's own proofs pass.
. test/users/steps.sh

new_program imports_later
add_package
cp "$readme_example" src/main.stet
builds_and_prints '[4, 5]'
cp "$stepwise_example" src/main.stet
builds_and_prints '[4, 5]'
cp "$joining_example" src/main.stet
builds_and_prints '[4, 5]'

new_program imports_first
cp "$readme_example" src/main.stet
add_package
builds_and_prints '[4, 5]'

new_program own_key
cp "$package/test/users/own_key.stet.txt" src/main.stet
add_package
builds_and_prints 2

new_program every_key
cp "$package/test/users/every_key.stet.txt" src/main.stet
add_package
builds_and_prints recovered

# Only a release shows whether a user can release, and only for the calls that the program makes.
releases_and_prints recovered
