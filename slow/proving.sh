#!/bin/sh
# The user's steps that prove too much for the gate. Run it from the project's top.
. test/users/steps.sh

new_program proves_its_packages
add_package
cp "$readme_example" src/main.stet
releases_and_prints '[4, 5]'
step stet prove deps

new_program stepwise
add_package
cp "$stepwise_example" src/main.stet
releases_and_prints '[4, 5]'
step stet prove deps

new_program joining
add_package
cp "$joining_example" src/main.stet
releases_and_prints '[4, 5]'

new_program own_key
cp "$package/test/users/own_key.stet.txt" src/main.stet
add_package
releases_and_prints 2

every_call_as_library > "$scratch/every_call.txt"
new_library every_call "$scratch/every_call.txt"
for language in python rust go js wasm; do
  releases_for $language
  reports_nothing_unproved
done

new_library careful "$package/test/users/careful.stet.txt"
releases_for c
program_gets careful puts_delivered 1
