#!/bin/sh
# Adds the package to a new project and proves it there, where it gets none of its saved proofs, and
# a function that takes a closure has to be right for any closure. Run it from the project's top.
set -e

package=$PWD
folder=$(mktemp -d)
trap 'rm -rf "$folder"' EXIT

stet new "$folder/user" tool empty
cd "$folder/user"
stet add "$package" studio/cutout
stet prove deps
