#!/bin/sh
# Runs test/district.py on five school years of a district with 100 schools, which is 180,000
# receipt lines. Like that script, it needs PROGRAM, PORT and an empty database in DATABASE_URL.
set -e
WEEKS=180 SCHOOLS=100 "$(dirname "$0")/../test/district.py"
