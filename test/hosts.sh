#!/bin/sh
# Builds the package for Python, and calls it from there.
set -e

rm -rf tmp/hosts
stet build --lib python comparable.stet -o tmp/hosts/wheel
python3 -m zipfile -e tmp/hosts/wheel/*.whl tmp/hosts/packages
PYTHONPATH=tmp/hosts/packages python3 -B hosts/test_python.py
